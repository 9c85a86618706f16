// What someone in the office is taken to have read.
import calls { CallError, Seen }

// That's what was first drawn, until a refusal tells them that it has changed. `calls.deciding_on`
// won't do for a decision, a check or a reply, since it takes whatever comes with the reply to a
// save for their own change.
pub helper first_look<T: Owned + Copy>(shown: T) {
  var looked_at = copy shown
  var is_told = false

  // Makes a call with what they've read. This is the only way to get that, so no form can forget to
  // look again.
  pub fn send<R: Owned>(call: fn(Seen<T>) -> R fails CallError) -> R {
    // allow(unchecked-edit): No refresh changes this.
    await call(Seen.of(@looked_at)) catch refusal {
      // The server looks for a change before it refuses a call as invalid for any other reason,
      // apart from a message that needs a reply.
      if refusal.kind is :invalid and refusal.code != "needs_reply" { @is_told = true }
      fail refusal
    }
  }

  // This is a task, since `shown` only has what came with the refusal once that's drawn.
  task look_again {
    run while @is_told

    @looked_at = copy shown
    @is_told = false
  }
}
