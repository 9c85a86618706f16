// What someone in the office is taken to have read.
import calls { CallError, Seen }

// That's what was first drawn, until a refusal tells them that it has changed. `calls.deciding_on`
// won't do for a case, since it takes whatever comes with the reply to a save for their own change.
pub helper first_look<T: Owned + Copy>(shown: T) {
  var looked_at = copy shown
  var is_told = false

  // allow(unchecked-edit): No refresh changes this.
  pub live seen = Seen.of(@looked_at)

  // The server looks for a change before it refuses a call as invalid for any other reason, apart
  // from a message that needs a reply.
  pub fn look_again_after(refusal: CallError) {
    if refusal.kind is :invalid and refusal.code != "needs_reply" { @is_told = true }
  }

  // This is a task, since `shown` only has what came with the refusal once that's drawn.
  task look_again {
    run while @is_told

    @looked_at = copy shown
    @is_told = false
  }
}
