// Sends a student's answers to the server, in the order that they were pressed.
import calls { Seen }
import json { Json }
import storage
import ../../share/verdict { Answer }
import ../../src/cases { Entry }
import ../../src/presses { Origin }

data OwnPresses { ids: List<Int> = [] }

OwnPresses is Json

// These outlast a reload, as a slow request can. One id for the whole tab wouldn't do, since a
// duplicate of the tab would have it too.
live own = storage.slot("presses", OwnPresses {}, area: :session, shows_notice: false)

var unsaved = List<(Text, Answer)>()

pub fn is_being_saved(question: Str, answer: Answer) -> Bool {
  @unsaved.any(it => it.0 == question and it.1 == answer)
}

// This doesn't wait, since a button that's waiting drops its next press, which may be a correction.
pub fn press(shown: Entry, answer: Answer) {
  origin = Origin { id: Random.below(1 << 48), earlier: @own.value.ids }
  @own.set(OwnPresses { ids: origin.earlier + [origin.id] })
  @unsaved.push((shown.question, answer))
  send(shown, answer, origin)
}

action send(shown: Entry, answer: Answer, origin: Origin) {
  queue if running

  on_exit(() => { _ = @unsaved.remove(0) })

  // allow(unchecked-edit): The student picks the answer itself, and `shown` only stops a late one.
  await Server.cases.answer(Seen.of(shown), answer, origin)
}
