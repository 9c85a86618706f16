// Tells a press of an answer that's safe to save from one that another tab may have overtaken.

// The id that the page has given a press, and those of the same tab's earlier presses.
pub data Origin { id: Int, earlier: List<Int> = [] }

// A question's last press. `number_elsewhere` is that of the last one before it from another tab.
pub data LastPress { id: Int, number: Int, number_elsewhere: Int }

// A student's accepted presses, which are numbered from 1.
pub data Presses { count: Int = 0, last: Map<Text, LastPress> = Map() }

// The number of the question's last press from any tab but the one that made `own_ids`, or else 0.
pub fn Presses.last_elsewhere(self, question: Str, own_ids: [Int]) -> Int {
  last = @last.get(question) else return 0
  if own_ids.has(last.id) { last.number_elsewhere } else { last.number }
}

pub fn Presses.with_press(self, question: Str, origin: Origin) -> Presses {
  claim result.count == @count + 1

  // The tab that pressed is no further behind than it was, and every other one has this to see.
  claim every ids: List<Int> {
    result.last_elsewhere(question, ids)
      == if ids.has(origin.id) { @last_elsewhere(question, origin.earlier) } else { result.count }
  }

  // A press of one question stops no press of another.
  claim every other: Text {
    other == question or result.last.get(other) == @last.get(other)
  }

  var last = copy @last
  number_elsewhere = @last_elsewhere(question, origin.earlier)
  last[question] = LastPress { id: origin.id, number: @count + 1, number_elsewhere }
  Presses { count: @count + 1, last }
}
