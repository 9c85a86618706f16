// A student's presses, on a connection that delays or loses them.
import test_tabs { BrowserTab, css, role }
import server/scenarios { becomes_true, wait }
import ../../share/verdict { Answer }
import ../helpers {
  care, grant, history_of, income, joined, new_clerk, open_applications, open_case, own_case,
  qualified, say,
}
import ../history { Happening }
import ../main { play }

with scenarios, test_tabs

table label(answer: Answer) -> Str {
  :yes      => "Yes"
  :no       => "No"
  :not_sure => "Not sure"
}

fn press(tab: BrowserTab, answer: Answer, question: Str) {
  tab.click("{label(answer)}: {question}")
}

fn shows(tab: BrowserTab, answer: Answer, question: Str) -> Bool {
  tab.attribute("{label(answer)}: {question}", "aria-pressed") == "true"
}

fn warnings(tab: BrowserTab) -> List<Text> { tab.texts(role(:alert)) }

type Trouble = late_replies | late_requests | first_reply_lost | offline

// The presses are a second apart, and the network is then left to recover.
fn press_in_turn(tab: BrowserTab, answers: [Answer], question: Str, trouble: Trouble) {
  for at, answer in answers {
    match trouble {
      :late_replies => tab.set_network(:late_reply(1500ms), optional: true)
      :late_requests => tab.set_network(:late_request(1500ms), optional: true)
      :first_reply_lost => if at == 0 { tab.set_network(:lost_reply(1)) }
      :offline => if at == 0 { tab.set_network(:offline) }
    }

    press(tab, answer, question)
    wait(1s)
  }

  wait(6s - 1s * answers.size)
  tab.set_network(:ok)
  wait(1m)
}

test "a correction is saved after the slip that it corrects, with no warning" {
  (trouble, then) = (each(Trouble.all), each<List<Answer>>([:yes], [:yes, :not_sure], [:yes, :no]))
  play(() => {
    (_, ann) = (open_applications([care, income]), qualified("ann"))
    (tab, pressed) = (ann.open_tab("/my-case"), [Answer.no] + then)
    press_in_turn(tab, pressed, "Enrolled?", trouble)

    last = pressed[pressed.size - 1]
    expect own_case(ann).answers.get("Enrolled?") == last and shows(tab, last, "Enrolled?")
    expect tab.is_visible("You qualify") == (last is :yes) and warnings(tab) == []
    expect history_of(ann) == List.filled_by(pressed.size, at => {
      Happening.changed_answer(
        "Enrolled?",
        if at == 0 { :yes } else { pressed[at - 1] },
        pressed[at],
      )
    })
  })
}

test "so is a correction of a first answer, and it answers no other question" {
  trouble = each(Trouble.all)
  play(() => {
    (_, di) = (open_applications([care, income]), joined("di"))
    tab = di.open_tab("/my-case")
    press_in_turn(tab, [:no, :yes], "Enrolled?", trouble)
    expect own_case(di).answers.get("Enrolled?") == :yes and own_case(di).answers.size == 1
    expect tab.texts(css(".question h2")) == ["In care?"] and warnings(tab) == []
  })
}

test "a delayed press loses to a later press of the saved answer, and its tab says so" {
  play(() => {
    (_, bo) = (open_applications([care, income]), joined("bo"))
    say(bo, "Enrolled?", :yes)
    say(bo, "In care?", :not_sure)
    (slow, other) = (bo.open_tab("/my-case"), bo.open_tab("/my-case"))
    slow.set_network(:late_request(1500ms))
    press(slow, :no, "In care?")
    wait(500ms)
    press(other, :not_sure, "In care?")
    wait(1m)
    expect own_case(bo).answers.get("In care?") == :not_sure and history_of(bo) == []
    expect warnings(slow).any(it => it.contains("wasn't saved")) and warnings(other) == []

    press(slow, :no, "In care?")
    expect own_case(bo).answers.get("In care?") == :no and warnings(slow) == []
  })
}

test "pressing the saved answer adds no line, and doesn't stop a clerk's decision" {
  play(() => {
    (_, ann) = (open_applications([care, income]), qualified("ann"))
    (office, before) = (open_case(new_clerk(), ann), own_case(ann))
    wait(1m)
    press(ann.open_tab("/my-case"), :yes, "Enrolled?")
    wait(15s)
    expect own_case(ann) == before
    grant(office)
    expect history_of(ann) == [:decided(:granted, "")]
  })
}

test "a slip from before a reload doesn't stop its correction" {
  play(() => {
    (_, ann) = (open_applications([care, income]), qualified("ann"))
    tab = ann.open_tab("/my-case")
    tab.set_network(:late_request(1500ms))
    press(tab, :no, "Enrolled?")
    tab.reload()
    tab.set_network(:offline)
    expect shows(tab, :yes, "Enrolled?")
    press(tab, :yes, "Enrolled?")
    wait(5s)
    expect own_case(ann).answers.get("Enrolled?") == :no
    tab.set_network(:ok)
    wait(1m)
    expect own_case(ann).answers.get("Enrolled?") == :yes and warnings(tab) == []
  })
}

test "nor does one in a browser that can't store anything" {
  play(() => {
    (_, ann) = (open_applications([care, income]), qualified("ann"))
    tab = ann.open_tab("/my-case")
    tab.set_storage_full(true)
    press_in_turn(tab, [:no, :yes], "Enrolled?", :offline)
    expect own_case(ann).answers.get("Enrolled?") == :yes and warnings(tab) == []
  })
}

test "a press is dimmed until it's dealt with, and a warning outlasts the press behind it" {
  play(() => {
    (_, ann) = (open_applications([care, income]), qualified("ann"))
    tab = ann.open_tab("/my-case")
    tab.set_network(:offline)
    press(tab, :no, "Enrolled?")
    press(tab, :not_sure, "In care?")
    say(ann, "Enrolled?", :yes)
    expect tab.texts(css("[aria-busy=true]")) == ["No", "Not sure"]
    tab.set_network(:ok)
    wait(1m)
    expect tab.count(css("[aria-busy=true]")) == 0 and shows(tab, :not_sure, "In care?")
    expect warnings(tab) == [
      "You've answered “Enrolled?” somewhere else meanwhile, so your answer here wasn't saved. Check it, and choose again. Dismiss",
    ]
  })
}

test "a first answer is refused if the press ahead of it has made the question needless" {
  play(() => {
    (_, di) = (open_applications([care, income]), joined("di"))
    say(di, "Enrolled?", :yes)
    tab = di.open_tab("/my-case")
    tab.set_network(:late_reply(1500ms))
    press(tab, :no, "Enrolled?")
    wait(500ms)
    tab.set_network(:late_reply(1500ms))
    press(tab, :yes, "In care?")
    wait(1m)
    expect own_case(di).answers.get("Enrolled?") == :no and own_case(di).answers.size == 1
    expect tab.is_visible("You don't qualify")
    expect warnings(tab)
      == ["That question can't change your result now, so your answer wasn't saved. Dismiss"]
  })
}

test "a press that's given up in a long outage is never saved, and its warning stays" {
  play(() => {
    (_, ann) = (open_applications([care, income]), qualified("ann"))
    tab = ann.open_tab("/my-case")
    tab.set_network(:offline)
    press(tab, :no, "Enrolled?")
    wait(10m)
    unreachable: List<Text> = ["The server can't be reached. Please try again. Dismiss"]
    expect warnings(tab) == unreachable
    tab.set_network(:ok)
    wait(2m)
    expect warnings(tab) == unreachable
    expect own_case(ann).answers.get("Enrolled?") == :yes and shows(tab, :yes, "Enrolled?")
    expect tab.count(css("[aria-busy=true]")) == 0 and history_of(ann) == []
  })
}

test "a reload loses a press that's waiting its turn, and the student is told" {
  play(() => {
    (_, ann) = (open_applications([care, income]), qualified("ann"))
    tab = ann.open_tab("/my-case")
    tab.set_network(:late_reply(1500ms))
    press(tab, :no, "Enrolled?")
    wait(1s)
    press(tab, :yes, "Enrolled?")
    tab.reload()
    wait(1m)
    expect own_case(ann).answers.get("Enrolled?") == :no and shows(tab, :no, "Enrolled?")
    expect warnings(tab)
      == ["Your last change may not have been saved before you left. Please check. Dismiss"]
  })
}

// ## Any presses, in two tabs

table Subject | question: Str {
  enrolled    | "Enrolled?"
  in_care     | "In care?"
}

table Gap | time: Duration {
  brief   | 200ms
  second  | 1s
  long    | 5s
}

type Line = sound | late_request | late_reply | lost_request | lost_reply | repeating | down
type OneOfTwo = Int where 0 <= it <= 1

data Press { tab: OneOfTwo, subject: Subject, answer: Answer, line: Line, gap: Gap }
type Presses = List<Press> where 3 <= it.size <= 6

// Each tab's connection stays as it was set until that tab's next press.
fn press_all(tabs: [BrowserTab], presses: [Press]) {
  for it in presses {
    tabs[it.tab].set_network(
      match it.line {
        :sound => :ok
        :late_request => :late_request(1500ms)
        :late_reply => :late_reply(1500ms)
        :lost_request => :lost_request(1)
        :lost_reply => :lost_reply(1)
        :repeating => :repeat(3s)
        :down => :offline
      },
      optional: true,
    )
    press(tabs[it.tab], it.answer, it.subject.question)
    wait(it.gap.time)
  }

  for tab in tabs { tab.set_network(:ok) }
  expect becomes_true(1m, () => tabs.all(it => it.count(css("[aria-busy=true]")) == 0))
  wait(5s)  // for the last repeat
}

test "in one tab, the last answer that's pressed is saved, and there's no warning" (
  bursts: [Presses; 4],
) {
  play(() => {
    (_, ann) = (open_applications([care, income]), qualified("ann"))
    tab = ann.open_tab("/my-case")
    for presses in bursts {
      press_all([tab, tab], presses)
      for subject in Subject.all {
        last = presses.last_where(it => it.subject == subject) else continue
        expect own_case(ann).answers.get(subject.question) == last.answer
        expect shows(tab, last.answer, subject.question)
      }

      expect warnings(tab) == []
    }
  })
}

test "in two tabs, the last answer that's pressed is saved, or its tab says that it wasn't" (
  bursts: [Presses; 4],
) {
  play(() => {
    (_, ann) = (open_applications([care, income]), qualified("ann"))
    tabs = [ann.open_tab("/my-case"), ann.open_tab("/my-case", browser: "phone")]
    for presses in bursts {
      press_all(tabs, presses)
      for subject in Subject.all {
        last = presses.last_where(it => it.subject == subject) else continue
        expect own_case(ann).answers.get(subject.question) == last.answer
          or warnings(tabs[last.tab]).any(it => it.contains(subject.question))
      }

      // An old warning mustn't pass for a new one.
      for tab in tabs {
        while warnings(tab) != [] { tab.click(css(":nth-child(1 of [role=alert]) button")) }
      }
    }
  })
}
