import test_tabs { BrowserTab, css }
import server/scenarios { becomes_true }
import ../account { joined }
import ../cases { own_case, say }
import ../checks { check_as, open_care_and_income, take_back }
import ../decisions { finalize, new_clerk, qualified }
import ../main { play }
import ./case_screen { open_case }
import ./history_panel { history_on }

with scenarios, test_tabs

fn result(tab: BrowserTab) -> Text { copy tab.texts(css(".result h2"))[0] }
fn checks_on(tab: BrowserTab) -> List<Text> { tab.texts(css(".check > *")) }

test "a student sees a check beside their answer, and can still change the answer" {
  play(() => {
    (_, ed, cal) = (open_care_and_income(), joined("ed"), new_clerk())
    say(ed, "Enrolled?", :not_sure)
    say(ed, "In care?", :yes)
    home = ed.open_tab("/")
    check_as(cal, ed, "Enrolled?", :yes)
    expect becomes_true(15s, () => result(home) == "You qualify")

    shown: List<Text> = ["Office check: Yes", "Source: Registry list", "cal, Mar 1, 2027, 9:00 AM"]
    expect checks_on(home) == shown
    expect home.texts(css(".news p")) == ["cal checked “Enrolled?”: Yes", "Source: Registry list"]
    expect home.texts(css(".answered [aria-pressed=true]")) == ["Not sure", "Yes"]
    expect home.texts(css(".answered li > div > small"))
      == ["You can change your answer, but the office's check counts instead."]
    expect home.texts(css(".route-map li small")) == ["Office: Yes", "Yes"]
    expect home.count(css(".question, .to-find-out")) == 0

    home.click("No: Enrolled?")
    expect own_case(ed).answers.get("Enrolled?") == :no and result(home) == "You qualify"

    finalize(cal, ed, :granted)
    for tab in [ed.open_tab("/"), open_case(cal, ed)] {
      tab.click("All answers (2)")
      expect tab.screen().contains("Every condition of “Care” is met.")
      expect tab.texts(css(".all-answers li > b")) == ["No", "Yes"] and checks_on(tab) == shown
    }
  })
}

test "the office needs proof of what it couldn't confirm, while that could change the result" {
  play(() => {
    (_, gil, cal) = (open_care_and_income(), qualified("gil"), new_clerk())
    check_as(cal, gil, "In care?", :not_sure)
    home = gil.open_tab("/")
    expect result(home) == "Still undecided" and home.is_visible("The office needs proof")
    expect home.texts(css(".to-prove li > div > span, .to-prove [aria-pressed=true]"))
      == ["In care?", "Yes"]
    expect home.texts(css(".question h2")) == ["Low income?"]
    expect not home.is_visible("Worth finding out")
    expect open_case(cal, gil).texts(css(".missing span"))
      == ["In care?", "Couldn't confirm", "Low income?", "Unanswered"]

    home.click("Yes: Low income?")
    expect result(home) == "You qualify" and not home.is_visible("The office needs proof")
    expect checks_on(home)[0] == "Office check: Couldn't confirm"
  })
}

test "a history has each check, replacement and withdrawal" {
  play(() => {
    (bursar, di, cal) = (open_care_and_income(), qualified("di"), new_clerk())
    check_as(cal, di, "In care?", :not_sure)
    check_as(bursar, di, "In care?", :no, source: "Council letter")
    take_back(cal, di, "In care?")
    home = di.open_tab("/")
    expect checks_on(home).is_empty() and result(home) == "You qualify"
    expect history_on(home) == [
      "cal withdrew the check of “In care?”",
      "The wrong student",
      "The Bursar replaced the check of “In care?”: No, in place of Couldn't confirm",
      "Source: Council letter",
      "cal checked “In care?”: Couldn't confirm",
      "Source: Registry list",
    ]
  })
}
