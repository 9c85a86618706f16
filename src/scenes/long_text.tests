// Long text wraps, and never makes a screen wider than the phone that it's on.
import test_tabs { BrowserTab, css }
import server/scenarios
import ../../share/scheme { Condition }
import ../account { joined, signed_in }
import ../checks { open_care_and_income }
import ../decisions { new_clerk, qualified }
import ../draft { draft_route }
import ../main { play }
import ../publishing { publish_draft }
import ./case_screen { open_case }

with scenarios, test_tabs

const link = "See https://www.example.ac.uk/students/registry/letters/enrolment/confirmation"

// Whether every match is wholly within the screen's width, with nothing of it cut off.
fn fits(tab: BrowserTab, target: Str, width: Int) -> Bool {
  boxes = tab.bounding_boxes(target)
  not boxes.is_empty()
    and boxes.all(box => box.x >= 0.0 and box.x + box.width <= F64(width))
    and not tab.overflows_horizontally(target)
    and not tab.overflows_horizontally(css("html"))
}

test "on a phone, all three answers show beside a long link or a long question" {
  (width, question) = (each(390, 320), each<Text>("Enrolled?", "Q".repeat(200)))
  play(() => {
    bursar = signed_in("bursar")
    draft_route(bursar, "Only", [Condition { question, hint: link }])
    publish_draft(bursar)
    tab = joined("ann").open_tab("/my-case")
    tab.resize(width, 800)
    expect tab.texts(css(".answer-buttons button")) == ["Yes", "No", "Not sure"]
    expect fits(tab, css(".answer-buttons button"), width)
    expect fits(tab, css(".question p", text: link), width)
      and fits(tab, css(".question h2"), width)

    tab.click("Not sure: {question}")
    expect fits(tab, css(".to-find-out button"), width)
    expect fits(tab, css(".to-find-out small", text: link), width)
  })
}

test "on a phone, the clerk's screen has room for a long email address" {
  width = each(390, 320)
  play(() => {
    _ = open_care_and_income()
    office = open_case(new_clerk(), qualified("a".repeat(48)))
    office.resize(width, 800)
    expect fits(office, css("hgroup p", showing: "{"a".repeat(48)}@example.com"), width)
  })
}
