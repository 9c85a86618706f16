// What someone writes is saved whole, or they're told why it wasn't.
import test_tabs { BrowserTab }
import server/scenarios { checkpoint, wait }
import ../cases { own_case, say }
import ../checks { history_of, open_care_and_income }
import ../decisions { Outcome, new_clerk, qualified }
import ../main { play }
import ./case_screen { open_case }

with scenarios, test_tabs

// Unlike `type`, this enters it all at once.
fn paste_over(tab: BrowserTab, field: Str, text: Str) {
  tab.type(field, "")
  tab.paste(field, text)
}

test "a decision's note of 2,001 characters is refused and kept, and can be shortened" {
  (outcome, ending) = (each(Outcome.all), "Pay 1,250 pounds by 1 March.")
  (verb, note) =
    (if outcome is :granted { "Grant" } else { "Refuse" }, ending.pad_start(2_000, 'x'))
  play(() => {
    (_, cal, ann) = (open_care_and_income(), new_clerk(), qualified("ann"))
    if outcome is :refused { say(ann, "Enrolled?", :no) }
    (office, field) = (open_case(cal, ann), "Note to the student (optional)")
    (before, since) = (history_of(ann), checkpoint())
    paste_over(office, field, "x{note}")
    office.click("{verb} the waiver")
    if office.is_visible(verb) { office.click(verb) }
    wait(1m)
    expect own_case(ann).decision is none and history_of(ann) == before
    expect since.outgoing_calls("MAIL").is_empty()
    expect office.is_visible("Keep this to 2,000 characters.") and office.value(field) == "x{note}"

    paste_over(office, field, note)
    office.click("{verb} the waiver")
    office.click(verb)
    expect own_case(ann).decision is some(it) and it.outcome == outcome and it.note == note
  })
}
