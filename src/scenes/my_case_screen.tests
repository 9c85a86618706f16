import test_tabs { BrowserTab, css }
import server/scenarios { becomes_true, wait }
import ../helpers { edit_condition, joined, open_applications, own_case, publish_draft, say }
import ../main { play }

with scenarios, test_tabs

fn result(tab: BrowserTab) -> List<Text> { tab.texts(css(".result h2, .result p")) }
fn question(tab: BrowserTab) -> List<Text> { tab.texts(css(".question h2")) }
fn badges(tab: BrowserTab) -> List<Text> { tab.texts(css(".route-map .badge")) }
fn to_find_out(tab: BrowserTab) -> List<Text> { tab.texts(css(".to-find-out li span")) }

test "a student who isn't sure is chased for that fact, finds it out, and qualifies" {
  play(() => {
    (_, tab) = (open_applications(), joined("ann").open_tab("/"))
    expect result(tab)
      == ["Still undecided", "2 routes are open, and 4 facts could change your result."]
    expect question(tab) == ["Enrolled?"] and tab.is_visible("At most 4 questions left")
    for choice in ["Yes: Enrolled?", "No: In care?", "Not sure: Low income?"] { tab.click(choice) }
    expect question(tab) == ["Sponsored?"] and tab.is_visible("Last question")
    expect tab.texts(css(".route-map li small")) == ["Yes", "Not sure", "Needs no", "No"]
    expect tab.texts(css(".route-map li.is-unsure span")) == ["Low income?"]
    expect tab.texts(css(".route-map li.is-waiting span")) == ["Sponsored?"]

    tab.click("No: Sponsored?")
    expect result(tab)
      == ["Still undecided", "1 route is open, and 1 fact could change your result."]
    expect question(tab).is_empty() and badges(tab) == ["Open, 1 to go", "Closed"]
    expect to_find_out(tab) == ["Low income?"] and tab.is_visible("See your tax return.")
    expect tab.texts(css(".answered [aria-pressed=true]")) == ["Yes", "No", "No"]

    tab.click("Yes: Low income?")
    expect result(tab)[0] == "You qualify"
      and result(tab)[1].contains("condition of “Unsponsored”.")
    expect badges(tab) == ["Met", "Closed"] and to_find_out(tab).is_empty()
  })
}

test "a not sure stops being chased when its route closes" {
  play(() => {
    (_, tab) = (open_applications(), joined("ann").open_tab("/"))
    for choice in ["Yes: Enrolled?", "No: In care?", "Not sure: Low income?", "Yes: Sponsored?"] {
      tab.click(choice)
    }

    expect result(tab)[0] == "You don't qualify" and to_find_out(tab).is_empty()
    expect tab.is_visible("No need to find out. It can't change your result.")
    expect tab.texts(css(".route-map li span")) == ["Sponsored?", "In care?"]
  })
}

test "changing a mistaken answer opens its routes again" {
  play(() => {
    (_, tab) = (open_applications(), joined("ann").open_tab("/"))
    tab.click("No: Enrolled?")
    expect result(tab)[0] == "You don't qualify" and question(tab).is_empty()
    tab.click("Yes: Enrolled?")
    tab.click("Yes: In care?")
    expect badges(tab) == ["Met", "Not needed"] and question(tab).is_empty()
    expect tab.count(css(".track .is-met")) == 3 and tab.count(css(".track .is-idle")) == 2
  })
}

test "a double click doesn't answer the next question too" {
  play(() => {
    (_, ann) = (open_applications(), joined("ann"))
    ann.open_tab("/").double_click("Yes: Enrolled?")
    expect own_case(ann).answers.size == 1
  })
}

test "an answer is saved once, whatever the network does" {
  play(() => {
    (_, ann) = (open_applications(), joined("ann"))
    tab = ann.open_tab("/")
    tab.set_network(each(:lost_request(1), :lost_reply(1), :repeat(5s)))
    tab.click("Yes: Enrolled?")
    wait(45s)
    expect own_case(ann).revision == 1 and question(tab) == ["In care?"]
  })
}

test "an open screen follows new routes" {
  play(() => {
    (bursar, ann) = (open_applications(), joined("ann"))
    say(ann, "Enrolled?", :yes)
    tab = ann.open_tab("/")
    edit_condition(bursar, "Enrolled?", it => { it.question = "Full time?" })
    publish_draft(bursar)
    expect becomes_true(15s, () => question(tab) == ["Full time?"])
    expect not tab.is_visible("Your answers")
  })
}
