import test_tabs { BrowserTab, css }
import server/scenarios { becomes_true, wait }
import ../decisions
import ../helpers {
  basis_of, care, finalize, income, joined, names, new_clerk, open_applications, own_case,
  qualified, say,
}
import ../main { play }

with scenarios, test_tabs

test "each case is in the right pile, with its reason, and the longest wait comes first" {
  play(() => {
    (_, cal) = (open_applications(), new_clerk())
    (_, bo, cy, di) = (qualified("zed"), joined("bo"), joined("cy"), joined("di"))
    say(bo, "Enrolled?", :no)
    say(cy, "Low income?", :not_sure)
    say(cy, "In care?", :not_sure)
    say(cy, "Sponsored?", :yes)
    say(di, "Enrolled?", :not_sure)
    say(di, "In care?", :not_sure)
    finalize(cal, qualified("ed"), :granted)
    _ = joined("never-began")

    tab = cal.open_tab("/")
    expect tab.texts(css("[role=tab]")) == [
      "Ready to decide (2)",
      "Needs checking (0)",
      "Undecided (2)",
      "Needs a reply (0)",
      "Decided (1)",
    ]
    expect names(tab) == ["zed", "bo"]
    expect tab.texts(css("td .badge, .detail"))
      == ["Qualifies", "Care", "Doesn't qualify", "Every route is closed"]

    tab.click("Undecided (2)")
    expect names(tab) == ["cy", "di"]
    expect tab.texts(css(".detail")) == ["1 not sure, 1 unanswered", "2 not sure, 2 unanswered"]
    expect tab.texts(css(".holdups li > :not(progress)"))
      == ["In care?", "2 students", "Enrolled?", "1 student"]

    tab.click("Decided (1)")
    expect names(tab) == ["ed"] and tab.texts(css("td .badge")) == ["Granted"]
  })
}

test "the list follows students' answers, and can be searched, sorted and paged" {
  play(() => {
    tab = open_applications().open_tab("/cases")
    expect tab.has_text(css(".empty"), "Nothing is waiting for a decision.")
    for name in ["cy", "Ann", "bo"] { _ = qualified(name) }
    expect becomes_true(15s, () => names(tab) == ["cy", "Ann", "bo"])
    tab.visit("/cases?sort=-name")
    expect names(tab) == ["cy", "bo", "Ann"]
    tab.visit("/cases?search=bo@")
    expect names(tab) == ["bo"] and tab.is_visible("Ready to decide (3)")
    tab.visit("/cases?page_size=2&page=2")
    expect names(tab) == ["bo"]
  })
}

test "the heading “Result” sorts by result and then by the last change, and again in reverse" {
  play(() => {
    (_, cal, _) = (open_applications([care, income]), new_clerk(), qualified("ann"))
    wait(1m)
    say(joined("bo"), "Enrolled?", :no)
    wait(1m)
    _ = qualified("cy")
    tab = cal.open_tab("/cases")
    expect names(tab) == ["ann", "bo", "cy"]
    tab.click("Result")
    expect names(tab) == ["ann", "cy", "bo"]
    tab.click("Result")
    expect names(tab) == ["bo", "cy", "ann"]
  })
}

test "the spreadsheet is offered from the first decision on, even if that's reopened" {
  play(() => {
    (bursar, ann) = (open_applications(), qualified("ann"))
    expect not bursar.open_tab("/cases").is_visible("Download decisions")
    finalize(bursar, ann, :granted)
    expect bursar.open_tab("/cases").is_visible("Download decisions")
    bursar.send(Server.decisions.reopen(basis_of(ann), "A mistake"))
    expect bursar.open_tab("/cases").is_visible("Download decisions")
  })
}

test "a student who opens the list sees nobody" {
  play(() => {
    (_, _, tab) = (open_applications(), qualified("ann"), joined("bo").open_tab("/cases"))
    expect tab.is_visible("Back to the start") and not tab.screen().contains("ann")
  })
}

const not_loaded = "This list hasn't loaded yet."

fn panel(tab: BrowserTab) -> List<Text> { tab.texts(css("[role=tabpanel]")) }
fn selected(tab: BrowserTab) -> List<Text> { tab.texts(css("[role=tab][aria-selected=true]")) }

test "an address with no such pile gives the first, and one with no such page gives the last" {
  play(() => {
    (_, cal, _) = (open_applications([care, income]), new_clerk(), qualified("ann"))
    say(joined("bo"), "Enrolled?", :not_sure)
    tab = cal.open_tab("/cases?pile=nonsense")
    expect selected(tab) == ["Ready to decide (1)"] and names(tab) == ["ann"]
    tab.visit("/cases?pile=undecided&page=9")
    expect selected(tab) == ["Undecided (1)"] and names(tab) == ["bo"]
  })
}

type Way = its_tab | back | back_after_a_while

test "until a pile has loaded, it says so, and has no row or button from another" {
  (way, is_offline) = (each(Way.all), each(true, false))
  play(() => {
    (_, cal, ann, bo) =
      (open_applications([care, income]), new_clerk(), qualified("ann"), joined("bo"))
    say(bo, "Enrolled?", :not_sure)
    tab = cal.open_tab("/cases?pile=undecided")
    tab.click("Cases")
    if way is :back_after_a_while { wait(10m) }
    expect names(tab) == ["ann"] and tab.is_visible("Grant these (1)")

    if is_offline {
      tab.set_network(:offline)
    } else {
      tab.set_network(:late_reply(1500ms), only: "queue/list")
    }

    if way is :its_tab { tab.click("Undecided (1)") } else { tab.back() }
    wait(if is_offline { 1m } else { 1s })
    expect selected(tab) == ["Undecided (1)"]
    expect not names(tab).has("ann") and not tab.screen().contains("Grant these")

    // Back shows a recent pile at once, as it was.
    expect if way is :back { names(tab) == ["bo"] } else { panel(tab) == [not_loaded] }

    tab.set_network(:ok)
    expect becomes_true(1m, () => names(tab) == ["bo"])
    tab.click("Ready to decide (1)")
    tab.click("Grant these (1)")
    tab.click("Grant")
    expect own_case(ann).decision?.outcome == :granted
  })
}

test "a pile stays as it is while one of its cases is slow to open" {
  play(() => {
    (_, cal) = (open_applications([care, income]), new_clerk())
    say(joined("bo"), "Enrolled?", :not_sure)
    tab = cal.open_tab("/cases?pile=undecided")
    tab.set_network(:offline)
    tab.click("bo")
    wait(1s)
    expect selected(tab) == ["Undecided (1)"] and names(tab) == ["bo"]
  })
}

// What the scene below has in these piles.
table Held  | label: Str            | names: Str {
  ready     | "Ready to decide (1)" | "ann"
  to_check  | "Needs checking (0)"  | ""
  undecided | "Undecided (2)"       | "bo cy"
}

// Whether the address's pile is selected, and has its own rows or else says that it hasn't loaded.
fn shows_only(tab: BrowserTab, pile: Held) -> Bool {
  (tab.address().cut_text("pile=").1 else "ready") == pile.name
    and selected(tab) == [pile.label]
    and (panel(tab) == [not_loaded]
      or (names(tab).join(" ") == pile.names
        and tab.screen().contains("Grant these") == (pile is :ready)))
}

type Move = press(Held) | back | nav_link

const moves: [Move] = [:press(:ready), :press(:to_check), :press(:undecided), :back, :nav_link]

// Back waits for the server once a screen is five minutes old.
test "however a clerk moves among the piles, each shows only what's in it" {
  (two_moves, is_offline) = ([each(moves), each(moves)], each(true, false))
  age = each(0s, 6m)
  play(() => {
    (_, cal, _) = (open_applications([care, income]), new_clerk(), qualified("ann"))
    for name in ["bo", "cy"] { say(joined(name), "Enrolled?", :not_sure) }
    tab = cal.open_tab("/cases")
    for pile in [Held.to_check, Held.undecided] {
      tab.click(pile.label)
      tab.click("Cases")
    }

    wait(age, jumps: 2)
    var visited: List<Held> = [:to_check, :undecided, :ready]
    if is_offline { tab.set_network(:offline) }
    for move in two_moves {
      if not is_offline {
        tab.set_network(:late_reply(1500ms), only: "queue/list", optional: true)
      }

      match move {
        :press(pile) => {
          tab.click(pile.label)
          visited[visited.size - 1] = pile
        }
        :back => {
          tab.back()
          _ = visited.pop()
        }
        :nav_link => {
          tab.click("Cases")
          if visited.last() != :ready { visited.push(:ready) }
        }
      }

      wait(1s)
      expect shows_only(tab, visited.last() else never)
    }

    tab.set_network(:ok)
    expect becomes_true(1m, () => panel(tab) != [not_loaded])
    wait(5s)
    expect shows_only(tab, visited.last() else never)
  })
}
