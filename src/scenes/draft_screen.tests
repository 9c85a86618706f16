import calls { Edit, Seen }
import test_tabs { BrowserTab, css }
import server/scenarios { TestClient, wait }
import ../../share/scheme { Condition, RoutePlan }
import ../account
import ../draft
import ../helpers {
  bench, draft_route, edit_condition, finalize, history_on, invited, joined, open_applications,
  publish_draft, qualified, say, signed_in,
}
import ../main { play }

with scenarios, test_tabs

fn add_condition(tab: BrowserTab, question: Str, met_by: Str = "yes") {
  tab.click("Add a condition")
  tab.type("Question", question)
  tab.type("The answer that meets it", met_by)
  tab.click("Save to the draft")
}

fn add_route(tab: BrowserTab, name: Str, choices: [Str]) {
  tab.click("Add a route")
  tab.type("Name", name)
  for choice in choices { tab.click(choice) }
  tab.click("Save to the draft")
}

test "the bursar writes conditions, groups them into a route, and edits both" {
  play(() => {
    tab = signed_in("bursar").open_tab("/routes")
    expect tab.is_disabled("Add a route")
    add_condition(tab, "In care?")
    add_condition(tab, "Sponsored?", "no")
    add_route(tab, "Care", ["Sponsored? (no)"])
    expect tab.texts(css(".conditions small")) == ["On no route, so nobody is asked it", "Care"]

    tab.click("Edit Care")
    tab.click("In care? (yes)")
    tab.click("Save to the draft")
    tab.click("Edit In care?")
    tab.type("Question", "Ever in care?")
    tab.click("Save to the draft")
    expect tab.texts(css(".route li span"))
      == ["Ever in care?", "Needs yes", "Sponsored?", "Needs no"]

    tab.click("Remove Care")
    tab.click("Remove")
    expect tab.count(css(".route")) == 0
  })
}

test "the bursar is told of an empty route, a repeated question and a route that adds nobody" {
  play(() => {
    tab = signed_in("bursar").open_tab("/routes")
    for question in ["A?", "B?", "a?"] { add_condition(tab, question) }
    expect tab.is_visible("Another condition already asks that.")
    tab.click("Cancel")

    add_route(tab, "Short", [])
    expect tab.is_visible("Tick at least one condition, or everyone would qualify.")
    tab.click("A? (yes)")
    tab.click("Save to the draft")
    add_route(tab, "Long", ["A? (yes)", "B? (yes)"])
    expect tab.texts(css(".route .alert"))
      == ["Anyone who meets this route also meets “Short”, so it adds nobody."]
  })
}

test "the bursar publishes the example, changes it, and discards the change" {
  play(() => {
    tab = signed_in("bursar").open_tab("/routes")
    tab.click("Start from an example")
    expect tab.count(css(".route")) == 4 and tab.count(css(".conditions > li")) == 9
    tab.click("Review and publish")
    tab.click("Publish")
    expect tab.has_text(css(".notice"), "They're edition 1")

    tab.click("Remove Care leaver")
    tab.click("Remove")
    expect tab.is_visible("This draft has changes. Students still have edition 1.")
    tab.click("Discard changes")
    tab.click("Discard")
    expect tab.count(css(".route")) == 4 and tab.has_text(css(".notice"), "They're edition 1")
  })
}

test "the bursar sees whose results would change before publishing, and they're told after" {
  play(() => {
    (bursar, ann, _, decided) =
      (open_applications(), qualified("ann"), qualified("bo"), qualified("cy"))
    finalize(bursar, decided, :granted)
    (refused, unaffected) = (joined("di"), joined("ed"))
    say(refused, "Enrolled?", :no)
    say(unaffected, "Enrolled?", :not_sure)
    edit_condition(bursar, "Enrolled?", it => { it.question = "Full time?" })

    tab = bursar.open_tab("/routes")
    tab.click("Review and publish")
    expect tab.texts(css(".shifts li > *"))
      == ["Qualifies → Undecided", "2 students", "Doesn't qualify → Undecided", "1 student"]
    tab.click("Publish")
    expect history_on(ann.open_tab("/"))
      == ["The Bursar applied new routes, which changed the result from “Qualifies” to “Undecided”"]
    expect history_on(unaffected.open_tab("/")).is_empty()
    expect decided.open_tab("/").is_visible("Waiver granted")
  })
}

test "the bursar tries the draft before it's published, which makes no case" {
  play(() => {
    bursar = open_applications()
    edit_condition(bursar, "Enrolled?", it => { it.question = "Full time?" })
    tab = bursar.open_tab("/routes")
    tab.click("Try it as a student")
    tab.click("Yes: Full time?")
    tab.click("Yes: In care?")
    expect tab.is_visible("You qualify") and not bursar.send(Server.account.me()).has_case
    tab.click("Start again")
    expect tab.texts(css(".question h2")) == ["Full time?"]
  })
}

test "a draft that's been emptied can't be published, but can be discarded" {
  play(() => {
    tab = open_applications().open_tab("/routes")
    for name in ["Unsponsored", "Care", "Enrolled?", "Low income?", "Sponsored?", "In care?"] {
      tab.click("Remove {name}")
      tab.click("Remove")
    }

    expect tab.is_disabled("Review and publish")
    tab.click("Discard changes")
    tab.click("Discard")
    expect tab.texts(css(".route h3")) == ["Unsponsored", "Care"]
  })
}

test "discarding doesn't delete a condition that another bursar has just written" {
  play(() => {
    (bursar, bea) = (open_applications(), invited("bea", :bursar))
    edit_condition(bursar, "Enrolled?", it => { it.question = "Full time?" })
    tab = bursar.open_tab("/routes")
    tab.click("Discard changes")
    bea.send(Server.draft.add_condition(Condition { question: "A carer?" }))
    tab.click("Discard")
    expect bench(bea).conditions.any(it => it.condition.question == "A carer?")
  })
}

// Ways to change a draft that has "Spare?" on no route.
type Work =
  | add_condition
  | edit_spare
  | edit_shared
  | remove_spare
  | add_route
  | edit_route
  | remove_route
  | publish

fn do_work(work: Work, bursar: TestClient) {
  (route, spare) = (copy bench(bursar).plans[0], copy bench(bursar).conditions[4])
  match work {
    :add_condition => bursar.send(Server.draft.add_condition(Condition { question: "A carer?" }))
    :edit_spare => edit_condition(bursar, "Spare?", it => { it.question = "A carer?" })
    :edit_shared => edit_condition(bursar, "In care?", it => { it.question = "Ever in care?" })
    :remove_spare => bursar.send(Server.draft.remove_condition(Seen.of(spare)))
    :add_route => draft_route(bursar, "Spare", [spare.condition])
    :edit_route => {
      renaming = Edit.of(route.plan, RoutePlan { ..route.plan, name: "Hardship" })
      _ = bursar.send(Server.draft.change_route(route.id, renaming))
    }
    :remove_route => bursar.send(Server.draft.remove_route(Seen.of(route)))
    :publish => publish_draft(bursar)
  }
}

test "whatever another bursar does to the draft, it stops a discard that's under way" {
  (work, pause) = (each(Work.all), each(0s, 15s))
  play(() => {
    (bursar, bea) = (open_applications(), invited("bea", :bursar))
    edit_condition(bursar, "Enrolled?", it => { it.question = "Full time?" })
    bursar.send(Server.draft.add_condition(Condition { question: "Spare?" }))
    tab = bursar.open_tab("/routes")
    tab.click("Discard changes")
    do_work(work, bea)
    as_bea_left_it = bench(bea)
    wait(pause)
    if work is :publish and pause > 0s {
      expect tab.is_visible("This page changed before you could answer “Discard?”")
    } else {
      tab.click("Discard")
      expect tab.screen().contains("has changed since")
    }

    expect bench(bea) == as_bea_left_it
  })
}
