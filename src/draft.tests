import server/scenarios
import ./helpers { bench, draft_route, invited, joined, signed_in }
import ./main { play }
import ./state

with scenarios

fn asking(question: Str) -> Condition { Condition { question } }

test "a change to a shared condition reaches every route that has it" {
  play(() => {
    bursar = signed_in("bursar")
    draft_route(bursar, "Care", [asking("Enrolled?"), asking("In care?")])
    draft_route(bursar, "Income", [asking("Enrolled?"), asking("Low income?")])
    change = Edit.of(asking("Enrolled?"), asking(" Full time? "))
    _ = bursar.send(Server.draft.change_condition(bench(bursar).conditions[0].id, change))
    expect bench(bursar).routes.map(route => route.conditions.map(it => it.question).join(" "))
      == ["Full time? In care?", "Full time? Low income?"]
  })
}

test "a route needs a name of its own, and conditions that exist" {
  play(() => {
    bursar = signed_in("bursar")
    draft_route(bursar, "Care", [asking("In care?")])
    id = copy bench(bursar).conditions[0].id
    for (plan, reason) in [
      (RoutePlan { name: "Empty", condition_ids: [] }, "Tick at least one"),
      (RoutePlan { name: "Ghost", condition_ids: [id, "gone"] }, "has been removed"),
      (RoutePlan { name: "care ", condition_ids: [id] }, "already has that name"),
    ] {
      expect bursar.send(Server.draft.add_route(plan)) fails e and e.message.contains(reason)
    }

    bursar.send(Server.draft.add_route(RoutePlan { name: "Twice", condition_ids: [id, id] }))
    expect bench(bursar).routes.map(it => it.conditions.size) == [1, 1]
  })
}

test "no two conditions ask the same question" {
  play(() => {
    bursar = signed_in("bursar")
    bursar.send(Server.draft.add_condition(asking("In care?")))
    opposite = Condition { question: " in CARE?", met_by: :no }
    expect bursar.send(Server.draft.add_condition(opposite)) fails e
      and e.message == "Another condition already asks that."
  })
}

test "a question or a name that differs only in its spaces or unseen characters is a twin" {
  play(() => {
    bursar = signed_in("bursar")
    draft_route(bursar, "Care leaver", [asking("Are you in care?"), asking("Enrolled?")])
    other = copy bench(bursar).conditions[1]
    for gap in ["  ", "\u{a0}", "\n", "\u{200b} "] {
      twin = asking("Are you{gap}in care?")
      expect bursar.send(Server.draft.add_condition(twin)) fails e
        and e.message == "Another condition already asks that."
      expect bursar.send(
        Server.draft.change_condition(other.id, Edit.of(other.condition, twin))
      ) fails e and e.message == "Another condition already asks that."
    }

    bursar.send(Server.draft.add_condition(asking("Are you incare?")))
    expect draft_route(bursar, "Care  leaver", [other.condition]) fails e
      and e.message == "Another route already has that name."
  })
}

table Filler         | text: Str  | is_space: Bool {
  space              | " "        | true
  tab                | "\t"       | true
  line_break         | "\n"       | true
  windows_line_break | "\r\n"     | true
  line_separator     | "\u{2028}" | true
  no_break_space     | "\u{a0}"   | true
  thin_space         | "\u{2009}" | true
  zero_width_space   | "\u{200b}" | false
  non_joiner         | "\u{200c}" | false
  joiner             | "\u{200d}" | false
  word_joiner        | "\u{2060}" | false
  byte_order_mark    | "\u{feff}" | false
  soft_hyphen        | "\u{ad}"   | false
  direction_mark     | "\u{200e}" | false
}

type Gap = List<Filler> where it.size <= 3

// Three words, with a gap on each side of every one.
data Pasted { gaps: [Gap; 4] }

fn Pasted.text(self) -> Text {
  [before, first, second, after] = @gaps.map(gap => gap.map(it => it.text).join("")) else never
  "{before}in{first}foster{second}care{after}"
}

// Whether a reader sees a break at each of the two places between the words.
fn Pasted.breaks(self) -> List<Bool> { @gaps[1..3].map(gap => gap.any(it => it.is_space)) }

test "a question or a name is refused exactly when it reads as another does" (
  first: Pasted,
  second: Pasted,
) {
  var db = state.empty_state()
  is_twin = first.breaks() == second.breaks()
  _ = save_condition(edit db, "1", asking(first.text()))
  _ = save_route(edit db, "1", RoutePlan { name: first.text(), condition_ids: ["1"] })
  _ = save_condition(edit db, "2", asking(second.text())) catch _ { expect is_twin }
  _ = save_route(edit db, "2", RoutePlan { name: second.text(), condition_ids: ["1"] }) catch _ {
    expect is_twin
  }

  expect db.conditions.has("2") == not is_twin and db.plans.has("2") == not is_twin
}

test "twins that an earlier release saved can be put right, and the other keeps its exact words" {
  var db = state.empty_state()
  for (id, words) in [("1", "In  care"), ("2", "In care")] {
    db.conditions.put(id, ConditionRow { condition: asking("{words}?") })
    db.plans.put(id, PlanRow { plan: RoutePlan { name: words, condition_ids: ["1", "2"] } })
  }

  _ = save_condition(edit db, "3", asking("Enrolled?"))
  _ = save_condition(edit db, "2", asking("A carer?"))
  _ = save_route(edit db, "2", RoutePlan { name: "Carer", condition_ids: ["2", "3"] })
  _ = save_condition(edit db, "1", Condition { question: "In  care?", hint: "Ask the council." })
  _ = save_route(edit db, "1", RoutePlan { name: "In  care", condition_ids: ["1"] })
  expect drafted_routes(db).map(route => route.conditions.map(it => it.question).join(" "))
    == ["In  care?", "A carer? Enrolled?"]
}

test "a condition can only be removed once no route has it" {
  play(() => {
    bursar = signed_in("bursar")
    draft_route(bursar, "Care", [asking("In care?")])
    removal = Server.draft.remove_condition(Seen.of(bench(bursar).conditions[0]))
    expect bursar.send(removal) fails e and e.message.contains("“Care” has this condition")
    bursar.send(Server.draft.remove_route(Seen.of(bench(bursar).plans[0])))
    bursar.send(removal)
    expect bench(bursar).conditions.is_empty()
  })
}

test "a screen that's out of date can't overwrite or remove a route" {
  play(() => {
    bursar = signed_in("bursar")
    draft_route(bursar, "Care", [asking("In care?")])
    seen = copy bench(bursar).plans[0]
    (first, second) = (RoutePlan { ..seen.plan, name: "A" }, RoutePlan { ..seen.plan, name: "B" })
    _ = bursar.send(Server.draft.change_route(seen.id, Edit.of(seen.plan, first)))
    expect bursar.send(Server.draft.change_route(seen.id, Edit.of(seen.plan, second))) fails _
    expect bursar.send(Server.draft.remove_route(Seen.of(seen))) fails _
    expect bench(bursar).routes[0].name == "A"
  })
}

test "clerks and students can't see or change the draft" {
  play(() => {
    for person in [joined("ann"), invited("cal", :clerk)] {
      expect person.send(Server.draft.workbench()) fails e and e.kind is :forbidden
      expect person.send(Server.draft.add_condition(asking("Me?"))) fails e and e.kind is :forbidden
    }
  })
}
