// Each test plays a scene twice, changing only a secret, and fails if any route then sends an
// outsider something different. Unlike the proofs, these find new exports by themselves.
import calls { Edit }
import server/scenarios { Reply, TestClient, anonymous, checkpoint }
import server/two_worlds
import ../share/scheme { Condition, RoutePlan }
import ./cases
import ./checks
import ./decisions
import ./draft { Workbench }
import ./helpers {
  basis_of, bench, check_as, edit_condition, entry, finalize, id_of, invited, joined, listing,
  mailed_code, new_clerk, open_applications, own_case, proposal, publish_draft, qualified, say,
  take_back, target, waiting_message_of,
}
import ./history
import ./main { play }
import ./people
import ./presses { Origin }
import ./publishing { Discarded, Proposal }
import ./reset

with scenarios

type Secret =
  | has_case
  | changed_answer
  | same_answer
  | her_message
  | clerks_message
  | cleared_message
  | decision
  | listed_grant
  | reopening
  | new_check
  | withdrawn_check

// Does what has to come before the secret, in both worlds.
fn lead_up_to(secret: Secret, ann: TestClient, bursar: TestClient) {
  if secret is :has_case { return }
  say(ann, "Enrolled?", :yes)
  say(ann, "In care?", :yes)
  if secret is :cleared_message { ann.send(Server.history.write("Thanks")) }

  if secret is :withdrawn_check { check_as(bursar, ann, "In care?", :no) }
  if secret is :reopening { finalize(bursar, ann, :granted) }
}

fn make(secret: Secret, ann: TestClient, bursar: TestClient) -> Reply {
  id = own_case(ann).student_id
  match secret {
    :has_case => ann.post_call(Server.cases.answer(entry(ann, "Enrolled?"), :no, Origin { id: 0 }))
    :changed_answer =>
      ann.post_call(Server.cases.answer(entry(ann, "In care?"), :no, Origin { id: 0 }))
    :same_answer =>
      ann.post_call(Server.cases.answer(entry(ann, "In care?"), :yes, Origin { id: 0 }))
    :her_message => ann.post_call(Server.history.write("I left care in May"))
    :clerks_message => bursar.post_call(
      Server.history.reply(id, waiting_message_of(ann), "When did you leave care?")
    )
    :cleared_message => bursar.post_call(Server.history.mark_read(id, waiting_message_of(ann)))
    :decision => bursar.post_call(Server.decisions.decide(basis_of(ann), :granted, "Good luck"))
    :listed_grant =>
      bursar.post_call(Server.decisions.grant_listed(listing([copy ann]), "Good luck"))
    :reopening => bursar.post_call(Server.decisions.reopen(basis_of(ann), "An appeal"))
    :new_check =>
      bursar.post_call(Server.checks.record(target(ann, "In care?"), :no, "Her council"))
    :withdrawn_check => bursar.post_call(Server.checks.withdraw(target(ann, "In care?"), "A slip"))
  }
}

// A run can't make up a mailed code. This signs them out, so give it an outsider of their own.
fn reset_password(outsider: TestClient, name: Str) {
  since = checkpoint()
  outsider.send(Server.reset.send_link("{name}@example.com"))
  outsider.send(Server.reset.set_password(mailed_code(name, since), "another-password"))
}

test "another student can't tell anything that happens on Ann's case" {
  set_time_limit(5m)
  secret = each(Secret.all)
  two_worlds.run(play, worlds => {
    (bursar, ann, bo, visitor) = (open_applications(), joined("ann"), qualified("bo"), anonymous())
    _ = joined("cy")
    lead_up_to(secret, ann, bursar)
    (anns_id, basis, in_care) = (own_case(ann).student_id, basis_of(ann), target(ann, "In care?"))
    made = worlds.secretly(
      owner: ann,
      outsiders: [copy bo, copy visitor],
      () => make(secret, ann, bursar),
    )
    expect made.status() == 200

    // Bo tries what he would if he knew all about her case.
    _ = bo.post_call(Server.history.reply(anns_id, Seen.of(none), "Hello"))
    _ = bo.post_call(Server.decisions.decide(basis, :granted, ""))
    _ = bo.post_call(Server.decisions.grant_listed(Seen.of([basis.value]), ""))
    _ = bo.post_call(Server.decisions.reopen(basis, "An appeal"))
    _ = bo.post_call(Server.checks.record(in_care, :yes, "Hearsay"))
    _ = bo.post_call(Server.checks.withdraw(in_care, "Hearsay"))

    // His own case then goes through everything, including new routes, which touch hers as well.
    bo.send(Server.history.write("Any news?"))
    say(bo, "In care?", :no)
    say(bo, "In care?", :yes)
    check_as(bursar, bo, "In care?", :no)
    take_back(bursar, bo, "In care?")
    bursar.send(Server.history.mark_read(own_case(bo).student_id, waiting_message_of(bo)))
    finalize(bursar, bo, :granted)
    bursar.send(Server.decisions.reopen(basis_of(bo), "A mistake"))
    edit_condition(bursar, "Enrolled?", it => { it.question = "Full time?" })
    publish_draft(bursar)
    say(bo, "Full time?", :no)
    reset_password(visitor, "cy")
  })
}

type DraftChange = new_condition | new_route | new_wording | removed_route

fn change_draft(change: DraftChange, bursar: TestClient) -> Reply {
  before = bench(bursar)
  (first, carer) = (before.conditions[0], Condition { question: "A carer?" })
  match change {
    :new_condition => bursar.post_call(Server.draft.add_condition(carer))
    :new_route => bursar.post_call(Server.draft.add_route(RoutePlan {
      name: "Carer",
      condition_ids: [first.id],
    }))
    :new_wording =>
      bursar.post_call(Server.draft.change_condition(first.id, Edit.of(first.condition, carer)))
    :removed_route => bursar.post_call(Server.draft.remove_route(Seen.of(before.plans[0])))
  }
}

// Sends each of the bursar's writes, with arguments that would clash with a change to the draft.
fn pry_at_draft(outsider: TestClient, known: Workbench, seen: Seen<Proposal>) {
  (row, route, carer) = (known.conditions[0], known.plans[0], Condition { question: "A carer?" })
  plan = RoutePlan { name: "Carer", condition_ids: [row.id] }
  whole = Discarded {
    conditions: known.conditions,
    plans: known.plans,
    back_to: seen.value.replaces,
  }

  for reply in [
    outsider.post_call(Server.draft.add_condition(carer)),
    outsider.post_call(Server.draft.change_condition(row.id, Edit.of(row.condition, carer))),
    outsider.post_call(Server.draft.remove_condition(Seen.of(row))),
    outsider.post_call(Server.draft.add_route(plan)),
    outsider.post_call(Server.draft.change_route(route.id, Edit.of(route.plan, plan))),
    outsider.post_call(Server.draft.remove_route(Seen.of(route))),
    outsider.post_call(Server.publishing.publish(seen)),
    outsider.post_call(Server.publishing.discard(Seen.of(whole))),
    outsider.post_call(Server.publishing.load_example()),
  ] {
    expect reply.status() == 403
  }
}

test "neither a clerk nor a student can tell what's in the draft" {
  set_time_limit(5m)
  change = each(DraftChange.all)
  two_worlds.run(play, worlds => {
    (bursar, cal, bo, visitor) = (open_applications(), new_clerk(), qualified("bo"), anonymous())
    (known, seen, _) = (bench(bursar), proposal(bursar), joined("cy"))
    made = worlds.secretly(
      owner: bursar,
      outsiders: [copy cal, copy bo, copy visitor],
      () => change_draft(change, bursar),
    )
    expect made.status() == 200

    for outsider in [copy cal, copy bo] { pry_at_draft(outsider, known, seen) }
    _ = bo.post_call(Server.cases.answer(entry(bo, "A carer?"), :yes, Origin { id: 0 }))
    say(bo, "Enrolled?", :no)
    _ = cal.send(Server.decisions.grant_listed(listing([copy bo, qualified("di")]), ""))
    finalize(cal, bo, :refused)
    cal.send(Server.people.invite("ed", "ed@example.com", :student))
    cal.send(Server.people.withdraw(id_of(cal, "ed")))
    reset_password(visitor, "cy")
  })
}

test "only staff can tell what a member's email address is" {
  set_time_limit(5m)
  two_worlds.run(play, worlds => {
    (bursar, bo) = (open_applications(), invited("bo"))
    (known, seen) = (bench(bursar), proposal(bursar))
    _ = worlds.secretly_either(
      owner: bursar,
      outsiders: [copy bo, anonymous()],
      () => bursar.post_call(Server.people.invite("Ann", "ann@example.com", :student)),
      () => bursar.post_call(Server.people.invite("Ann", "amy@example.com", :student)),
    )
    pry_at_draft(bo, known, seen)
    say(bo, "Enrolled?", :yes)
  })
}
