import server/scenarios { TestClient }
import ../share/scheme { Condition }
import ./editions
import ./helpers {
  bench, draft_route, invited, joined, open_applications, proposal, publish_draft, signed_in,
  whole_draft,
}
import ./main { play }

with scenarios

fn published_names(person: TestClient) -> List<Text> {
  person.send(Server.editions.current())?.routes.map(it => Text(it.name)) else []
}

test "students get a change to the routes only when it's published" {
  play(() => {
    (bursar, ann) = (open_applications(), joined("ann"))
    draft_route(bursar, "Carer", [Condition { question: "A carer?" }])
    expect published_names(ann) == ["Unsponsored", "Care"]
    publish_draft(bursar)
    expect published_names(ann) == ["Unsponsored", "Care", "Carer"]
    expect ann.send(Server.editions.current())?.number == 2
  })
}

test "a draft isn't published if it's empty, unchanged, or not what the bursar saw" {
  play(() => {
    bursar = signed_in("bursar")
    expect publish_draft(bursar) fails e and e.message == "Add at least one route first."
    _ = open_applications()
    expect publish_draft(bursar) fails e and e.message == "These routes are already published."

    draft_route(bursar, "Carer", [Condition { question: "A carer?" }])
    (seen, whole) = (proposal(bursar), whole_draft(bursar))
    draft_route(invited("bea", :bursar), "Anyone", [Condition { question: "A student?" }])
    expect bursar.send(Server.publishing.publish(seen)) fails e and e.code == "changed_elsewhere"
    expect bursar.send(Server.publishing.discard(whole)) fails e and e.code == "changed_elsewhere"
  })
}

test "discarding brings back the published routes, and the example overwrites nothing" {
  play(() => {
    bursar = open_applications()
    published = bench(bursar).routes
    expect bursar.send(Server.publishing.load_example()) fails e and e.kind is :invalid
    draft_route(bursar, "Carer", [Condition { question: "A carer?" }])
    bursar.send(Server.publishing.discard(whole_draft(bursar)))
    expect bench(bursar).routes == published and bench(bursar).conditions.size == 4
  })
}

test "a clerk can't publish or discard the draft" {
  play(() => {
    (bursar, cal) = (open_applications(), invited("cal", :clerk))
    draft_route(bursar, "Carer", [Condition { question: "A carer?" }])
    expect cal.send(Server.publishing.publish(proposal(bursar))) fails e and e.kind is :forbidden
    expect cal.send(Server.publishing.discard(whole_draft(bursar))) fails e and e.kind is :forbidden
  })
}
