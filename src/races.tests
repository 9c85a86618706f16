// Two clerks grant a waiver, the student changes an answer, and the bursar publishes and reopens,
// all from screens that were drawn at the same moment.
import tasks
import server/scenarios { wait }
import ./case_model { Fact, Model, Office, Request, new_office }
import ./decisions
import ./helpers { history_of, listing, qualified }
import ./main { play }

with scenarios

// Ann still qualifies under the new routes, so only their being new can stop a decision.
fn rivals(office: Office) -> List<Request> {
  shown = office.look()
  [
    :decide(:clerk, shown, :granted),
    :decide(:bursar, shown, :granted),
    :answer(:laptop, :in_care, 2, :no),
    :publish(office.draft_next_edition()),
    :reopen(shown),
  ]
}

const order_count = 5 * 4 * 3 * 2

// Gives a different order of the five for each number.
fn order(number: Int) -> List<Int> {
  var waiting: List<Int> = [0, 1, 2, 3, 4], chosen = List<Int>(), rest = number
  for size in reverse 1..=5 {
    chosen.push(waiting.remove(rest % size))
    rest /= size
  }

  chosen
}

expect Set.of(List.filled_by(order_count, order)).size == order_count

fn explains(turns: [Int], requests: [Request], accepted: [Bool], observed: Model) -> Bool {
  var model = Model {}
  for at in turns {
    if model.handle(requests[at]) != accepted[at] { return false }
  }

  model.visible() == observed
}

// This holds whatever the model says.
fn expect_no_harm(accepted: [Bool], observed: Model) {
  [by_clerk, by_bursar, is_changed, is_published, is_reopened] = accepted else never
  is_decided = by_clerk or by_bursar
  expect not (by_clerk and by_bursar) and is_published
  expect (observed.decision is not none) == (is_decided and not is_reopened)
  expect is_changed == (observed.answers[Int(Fact.in_care)] == :no)
  expect observed.decision is none or (observed.decision == (:granted, 1) and not is_changed)
  expect is_decided == observed.history.has(:decided(:granted, "A note"))
}

// The store makes changes one at a time, so these are all the ways that the race can end.
test "in each of their 120 orders, the five get what the model says" {
  turns = order(each(0..order_count))
  play(() => {
    office = new_office()
    requests = rivals(office)
    var accepted = [false; 5]
    for at in turns { accepted[at] = office.handle(requests[at]) }

    expect explains(turns, requests, accepted, office.observed())
    expect_no_harm(accepted, office.observed())
  })
}

type Milliseconds = Int where 0 <= it <= 10

fn all_at_once(office: Office, requests: [Request], delays: [Milliseconds]) -> List<Bool> {
  simulate(only: [], () => tasks.map_index(requests.size, at => {
    wait(Duration.from_ms(delays[at]))
    office.handle(requests[at])
  }))
}

test "when the five overlap, one of those orders explains it" (delays: [Milliseconds; 5]) {
  play(() => {
    office = new_office()
    requests = rivals(office)
    accepted = all_at_once(office, requests, delays)
    observed = office.observed()
    expect List.filled_by(order_count, order).any(it => explains(it, requests, accepted, observed))
    expect_no_harm(accepted, observed)
  })
}

test "of two clerks and a student who act at once, just one gets through" (
  delays: [Milliseconds; 3],
) {
  play(() => {
    office = new_office()
    expect all_at_once(office, rivals(office)[..3], delays).count(it => it) == 1
    observed = office.observed()
    expect (observed.decision is none) == (observed.answers[Int(Fact.in_care)] == :no)
  })
}

test "when a student writes as two clerks decide, no decision comes after the message" (
  delays: [Milliseconds; 3],
) {
  play(() => {
    office = new_office()
    requests = rivals(office)[..2] + [Request.student_writes]
    accepted = all_at_once(office, requests, delays)
    observed = office.observed()
    expect observed.history.last() == :wrote("Hello") and observed.needs_reply
    expect accepted.count(it => it) == observed.history.size
  })
}

test "of two checks of one answer and a grant that are sent at once, just one gets through" (
  delays: [Milliseconds; 3],
) {
  play(() => {
    office = new_office()
    requests: List<Request> = [
      :check_fact(:clerk, :in_care, none, :no),
      :check_fact(:bursar, :in_care, none, :yes),
      :decide(:clerk, office.look(), :granted),
    ]
    accepted = all_at_once(office, requests, delays)
    expect accepted.count(it => it) == 1
    winner = accepted.find(true) else never
    expect explains(
      [winner, (winner + 1) % 3, (winner + 2) % 3],
      requests,
      accepted,
      office.observed(),
    )
  })
}

test "of two lists, a single grant and a changed answer that are sent at once, just one gets through" (
  delays: [Milliseconds; 4],
) {
  play(() => {
    office = new_office()
    requests: List<Request> = [
      :grant_listed(:clerk, office.look()),
      :grant_listed(:bursar, office.look()),
      :decide(:clerk, office.look(), :granted),
      :answer(:laptop, :in_care, 2, :no),
    ]
    accepted = all_at_once(office, requests, delays)
    expect accepted.count(it => it) == 1
    winner = accepted.find(true) else never
    expect explains(
      List.filled_by(4, it => (winner + it) % 4),
      requests,
      accepted,
      office.observed(),
    )
  })
}

test "two lists that overlap and are sent at once grant each student once" (
  delays: [Milliseconds; 2],
) {
  play(() => {
    office = new_office()
    students = [copy office.student, qualified("bo"), qualified("cy"), qualified("di")]
    (officers, lists) =
      ([copy office.clerk, copy office.bursar], [listing(students[..3]), listing(students[1..])])
    tallies = simulate(only: [], () => tasks.map_index(2, at => {
      wait(Duration.from_ms(delays[at]))
      officers[at].send(Server.decisions.grant_listed(lists[at], ""))
    }))

    expect tallies.map(it => (it.granted, it.passed_over.size)).sorted() == [(1, 2), (3, 0)]
    for student in students { expect history_of(student) == [:decided(:granted, "")] }
  })
}
