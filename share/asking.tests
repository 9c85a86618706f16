import ./helpers { answers_of, route_of }
import ./verdict { Answer }

fn asked(spellings: [Str], answers: Answers) -> Text {
  routes = spellings.map(it => route_of(it))
  deciding_conditions(routes, answers).map(it => it.question).join("")
}

test "a closed route's questions are dropped, unless an open route has them too" {
  expect asked(["ab", "cd"], answers_of()) == "abcd"
  expect asked(["ab", "cd"], answers_of(no: "a")) == "cd"
  expect asked(["ab", "bc"], answers_of(no: "a")) == "bc"
}

test "a not sure is chased only while it could change the result" {
  expect asked(["ab", "cd"], answers_of(yes: "b", not_sure: "a")) == "acd"
  expect asked(["ab", "cd"], answers_of(no: "b", not_sure: "a")) == "cd"
}

test "nothing is asked once the result is settled" {
  expect asked(["ab", "cd"], answers_of(yes: "ab")) == ""
  expect asked(["ab", "cd"], answers_of(no: "ac")) == ""
}

test "a question on an open route is skipped if a shorter way would settle things anyway" {
  expect asked(["ab", "ac"], answers_of(yes: "b")) == "a"
  expect asked(["ab", "ba"], answers_of()) == "ab"
}

test "shared questions come first, and then the shortest way to finish" {
  routes = [route_of("abcx"), route_of("dex"), route_of("f")]
  expect in_asking_order(routes, answers_of()).map(it => it.question).join("") == "xfdeabc"
}

// ## A slow model, which tries every way that the missing facts could turn out

const letters = "abCd"

// A set of those four conditions, with one bit for each.
type Bits = Int where 0 <= it <= 15
type SomeBits = Int where 1 <= it <= 15

fn route_with(bits: SomeBits) -> Route {
  var chosen = ""
  for at in 0..4 {
    if (bits >> at) & 1 == 1 { chosen.add(letters[at..at + 1]) }
  }

  route_of(chosen)
}

fn could_change_result(routes: [SomeBits], met: Bits, missing: Bits, bit: Int) -> Bool {
  for guess in 0..16 {
    without = met | (guess & missing & ~bit)
    with_it = without | (bit & missing)
    if routes.any(it => it & without == it) != routes.any(it => it & with_it == it) { return true }
  }

  false
}

test "the questions asked are exactly those that could change the result" (
  routes: List<SomeBits>,
  given: [Answer?; 4],
) {
  conditions = route_of(letters).conditions
  var answers = Answers(), met = 0, missing = 0
  for at, condition in conditions {
    if given[at] is some(answer) { answers[condition.question] = answer }
    if given[at] is none | some(:not_sure) { missing |= 1 << at }
    if given[at]?.name == condition.met_by.name { met |= 1 << at }
  }

  few = routes[..min(routes.size, 4)]
  found = deciding_conditions(few.map(route_with), answers)
  for at, condition in conditions {
    expected = if could_change_result(few, met, missing, 1 << at) { 1 } else { 0 }
    expect found.count(it => it == condition) == expected
  }
}
