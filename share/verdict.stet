// Works out where a student stands. The server and the page both use this, so they can't disagree.
// It goes by a case's `facts`, which are the student's answers with each of the office's checks in
// the place of its answer (`checking.facts_from`).
import ./scheme { Condition, Route }

pub type Answer = yes | no | not_sure

// An answer is kept under the exact words of its question, so it's never taken for an answer to
// something that the student wasn't asked.
pub type Answers = Map<Text, Answer>

// How a condition or a route stands.
pub type Standing = met | failed | open

pub type Verdict = qualifies | does_not_qualify | undecided

pub fn condition_standing(condition: Condition, facts: Answers) -> Standing {
  claim (result == :met) == is_definitely_met(condition, facts)
  claim (result == :failed) == is_definitely_failed(condition, facts)

  match (facts.get(condition.question), condition.met_by) {
    (some(:yes), :yes) | (some(:no), :no) => :met
    (some(:yes), :no) | (some(:no), :yes) => :failed
    (some(:not_sure) | none, _) => :open
  }
}

pub fn route_standing(route: Route, facts: Answers) -> Standing {
  claim (result == :met) == is_wholly_met(route, facts)
  claim (result == :failed) == has_definite_failure(route, facts)

  if route.conditions.any(it => condition_standing(it, facts) == :failed) { return :failed }
  if route.conditions.all(it => condition_standing(it, facts) == :met) { :met } else { :open }
}

pub fn verdict_for(routes: [Route], facts: Answers) -> Verdict {
  claim (result == :qualifies) == (any route in routes { is_wholly_met(route, facts) })
  claim (result == :does_not_qualify)
    == (every route in routes { has_definite_failure(route, facts) })

  if routes.any(it => route_standing(it, facts) == :met) { return :qualifies }
  if routes.all(it => route_standing(it, facts) == :failed) { return :does_not_qualify }
  :undecided
}

// ## SPEC.md's words, for the claims

pub spec fn is_definitely_met(condition: Condition, facts: Answers) -> Bool {
  facts.get(condition.question) == some(if condition.met_by == :yes { :yes } else { :no })
}

pub spec fn is_definitely_failed(condition: Condition, facts: Answers) -> Bool {
  facts.get(condition.question) == some(if condition.met_by == :yes { :no } else { :yes })
}

pub spec fn is_wholly_met(route: Route, facts: Answers) -> Bool {
  every condition in route.conditions { is_definitely_met(condition, facts) }
}

pub spec fn has_definite_failure(route: Route, facts: Answers) -> Bool {
  any condition in route.conditions { is_definitely_failed(condition, facts) }
}

// Whether `later` has every yes and no that `earlier` has. It may say anything about the rest.
pub spec fn keeps_definite_answers(earlier: Answers, later: Answers) -> Bool {
  every question, answer in earlier { answer == :not_sure or later.get(question) == some(answer) }
}

// ## What must never happen

// Nobody is refused, or granted a waiver, because of something that they didn't know. Whatever the
// truth behind each "not sure" and each unanswered question, a settled result would be the same.
pub proof fn no_missing_fact_overturns_a_result(routes: [Route], facts: Answers, truth: Answers) {
  require keeps_definite_answers(facts, truth)
  claim verdict_for(routes, facts) == :undecided
    or verdict_for(routes, truth) == verdict_for(routes, facts)
}

// A student who is sure of nothing is neither refused nor granted a waiver.
pub proof fn not_sure_settles_nothing(routes: [Route], facts: Answers) {
  require routes.size > 0 and every _, answer in facts { answer == :not_sure }
  claim verdict_for(routes, facts) == :undecided
}
