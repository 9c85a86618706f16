// What the bursar describes: the routes to a waiver, and the conditions on each.

// A form shows the message that follows each `where`.
pub type Question = Text
  where not it.is_blank() and it.char_count() <= 200, "Write a question of up to 200 characters."

pub type Hint = Text where it.char_count() <= 500, "Keep this to 500 characters."

pub type RouteName = Text
  where not it.is_blank() and it.char_count() <= 60, "Give it a name of up to 60 characters."

pub type YesOrNo = yes | no

// `hint` tells a student who isn't sure how to find out. `met_by` is the answer that meets the
// condition, which is no for a question such as "Does a sponsor pay your fees?". If it
// `must_be_checked`, a grant can't rest on the student's word for it.
pub data Condition {
  question: Question,
  hint: Hint = "",
  met_by: YesOrNo = :yes,
  must_be_checked: Bool = false,
}

// A route with no conditions would let everyone through.
pub data Route { name: RouteName, conditions: List<Condition> } where conditions.size > 0

// With no routes, every route would have failed, and everyone would be refused.
pub type Routes = List<Route> where it.size > 0 and has_one_condition_per_question(it)

// Routes may share a condition, but they can't want different answers to the same question.
pub fn has_one_condition_per_question(routes: [Route]) -> Bool {
  conditions = routes.flat_map(it => it.conditions)
  conditions.all(a => conditions.all(b => a.question != b.question or a == b))
}

pub fn is_on_a_route(question: Str, routes: [Route]) -> Bool {
  routes.any(route => route.conditions.any(it => it.question == question))
}

// A route as the bursar drafts it. It names its conditions, so that routes can share them.
pub data RoutePlan { name: RouteName, condition_ids: List<Text> }
