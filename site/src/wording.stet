// The words that several screens share.
import ../../share/scheme { Route }
import ../../share/verdict { Answer, Answers, Standing, Verdict, route_standing }

pub table answer_label(answer: Answer) -> Str {
  :yes      => "Yes"
  :no       => "No"
  :not_sure => "Not sure"
}

pub table finding_label(finding: Answer) -> Str {
  :yes      => "Yes"
  :no       => "No"
  :not_sure => "Couldn't confirm"
}

pub table verdict_label(result: Verdict) -> Str {
  :qualifies        => "Qualifies"
  :does_not_qualify => "Doesn't qualify"
  :undecided        => "Undecided"
}

// As in “Income” and “Care”.
pub fn routes_that_are(standing: Standing, routes: [Route], facts: Answers) -> Text {
  routes.filter(it => route_standing(it, facts) == standing).map(it => "“{it.name}”").join(" and ")
}
