// The office's list of cases.
import fields
import text_search
import unicode
import extra/data_table
import extra/data_table { Query }
import server/backend { Staff, User }
import ../share/asking
import ../share/checking
import ../share/scheme { Condition }
import ../share/verdict { route_standing, verdict_for }
import ./access
import ./cases { CaseFile }
import ./decisions { Basis }
import ./state { State }

// `unread` is the pile "Needs a reply", which a case is in as well as its own. Reading the message
// doesn't take it out.
pub type Pile = ready | to_check | undecided | unread | decided
pub type Stage = qualifies | to_check | does_not_qualify | undecided | granted | refused

// `detail` is the routes that are met, or what the case is waiting for. `refusable_from` may have
// passed. `has_unread` is whether a message needs a reply.
pub data CaseRow {
  id: Text,
  name: Text,
  email: Text,
  stage: Stage,
  detail: Text,
  refusable_from: Moment?,
  changed_at: Moment,
  has_unread: Bool,
}

pub CaseRow is fields.Fields

// A question whose "not sure" is keeping some students undecided.
pub data Holdup { key question: Text, students: Int }

// A student whose waiver can be granted from the list.
pub data Candidate { name: Text, email: Text, basis: Basis }

// The candidates are those on this page, in its order. The counts and the holdups are of every
// case, whatever is being searched for. `unread` counts those that need a reply.
pub data Queue {
  pile: Pile,
  page: data_table.ServerPage<CaseRow>,
  candidates: List<Candidate>,
  ready: Int,
  to_check: Int,
  undecided: Int,
  unread: Int,
  decided: Int,
  holdups: List<Holdup>,
  has_spreadsheet: Bool,
}

export query list(staff: Staff, db: State, pile: Pile, query: Query) -> Queue {
  user = User.of_staff(staff)
  var rows = List<CaseRow>(), unsure_counts = Map<Text, Int>(), has_spreadsheet = false
  for student_id in cases.student_ids(db) {
    file = cases.existing_file(db, user, student_id)
    if file.was_ever_decided() { has_spreadsheet = true }
    deciding = asking.deciding_conditions(file.routes, file.facts)
    needs_reply = access.waiting_message(db, user, student_id) is not none
    rows.push(row_for(file, deciding, needs_reply))
    for condition in deciding {
      if file.facts.has(condition.question) {
        unsure_counts.get_or_insert(condition.question, 0) += 1
      }
    }
  }

  page = query.page_of(matching(rows.filter(row => is_in(row, pile)), query))
  Queue {
    pile,
    page,
    candidates: page.rows.filter_map(row => candidate_in(row, db, user)),
    ready: rows.count(row => is_in(row, :ready)),
    to_check: rows.count(row => is_in(row, :to_check)),
    undecided: rows.count(row => is_in(row, :undecided)),
    unread: rows.count(row => is_in(row, :unread)),
    decided: rows.count(row => is_in(row, :decided)),
    holdups: unsure_counts
      .map((question, students) => Holdup { question, students })
      .sorted_by(it => -it.students),
    has_spreadsheet,
  }
}

fn candidate_in(row: CaseRow, db: State, user: User) -> Candidate? {
  if row.stage is not :qualifies or row.has_unread or not access.may_decide(user, row.id) {
    return none
  }

  // The bursar's reason for a reopening has to be read first, on the case's own screen.
  file = cases.existing_file(db, user, row.id)
  if file.reopenings > 0 { return none }
  Candidate { name: row.name, email: row.email, basis: Basis(file) }
}

fn is_in(row: CaseRow, pile: Pile) -> Bool {
  match pile {
    :ready => row.stage is :qualifies | :does_not_qualify
    :to_check => row.stage is :to_check
    :undecided => row.stage is :undecided
    :unread => row.has_unread
    :decided => row.stage is :granted | :refused
  }
}

fn row_for(file: CaseFile, deciding: [Condition], needs_reply: Bool) -> CaseRow {
  stage = stage_of(file)
  CaseRow {
    id: file.student_id,
    name: file.name,
    email: file.email,
    stage,
    detail: match stage {
      :qualifies | :to_check | :granted => routes_met(file)
      :does_not_qualify | :refused => "Every route is closed"
      :undecided => whats_missing(file, deciding)
    },
    refusable_from: if stage is :does_not_qualify {
      checking.refusable_from(file.routes, file.answers, file.checks)
    } else {
      none
    },
    changed_at: file.decision?.at else file.changed_at else panic("a case has an answer"),
    has_unread: needs_reply,
  }
}

fn stage_of(file: CaseFile) -> Stage {
  match (file.decision?.outcome, verdict_for(file.routes, file.facts)) {
    (some(:granted), _) => :granted
    (some(:refused), _) => :refused
    (none, :qualifies) => if checking.can_be_granted(file.routes, file.facts, file.checks) {
      :qualifies
    } else {
      :to_check
    }
    (none, :does_not_qualify) => :does_not_qualify
    (none, :undecided) => :undecided
  }
}

fn routes_met(file: CaseFile) -> Text {
  file.routes.filter(it => route_standing(it, file.facts) == :met).map(it => it.name).join(", ")
}

fn whats_missing(file: CaseFile, deciding: [Condition]) -> Text {
  unsure = deciding.count(it => file.facts.has(it.question))
  match (unsure, deciding.size - unsure) {
    (0, unanswered) => "{unanswered} unanswered"
    (_, 0) => "{unsure} not sure"
    (_, unanswered) => "{unsure} not sure, {unanswered} unanswered"
  }
}

fn matching(take rows: List<CaseRow>, query: Query) -> List<CaseRow> {
  words = query.search_words()
  rows.retain(row => words.all(word => text_search.contains("{row.name} {row.email}", word)))
  order = query.order("changed_at")
  match order.field {
    "name" => rows.sort_by(row => unicode.name_key(row.name))
    "stage" => rows.sort_by(row => (Int(row.stage), row.changed_at))
    else => rows.sort_by(row => row.changed_at)
  }

  if order.is_descending { rows.reverse() }
  rows
}
