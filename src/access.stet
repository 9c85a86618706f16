// Who may see and do what. Queries and mutations get their rows from these functions, and don't
// test the user themselves.
import server/backend { Staff, User }
import ./roles
import ./state { Edition, State }

// Everyone who is signed in may read what has been published.
pub fn current_edition(db: State, _user: User) -> Edition? { db.editions.get(db.current_edition()) }

// The draft is the bursar's alone.
pub fn check_may_draft(staff: Staff) { roles.check_is_bursar(staff.role) }
