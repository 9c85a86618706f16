// The routes that have been published.
import server/backend { User }
import ../share/scheme { Routes }
import ./access
import ./state { State }

pub data Published { number: Int, routes: Routes, published_at: Moment }

// Gives none until the bursar has published something.
export query current(user: User, db: State) -> Published? {
  edition = try access.current_edition(db, user)
  Published {
    number: db.current_edition(),
    routes: edition.routes,
    published_at: edition.published_at,
  }
}
