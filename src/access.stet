// Who may see and do what. Queries and mutations get their rows from these functions, and don't
// test the user themselves. An export that's only for planners says so by taking `Staff`.
import calls
import ./rows { Shade }
import ./state { State }

// Everyone who is signed in may see every shade.
pub fn shade(db: State, id: Str) -> Shade {
  db.shades.get(id) else fail calls.not_found("The mill doesn't list that shade.")
}
