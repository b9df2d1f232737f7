// The rules about saved data. Each function is given the State before and after a change, and says
// whether that change kept its rule. state.stet runs them all.
import ./state { State }

// ## Shades

pub fn shades_keep_their_looks(before: State, after: State) -> Bool {
  after.shades.all_changes(before.shades, (_, old_shade, new_shade) => {
    (some(was), some(now)) = (old_shade, new_shade) else return true
    now.name == was.name and now.color == was.color
  })
}

// ## Requests

// The mill can take a request down, but can't write one.
pub fn labels_write_their_requests(
  before: State,
  after: State,
  user_id: Str,
  is_planner: Bool,
) -> Bool {
  after.requests.all_changes(
    before.requests,
    (_, old_request, new_request) => match (old_request, new_request) {
      (none, some(now)) => now.label_id == user_id
      (some(was), some(now)) => was.label_id == user_id and now.label_id == user_id
      (some(was), none) => was.label_id == user_id or is_planner
      (none, none) => true
    },
  )
}
