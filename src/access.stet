// Who may see and do what. Queries and mutations get their rows from these functions, and don't
// test the user themselves. An export that's only for planners says so by taking `Staff`.
import calls
import server/backend { Tx, User }
import server/private_rows { Private }
import ./account_facts
import ./answers { Answer }
import ./roles { Role }
import ./rows { Batch, Profile, Request, Shade }
import ./rules
import ./state { State }

pub fn is_planner(user: User) -> Bool { user.role >= Role.planner.rank() }
pub fn is_admin(user: User) -> Bool { user.role >= Role.admin.rank() }

// Opens a private row for its owner or the mill.
pub fn open<T>(user: User, stored: Private<T>) -> read T? {
  from stored
  claim (result is not none) == (stored.owner == user.id or user.role > Role.designer.rank())

  if stored.owner != user.id and not is_planner(user) { return none }
  stored.read(private_rows.read_as(stored.owner))
}

pub fn profile(db: State, user: User, account_id: Str) -> Profile? {
  claim if rules.owners_are_right(db) and result is some(found) {
    (account_id == user.id or user.role > Role.designer.rank())
      and db.profiles.row(account_id) == Private(account_id, found)
  }

  stored = try db.profiles.get(account_id)
  open(user, stored)
}

// Everyone who is signed in may see every shade.
pub fn shade(db: State, id: Str) -> Shade {
  db.shades.get(id) else fail calls.not_found("The mill doesn't list that shade.")
}

pub fn offered_shade(db: State, id: Str) -> Shade {
  found = shade(db, id)
  if found.is_retired {
    fail calls.not_found("The mill no longer offers {found.name}.")
  }

  found
}

// ## Requests

pub fn is_own(user: User, request: Request) -> Bool { request.label_id == user.id }

// Gives the requests that count toward a shade, each with its id, oldest first. Anyone may see
// their kilos and shades. The index has them by label, which would show which belong together.
pub fn requests_toward(db: State, shade_id: Str) -> List<(Text, Request)> {
  // No vat is filled with kilos that couldn't be in its batch.
  claim every (id, request) in result { identical(db.requests.row(id), some(request)) }
  claim every (_, request) in result {
    is_free_for(db, request, shade_id)
      or (request.batch_id is some(batch_id) and is_gathering(db, batch_id, shade_id))
  }

  // And no free kilos that could be are left out, unless their label has declined.
  claim every id: Text {
    if db.requests.row(id) is some(request) and is_free_for(db, request, shade_id) {
      result.any(((found_id, _)) => found_id == id) or any batch_id: Text {
        is_gathering(db, batch_id, shade_id)
          and db.invitations.row((batch_id, id))?.is_declined == true
      }
    }
  }

  var found = uncommitted_toward(db, shade_id)
  if db.gathering_batch(shade_id) is some((batch_id, _)) {
    prove is_gathering(db, batch_id, shade_id)
    found.retain(((id, _)) => not db.has_declined(batch_id, id))
    found.append(requests_in(db, batch_id))
  }

  found.sort_by(((id, _)) => copy id)
  found
}

fn uncommitted_toward(db: State, shade_id: Str) -> List<(Text, Request)> {
  claim every (id, request) in result {
    identical(db.requests.row(id), some(request)) and is_free_for(db, request, shade_id)
  }

  claim every id: Text {
    if db.requests.row(id) is some(request) and is_free_for(db, request, shade_id) {
      result.any(((found_id, _)) => found_id == id)
    }
  }

  var found = db.requests.all_by(it => it.uncommitted).to_list()
  found.retain(
    ((_, request)) => request.accepts(shade_id) and not db.disabled.has(request.label_id)
  )
  found
}

fn requests_in(db: State, batch_id: Str) -> List<(Text, Request)> {
  claim every (id, request) in result {
    identical(db.requests.row(id), some(request)) and request.batch_id == batch_id
  }

  db.requests.all_with_key(it => it.batch, batch_id).to_list()
}

spec fn is_free_for(db: State, request: Request, shade_id: Str) -> Bool {
  request.batch_id is none
    and request.accepts(shade_id)
    and db.disabled.row(request.label_id) is none
}

spec fn is_gathering(db: State, batch_id: Str, shade_id: Str) -> Bool {
  db.batches.row(batch_id) is some(it) and it.status is :gathering and it.shade_id == shade_id
}

// The mill's people see every label's name, so they can't be labels too. `user.role` is from when
// the call arrived, so this also looks for a role that has been given since.
pub fn check_is_label(tx: Tx, user: User) {
  role_now = account_facts.role(tx.members, user.id) else user.role
  if is_planner(user) or role_now >= Role.planner.rank() {
    fail calls.forbidden("Only a label can post a request.")
  }
}

// Gives each with its id, oldest first.
pub fn own_requests(db: State, user: User) -> List<(Text, Request)> {
  db.requests.all_with_key(it => it.label, user.id).to_list()
}

pub fn own_request(db: State, user: User, id: Str) -> Request {
  if db.requests.get(id) is some(request) and is_own(user, request) { return request }
  fail calls.not_found(no_such_request)
}

// The store refuses a disabled label first, but a proof can't see that.
pub fn invited_request(db: State, user: User, batch_id: Str, request_id: Str) -> Request {
  if db.disabled.has(user.id) { fail calls.forbidden("Your account has been disabled.") }
  request = own_request(db, user, request_id)
  if not db.invitations.has((batch_id, request_id)) { fail calls.not_found(no_such_batch) }
  request
}

pub fn request_to_remove(db: State, user: User, id: Str) -> Request {
  if not is_planner(user) { return own_request(db, user, id) }
  db.requests.get(id) else fail calls.not_found(no_such_request)
}

const no_such_request = "That request can't be found. It may have been removed."

// ## Batches
// A planner sees them all, and a label those that it has been invited to.

// Gives each with its id, oldest first.
pub fn batches(db: State, user: User) -> List<(Text, Batch)> {
  if is_planner(user) { return db.batches.all().to_list() }
  var ids = List<Text>()
  for (request_id, _) in own_requests(db, user) {
    for (batch_id, _) in db.invitations_for(request_id) {
      if not ids.has(batch_id) { ids.push(batch_id) }
    }
  }

  db.batches.get_all(ids.sorted())
}

pub fn may_see_batch(db: State, user: User, id: Str) -> Bool {
  is_planner(user)
    or own_requests(db, user).any(((request_id, _)) => db.invitations.has((id, request_id)))
}

pub fn batch(db: State, user: User, id: Str) -> Batch {
  if db.batches.get(id) is some(found) and may_see_batch(db, user, id) { return found }
  fail calls.not_found(no_such_batch)
}

// Returns a batch that can still change.
pub fn gathering_batch(db: State, user: User, id: Str) -> Batch {
  found = batch(db, user, id)
  match found.status {
    :gathering => found
    :confirmed(_, _) => fail calls.invalid("That batch has already been confirmed.")
    :called_off => fail calls.invalid("That batch has been called off.")
  }
}

const no_such_batch = "That batch can't be found."

// Only the mill learns that a label is disabled. To the others it looks like one that withdrew.
pub fn shown_answer(user: User, answer: Answer) -> Answer {
  if answer is :disabled and not is_planner(user) { :declined } else { answer }
}

// Returns the label behind a request, to be shown on this batch. That takes a confirmed batch which
// holds both the request and one of the user's own. So meeting a label once doesn't uncover its
// other requests, or the other batches that this one was invited to.
pub fn partner(db: State, user: User, batch_id: Str, request: Request) -> Profile? {
  claim (result is not none)
    == (request.batch_id == batch_id
      and is_in_confirmed(db, user.id, batch_id)
      and db.profiles.row(request.label_id)?.owner == request.label_id)
  claim if result is some(found) {
    db.profiles.row(request.label_id) == Private(request.label_id, found)
  }

  if request.batch_id != batch_id { return none }
  if db.batches.get(batch_id)?.status is not some(:confirmed(_, _)) { return none }
  if not has_kilos_in(db, user, batch_id) { return none }
  stored = try db.profiles.get(request.label_id)
  stored.read(private_rows.read_as(request.label_id))
}

fn has_kilos_in(db: State, user: User, batch_id: Str) -> Bool {
  claim result == any id: Text {
    db.requests.row(id) is some(own) and own.label_id == user.id and own.batch_id == batch_id
  }

  // This runs for each of a batch's places, so it goes through the user's requests and not those.
  for request_id in db.requests.all_with_key(it => it.label, user.id).keys() {
    if db.requests.get(request_id) is some(own) and own.batch_id == batch_id { return true }
  }

  false
}

pub spec fn is_in_confirmed(db: State, label_id: Str, batch_id: Str) -> Bool {
  db.batches.row(batch_id)?.status is some(:confirmed(_, _)) and any id: Text {
    db.requests.row(id) is some(own) and own.label_id == label_id and own.batch_id == batch_id
  }
}
