// What each label asks for: how many kilos, and in which shades.
import calls { Edit, Seen }
import fields
import server/backend { Staff, Tx, User }
import server/private_rows { Private }
import server/store
import ./access
import ./rows { Alternatives, Invitation, InvitationIndexes, Kilos, Purpose }
import ./state { State }

// Anyone can join, so this keeps one account from flooding the board.
const max_uncommitted = 25

pub type Favorite = Text where not it.is_empty(), "Choose your favorite shade."

// A form's `alternatives` are its ticks, which may include the favorite. So `checked` counts them.
pub data Details {
  purpose: Purpose,
  kilos: Kilos,
  favorite: Favorite,
  alternatives: List<Text> = [],
}

pub data Request { key id: Text, details: Details, batch_id: Text? }

pub data Posting { label: Text, is_label_disabled: Bool, request: Request }

pub Details is fields.Fields
pub Request is fields.Fields
pub Posting is fields.Fields

pub fn Request.new(user: User, id: Str, saved: rows.Request) -> Request {
  rows.Request { kilos, favorite, alternatives, batch_id, .. } = saved
  purpose = access.open(user, saved.purpose) else panic("access gave out someone else's request")
  Request { id, details: Details { purpose, kilos, favorite, alternatives }, batch_id }
}

// Gives the newest first.
export query mine(user: User, db: State) -> List<Request> {
  access.own_requests(db, user).reversed().map(((id, saved)) => Request(user, id, saved))
}

export query uncommitted(staff: Staff, db: State) -> List<Posting> {
  planner = User.of_staff(staff)
  db.requests.all_by(it => it.uncommitted).to_list().map(((id, saved)) => Posting {
    label: access.profile(db, planner, saved.label_id)?.name else "",
    is_label_disabled: db.disabled.has(saved.label_id),
    request: Request(planner, id, saved),
  })
}

export query one(user: User, db: State, request_id: Text) -> Request {
  Request(user, request_id, access.own_request(db, user, request_id))
}

export mutation post(user: User, edit db: State, edit tx: Tx, details: Details) -> Text {
  access.check_is_label(tx, user)
  if db.requests.count_by(it => it.uncommitted, user.id) >= max_uncommitted {
    fail calls.invalid(
      "You already have {max_uncommitted} requests on the board. Remove one first."
    )
  }

  Details { purpose, kilos, favorite, alternatives } = checked(db, details, previous: none)
  id = tx.new_id()
  db.requests.insert(id, rows.Request {
    label_id: user.id,
    purpose: Private(user.id, purpose),
    kilos,
    favorite,
    alternatives,
  })

  id
}

export mutation update(
  user: User,
  edit db: State,
  request_id: Text,
  change: Edit<Details>,
) -> Details {
  saved = access.own_request(db, user, request_id)
  check_uncommitted(saved)
  details = checked(db, change.over(Request(user, request_id, saved).details), previous: saved)
  Details { purpose, kilos, favorite, alternatives } = details
  db.requests.put(request_id, rows.Request {
    ..saved,
    purpose: Private(user.id, purpose),
    kilos,
    favorite,
    alternatives,
  })

  details
}

export mutation remove(user: User, edit db: State, seen: Seen<Request>) {
  id = seen.value.id
  saved = access.request_to_remove(db, user, id)
  check_uncommitted(saved)
  seen.check_unchanged(Request(user, id, saved))
  db.requests.remove(id)
  remove_invitations(edit db.invitations, id)
}

type Invitations = store.Table<(Text, Text), Invitation, store.InMemory, InvitationIndexes>

// This takes just the one table, so that privacy.stet's proof needn't follow its loop.
fn remove_invitations(edit invitations: Invitations, request_id: Str) {
  for key in invitations.all_with_key(it => it.request, request_id).keys() {
    invariant every ids: (Text, Text) {
      identical(invitations.row(ids), (old invitations).row(ids))
        or (ids.1 == request_id and invitations.row(ids) is none)
    }

    invitations.remove(key)
  }
}

fn check_uncommitted(saved: rows.Request) {
  if saved.batch_id is not none {
    fail calls.invalid("That request can't be changed while it's committed to a batch.")
  }
}

// Drops any shade that's named twice, and refuses too many of the rest. It also refuses one that
// the mill doesn't offer, unless the request already had it.
fn checked(db: State, details: Details, previous: rows.Request?) -> Details {
  claim if succeeds { result.alternatives.size <= 30 }
  claim if succeeds {
    db.shades.has(result.favorite) and every id in result.alternatives { db.shades.has(id) }
  }

  others = Set.of(details.alternatives).into_list().filter(id => id != details.favorite)
  alternatives = Alternatives.of(others)
    else fail calls.invalid(rows.too_many_alternatives, field: "alternatives")

  for id in alternatives + [details.favorite] {
    shade =
      db.shades.get(id) else fail calls.invalid("The mill no longer lists one of those shades.")
    if shade.is_retired and previous?.accepts(id) != true {
      fail calls.invalid("The mill no longer offers {shade.name}.")
    }
  }

  Details { ..details, alternatives }
}
