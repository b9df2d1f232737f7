// Proves that no reply gives a label away. Each function makes a call, gives another label any
// other name and contact details, makes the call again, and compares the replies or the refusals.
// Nothing calls this code, and `stet prove` proves it.
import calls { Edit, Seen }
import server/backend { Now, Tx, User }
import server/private_rows { Private }
import ./account
import ./answers { Move, Offer }
import ./batches
import ./board
import ./requests { Details }
import ./roles { Role }
import ./rows { Profile }
import ./shades
import ./state { State }

// What might have been true of a label instead.
pub data Renaming { label_id: Text, profile: Profile }

// Returns the State as it would have been, or none if the user is that label or works at the mill.
// This doesn't ask access.stet, or a mistake there would change the rule along with the code.
fn renamed(db: State, user: User, renaming: Renaming) -> State? {
  Renaming { label_id, profile } = renaming
  if user.id == label_id or user.role > Role.designer.rank() { return none }

  // That's so of every saved profile, by `rules.owners_are_right`.
  if db.profiles.get(label_id)?.owner != label_id { return none }
  var other = copy db
  other.profiles.put(label_id, Private(label_id, profile))
  other
}

type Outcome<T, E> = replied(T) | refused(E)

fn outcome<T, E>(call: fn() -> T fails E) -> Outcome<T, E> {
  :replied(call() catch failure { return :refused(failure) })
}

// ## Queries

// The one exception: a confirmed batch names its labels to each other.
pub fn a_batch_names_only_its_partners(
  db: State,
  user: User,
  renaming: Renaming,
  now: Now,
  batch_id: Text,
) -> ProofOnly<Bool> fails nothing {
  claim result

  other = renamed(db, user, renaming) else return proof_only(true)
  before = outcome(() => batches.one(user, db, now, batch_id))
  after = outcome(() => batches.one(user, other, now, batch_id))
  spec have_met = are_partners(db, batch_id, user.id, renaming.label_id)

  // The two replies agree a place at a time.
  proof shares_agree(db, other, user, renaming.label_id)
  invited = db.invited_to(batch_id)
  prove every (id, request) in invited { identical(db.requests.row(id), some(request)) }
  prove if not have_met and db.batches.row(batch_id) is some(saved) {
    every (id, request) in invited {
      if batches.Place(db, user, batch_id, saved, id, request) returns one
          and batches.Place(other, user, batch_id, saved, id, request) returns another {
        identical(one, another)
      }
    }
  }

  proof_only(have_met or identical(before, after))
}

spec fn are_partners(db: State, batch_id: Str, one: Str, another: Str) -> Bool {
  db.batches.row(batch_id)?.status is some(:confirmed(_, _))
    and is_in(db, batch_id, one)
    and is_in(db, batch_id, another)
}

spec fn is_in(db: State, batch_id: Str, label_id: Str) -> Bool {
  any id: Text {
    db.requests.row(id) is some(it) and it.label_id == label_id and it.batch_id == batch_id
  }
}

pub fn the_board_names_nobody(db: State, user: User, renaming: Renaming) -> ProofOnly<Bool>
    fails nothing {
  claim result

  other = renamed(db, user, renaming) else return proof_only(true)
  before = outcome(() => board.vats(user, db))
  after = outcome(() => board.vats(user, other))

  // The two boards agree a share at a time, and so a vat at a time.
  proof shares_agree(db, other, user, renaming.label_id)
  prove every shade in shades.list(user, db).filter(it => not it.is_retired) {
    identical(board.Vat(db, user, shade), board.Vat(other, user, shade))
  }

  prove if shades.list(user, db) returns card and shades.list(user, other) returns same_card {
    identical(card, same_card)
  }

  prove if shades.list(user, db) returns card {
    offered = card.filter(it => not it.is_retired)
    identical(
      offered.map(shade => board.Vat(db, user, shade)),
      offered.map(shade => board.Vat(other, user, shade)),
    )
  }

  prove if board.vats(user, db) returns one and board.vats(user, other) returns another {
    identical(one, another)
  }

  proof_only(identical(before, after))
}

pub fn a_vat_names_nobody(
  db: State,
  user: User,
  renaming: Renaming,
  shade_id: Text,
) -> ProofOnly<Bool> fails nothing {
  claim result

  other = renamed(db, user, renaming) else return proof_only(true)
  before = outcome(() => board.vat(user, db, shade_id))
  after = outcome(() => board.vat(user, other, shade_id))

  // The two vats agree a share at a time.
  proof shares_agree(db, other, user, renaming.label_id)
  proof_only(identical(before, after))
}

proof fn shares_agree(db: State, other: State, user: User, label_id: Str) {
  require user.id != label_id, user.role <= Role.designer.rank()
  require other.profiles.differs_only_at(db.profiles, label_id)
  require db.profiles.row(label_id)?.owner == label_id,
    other.profiles.row(label_id)?.owner == label_id

  claim every request: rows.Request {
    every id: Text {
      identical(board.who(db, user, id, request), board.who(other, user, id, request))
    }
  }
}

pub fn the_batch_list_names_nobody(
  db: State,
  user: User,
  renaming: Renaming,
  now: Now,
) -> ProofOnly<Bool> fails nothing {
  claim result

  other = renamed(db, user, renaming) else return proof_only(true)
  before = outcome(() => batches.list(user, db, now))
  after = outcome(() => batches.list(user, other, now))
  proof_only(identical(before, after))
}

pub fn reminders_name_nobody(db: State, user: User, renaming: Renaming, now: Now) -> ProofOnly<Bool>
    fails nothing {
  claim result

  other = renamed(db, user, renaming) else return proof_only(true)
  before = outcome(() => batches.to_do(user, db, now))
  after = outcome(() => batches.to_do(user, other, now))
  proof_only(identical(before, after))
}

pub fn own_requests_name_nobody(db: State, user: User, renaming: Renaming) -> ProofOnly<Bool>
    fails nothing {
  claim result

  other = renamed(db, user, renaming) else return proof_only(true)
  before = outcome(() => requests.mine(user, db))
  after = outcome(() => requests.mine(user, other))
  proof_only(identical(before, after))
}

pub fn a_request_names_nobody(
  db: State,
  user: User,
  renaming: Renaming,
  request_id: Text,
) -> ProofOnly<Bool> fails nothing {
  claim result

  other = renamed(db, user, renaming) else return proof_only(true)
  before = outcome(() => requests.one(user, db, request_id))
  after = outcome(() => requests.one(user, other, request_id))
  proof_only(identical(before, after))
}

pub fn the_shade_card_names_nobody(db: State, user: User, renaming: Renaming) -> ProofOnly<Bool>
    fails nothing {
  claim result

  other = renamed(db, user, renaming) else return proof_only(true)
  before = outcome(() => shades.list(user, db))
  after = outcome(() => shades.list(user, other))
  proof_only(identical(before, after))
}

pub fn an_account_names_nobody_else(db: State, user: User, renaming: Renaming) -> ProofOnly<Bool>
    fails nothing {
  claim result

  other = renamed(db, user, renaming) else return proof_only(true)
  before = outcome(() => account.my_profile(user, db))
  after = outcome(() => account.my_profile(user, other))
  proof_only(identical(before, after))
}

// ## Mutations
// These compare what's saved too, so a name can't be copied to where a query would show it.

pub fn committing_names_nobody(
  edit db: State,
  user: User,
  renaming: Renaming,
  edit tx: Tx,
  seen: Seen<Offer>,
) -> ProofOnly<Bool> fails nothing {
  claim result

  var other = renamed(db, user, renaming) else return proof_only(true)
  var other_tx = copy tx
  before = outcome(() => answers.commit(user, edit db, edit tx, seen))

  // allow(lost-edit): this is a dry run.
  after = outcome(() => answers.commit(user, edit other, edit other_tx, seen))
  proof_only(identical(before, after) and differ_only_in(db, other, renaming.label_id))
}

pub fn declining_names_nobody(
  edit db: State,
  user: User,
  renaming: Renaming,
  seen: Seen<Offer>,
) -> ProofOnly<Bool> fails nothing {
  claim result

  var other = renamed(db, user, renaming) else return proof_only(true)
  before = outcome(() => answers.decline(user, edit db, seen))

  // allow(lost-edit): this is a dry run.
  after = outcome(() => answers.decline(user, edit other, seen))
  proof_only(identical(before, after) and differ_only_in(db, other, renaming.label_id))
}

pub fn moving_names_nobody(
  edit db: State,
  user: User,
  renaming: Renaming,
  edit tx: Tx,
  seen: Seen<Move>,
) -> ProofOnly<Bool> fails nothing {
  claim result

  var other = renamed(db, user, renaming) else return proof_only(true)
  var other_tx = copy tx
  before = outcome(() => answers.move(user, edit db, edit tx, seen))

  // allow(lost-edit): this is a dry run.
  after = outcome(() => answers.move(user, edit other, edit other_tx, seen))
  proof_only(identical(before, after) and differ_only_in(db, other, renaming.label_id))
}

pub fn posting_names_nobody(
  edit db: State,
  user: User,
  renaming: Renaming,
  edit tx: Tx,
  details: Details,
) -> ProofOnly<Bool> fails nothing {
  claim result

  var other = renamed(db, user, renaming) else return proof_only(true)
  var other_tx = copy tx
  before = outcome(() => requests.post(user, edit db, edit tx, details))

  // allow(lost-edit): this is a dry run.
  after = outcome(() => requests.post(user, edit other, edit other_tx, details))
  proof_only(identical(before, after) and differ_only_in(db, other, renaming.label_id))
}

pub fn editing_names_nobody(
  edit db: State,
  user: User,
  renaming: Renaming,
  request_id: Text,
  change: Edit<Details>,
) -> ProofOnly<Bool> fails nothing {
  claim result

  var other = renamed(db, user, renaming) else return proof_only(true)
  before = outcome(() => requests.update(user, edit db, request_id, change))

  // allow(lost-edit): this is a dry run.
  after = outcome(() => requests.update(user, edit other, request_id, change))
  proof_only(identical(before, after) and differ_only_in(db, other, renaming.label_id))
}

pub fn removing_names_nobody(
  edit db: State,
  user: User,
  renaming: Renaming,
  seen: Seen<requests.Request>,
) -> ProofOnly<Bool> fails nothing {
  claim result

  var other = renamed(db, user, renaming) else return proof_only(true)
  before = outcome(() => requests.remove(user, edit db, seen))

  // allow(lost-edit): this is a dry run.
  after = outcome(() => requests.remove(user, edit other, seen))
  proof_only(identical(before, after) and differ_only_in(db, other, renaming.label_id))
}

pub fn renaming_names_nobody_else(
  edit db: State,
  user: User,
  renaming: Renaming,
  change: Edit<account.Profile>,
) -> ProofOnly<Bool> fails nothing {
  claim result

  var other = renamed(db, user, renaming) else return proof_only(true)
  before = outcome(() => account.update_profile(user, edit db, change))

  // allow(lost-edit): this is a dry run.
  after = outcome(() => account.update_profile(user, edit other, change))
  proof_only(identical(before, after) and differ_only_in(db, other, renaming.label_id))
}

spec fn differ_only_in(db: State, other: State, label_id: Str) -> Bool {
  State { profiles, shades: card, requests: posted, batches: lots, invitations, disabled } = db
  identical(card.contents(), other.shades.contents())
    and identical(posted.contents(), other.requests.contents())
    and identical(lots.contents(), other.batches.contents())
    and identical(invitations.contents(), other.invitations.contents())
    and identical(disabled.contents(), other.disabled.contents())
    and every id: Text {
      id == label_id or identical(profiles.row(id), other.profiles.row(id))
    }
}
