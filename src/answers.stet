// A label's answers to its invitations.
import calls { Seen }
import server/backend { Tx, User }
import ./access
import ./committing
import ./rows { Batch, Request }
import ./state { State }

// A batch lists its places in this order. `disabled` takes the place of `waiting` while a label
// can't answer.
pub type Answer = committed | waiting | declined | disabled | committed_elsewhere | dropped_shade

// An invitation as a label saw it. The batch's shade and terms aren't here, since they can't
// change.
pub data Offer { batch_id: Text, request_id: Text, kilos: Int, answer: Answer }

pub fn Offer.new(
  db: State,
  batch_id: Str,
  shade_id: Str,
  request_id: Str,
  request: Request,
) -> Offer {
  answer: Answer = match request.batch_id {
    some(id) => if id == batch_id { :committed } else { :committed_elsewhere }
    none if not request.accepts(shade_id) => :dropped_shade
    none if db.has_declined(batch_id, request_id) => :declined
    none => if db.disabled.has(request.label_id) { :disabled } else { :waiting }
  }

  Offer { batch_id, request_id, kilos: request.kilos, answer }
}

// A move as a label was asked about it. Neither batch's weight is here, so other labels' answers
// don't stop it.
pub data Move { batch_id: Text, request_id: Text, kilos: Int, leaving: Lot }

pub data Lot { batch_id: Text, number: Int, shade_name: Text }

// Returns the move that would bring a request's kilos to this batch while it's open, if one could.
pub fn possible_move(
  db: State,
  batch_id: Str,
  shade_id: Str,
  request_id: Str,
  request: Request,
) -> Move? {
  left_id = try request.batch_id
  if left_id == batch_id or not request.accepts(shade_id) { return none }
  left = db.saved_batch(left_id)
  if left.status is not :gathering { return none }
  shade = db.saved_shade(left.shade_id)
  leaving = Lot { batch_id: left_id, number: left.lot, shade_name: shade.name }
  Move { batch_id, request_id, kilos: request.kilos, leaving }
}

export mutation commit(user: User, edit db: State, edit tx: Tx, seen: Seen<Offer>) {
  Offer { batch_id, request_id, .. } = seen.value
  request = access.invited_request(db, user, batch_id, request_id)
  batch = access.gathering_batch(db, user, batch_id)
  offer = Offer(db, batch_id, batch.shade_id, request_id, request)
  check_can_answer(offer.answer)
  if offer.answer is :committed { fail calls.invalid(already_committed) }
  check_in_time(batch, tx.now)
  seen.check_unchanged(offer)
  committing.accept(edit db, batch_id, request_id)
}

// This also takes back a commitment.
export mutation decline(user: User, edit db: State, seen: Seen<Offer>) {
  Offer { batch_id, request_id, .. } = seen.value
  request = access.invited_request(db, user, batch_id, request_id)
  batch = access.gathering_batch(db, user, batch_id)
  offer = Offer(db, batch_id, batch.shade_id, request_id, request)
  check_can_answer(offer.answer)
  seen.check_unchanged(offer)
  committing.decline(edit db, batch_id, request_id)
}

// A withdrawal from one batch and a commitment to another, in one change.
export mutation move(user: User, edit db: State, edit tx: Tx, seen: Seen<Move>) {
  claim succeeds == may_move(old db, user.id, tx.now, seen.value)
  claim if succeeds { has_moved(old db, db, seen.value) } else { identical(db, old db) }

  Move { batch_id, request_id, kilos, leaving } = seen.value
  request = access.invited_request(db, user, batch_id, request_id)
  batch = access.gathering_batch(db, user, batch_id)
  check_in_time(batch, tx.now)
  if request.batch_id == batch_id { fail calls.invalid(already_committed) }
  if request.batch_id != leaving.batch_id {
    fail calls.invalid("Those kilos are no longer in lot {leaving.number}.")
  }

  if request.kilos != kilos {
    fail calls.invalid("Your request has changed from {kilos} kg to {request.kilos} kg.")
  }

  if not request.accepts(batch.shade_id) { fail calls.invalid(dropped_shade) }
  left = db.saved_batch(leaving.batch_id)
  if left.status is not :gathering {
    fail calls.invalid("Lot {left.lot} has been confirmed, so those kilos can't leave it.")
  }

  committing.decline(edit db, leaving.batch_id, request_id)
  committing.accept(edit db, batch_id, request_id)
}

// No batch's weight or minimum is here, and nor is the time to answer in the one that's left.
spec fn may_move(db: State, label_id: Str, now: Moment, asked: Move) -> Bool {
  db.requests.row(asked.request_id) is some(request)
    and request.label_id == label_id
    and db.disabled.row(label_id) is none
    and request.kilos == asked.kilos
    and request.batch_id == asked.leaving.batch_id
    and db.batches.row(asked.leaving.batch_id)?.status == :gathering
    and asked.batch_id != asked.leaving.batch_id
    and db.invitations.row((asked.batch_id, asked.request_id)) is not none
    and db.batches.row(asked.batch_id) is some(batch)
    and batch.status is :gathering
    and now < batch.reply_by
    and request.accepts(batch.shade_id)
}

// The kilos are in the new batch and out of the old, and no other request or batch has changed.
spec fn has_moved(before: State, after: State, asked: Move) -> Bool {
  before.requests.row(asked.request_id) is some(was)
    and after.requests.row(asked.request_id) == Request { ..was, batch_id: asked.batch_id }
    and after.requests.differs_only_at(before.requests, asked.request_id)
    and every id: Text {
      gained = if id == asked.batch_id { was.kilos } else { 0 }
      lost = if was.batch_id == id { was.kilos } else { 0 }
      match (before.batches.row(id), after.batches.row(id)) {
        (some(batch), some(now)) => now.kilos == batch.kilos + gained - lost
          and now == Batch { ..batch, kilos: now.kilos }
        (none, none) => gained == 0 and lost == 0
        else => false
      }
    }
}

const already_committed = "You've already committed to this batch."
const dropped_shade = "Your request no longer accepts this shade."

fn check_in_time(batch: Batch, now: Moment) {
  if now >= batch.reply_by {
    fail calls.invalid("The time to answer has run out. Ask the mill for longer.")
  }
}

fn check_can_answer(answer: Answer) {
  match answer {
    :committed_elsewhere =>
      fail calls.invalid("Those kilos are already committed to another batch.")
    :dropped_shade => fail calls.invalid(dropped_shade)
    :disabled => panic("access gave out a disabled label's invitation")
    :committed | :waiting | :declined => {}
  }
}
