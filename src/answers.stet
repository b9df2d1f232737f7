// A label's answers to its invitations.
import calls { Seen }
import server/backend { Tx, User }
import ./access
import ./rows { Invitation, Request }
import ./state { State }

// A batch lists its places in this order. `disabled` takes the place of `waiting` while a label
// can't answer.
pub type Answer = committed | waiting | declined | disabled | committed_elsewhere | dropped_shade

// An invitation as a label saw it. The batch's shade and terms aren't here, since they can't
// change.
pub data Offer { batch_id: Text, request_id: Text, kilos: Int, answer: Answer }

pub fn Offer.new(
  db: State,
  batch_id: Str,
  shade_id: Str,
  request_id: Str,
  request: Request,
) -> Offer {
  answer: Answer = match request.batch_id {
    some(id) => if id == batch_id { :committed } else { :committed_elsewhere }
    none if not request.accepts(shade_id) => :dropped_shade
    none if db.has_declined(batch_id, request_id) => :declined
    none => if db.disabled.has(request.label_id) { :disabled } else { :waiting }
  }

  Offer { batch_id, request_id, kilos: request.kilos, answer }
}

export mutation commit(user: User, edit db: State, edit tx: Tx, seen: Seen<Offer>) {
  Offer { batch_id, request_id, .. } = seen.value
  request = access.invited_request(db, user, batch_id, request_id)
  var batch = access.gathering_batch(db, user, batch_id)
  offer = Offer(db, batch_id, batch.shade_id, request_id, request)
  check_can_answer(offer.answer)
  if offer.answer is :committed {
    fail calls.invalid("You've already committed to this batch.")
  }

  if tx.now >= batch.reply_by {
    fail calls.invalid("The time to answer has run out. Ask the mill for longer.")
  }

  seen.check_unchanged(offer)
  batch.kilos += request.kilos
  db.batches.put(batch_id, batch)
  db.requests.put(request_id, Request { ..request, batch_id })
  db.invitations.put((batch_id, request_id), Invitation { is_declined: false })
}

// This also takes back a commitment.
export mutation decline(user: User, edit db: State, seen: Seen<Offer>) {
  Offer { batch_id, request_id, .. } = seen.value
  request = access.invited_request(db, user, batch_id, request_id)
  var batch = access.gathering_batch(db, user, batch_id)
  offer = Offer(db, batch_id, batch.shade_id, request_id, request)
  check_can_answer(offer.answer)
  seen.check_unchanged(offer)
  if offer.answer is :committed {
    batch.kilos -= request.kilos
    db.batches.put(batch_id, batch)
    db.requests.put(request_id, Request { ..request, batch_id: none })
  }

  db.invitations.put((batch_id, request_id), Invitation { is_declined: true })
}

fn check_can_answer(answer: Answer) {
  match answer {
    :committed_elsewhere =>
      fail calls.invalid("Those kilos are already committed to another batch.")
    :dropped_shade => fail calls.invalid("Your request no longer accepts this shade.")
    :disabled => panic("access gave out a disabled label's invitation")
    :committed | :waiting | :declined => {}
  }
}
