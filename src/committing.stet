// Kilos join and leave a batch only here, so that its weight and its requests change together.
// It's for the caller to check that they may.
import ./rows { Batch, Invitation, Request }
import ./rules
import ./state { State }

// Takes an invited request that's in no batch.
pub fn accept(edit db: State, batch_id: Str, request_id: Str) {
  kilos = set_batch(edit db, request_id, batch_id)
  add_kilos(edit db, batch_id, kilos)
  set_answer(edit db, batch_id, request_id, is_declined: false)
}

// This is a withdrawal if the request was committed there.
pub fn decline(edit db: State, batch_id: Str, request_id: Str) {
  if db.saved_request(request_id).batch_id == batch_id { free(edit db, request_id) }
  set_answer(edit db, batch_id, request_id, is_declined: true)
}

// Takes requests out of their batches without answering for them, so they stay invited.
pub fn free_all(edit db: State, request_ids: [Text]) {
  claim are_freed(old db, db, request_ids)
  claim rules.kilos_move_together(old db, db)

  for done, request_id in request_ids {
    invariant are_freed(old db, db, request_ids[..done])
    invariant rules.kilos_move_together(old db, db)

    free(edit db, request_id)
  }
}

// Frees all of a batch's requests. There may be thousands, so the batch is written only once.
pub fn empty(edit db: State, batch_id: Str) {
  claim every id: Text { db.requests.row(id)?.batch_id != batch_id }
  claim db.requests.count_by(it => it.batch, batch_id) == 0

  var freed = 0
  members = db.committed_to(batch_id)
  for done, request_id in members {
    invariant are_freed(old db, db, members[..done])
    invariant every id: Text {
      db.requests.sum_change(old db.requests, it => rules.kilos_in(it, id))
        == if id == batch_id { -freed } else { 0 }
    }

    freed += set_batch(edit db, request_id, none)
  }

  add_kilos(edit db, batch_id, -freed)
}

fn free(edit db: State, request_id: Str) {
  batch_id = db.saved_request(request_id).batch_id else return
  kilos = set_batch(edit db, request_id, none)
  add_kilos(edit db, batch_id, -kilos)
}

// Returns the request's kilos, for the caller to add to a batch or take from one.
fn set_batch(edit db: State, request_id: Str, batch_id: Text?) -> Int {
  request = db.saved_request(request_id)
  db.requests.put(request_id, Request { ..request, batch_id })
  request.kilos
}

fn add_kilos(edit db: State, batch_id: Str, kilos: Int) {
  batch = db.saved_batch(batch_id)
  db.batches.put(batch_id, Batch { ..batch, kilos: batch.kilos + kilos })
}

fn set_answer(edit db: State, batch_id: Str, request_id: Str, is_declined: Bool) {
  if not db.invitations.has((batch_id, request_id)) { panic("only an invited request answers") }
  db.invitations.put((batch_id, request_id), Invitation { is_declined })
}

// Just these requests are out of their batches, and only those batches' weights have changed.
spec fn are_freed(before: State, after: State, request_ids: [Text]) -> Bool {
  (every id: Text {
    if request_ids.has(id) and before.requests.row(id) is some(was) {
      identical(after.requests.row(id), some(Request { ..was, batch_id: none }))
    } else {
      identical(after.requests.row(id), before.requests.row(id))
    }
  })
    and every id: Text {
      identical(after.batches.row(id), before.batches.row(id))
        or (before.batches.row(id) is some(was)
          and after.batches.row(id) is some(now)
          and identical(now, Batch { ..was, kilos: now.kilos })
          and request_ids.any(it => before.requests.row(it)?.batch_id == id))
    }
}
