// Disabling a label also takes its kilos out of the batches that are gathering. package.stet lets
// only this file disable or enable an account, so that the two can't come apart.
import calls { Seen }
import server/backend { Staff, Tx }
import server/members
import server/rules as callers
import ./account_facts
import ./committing
import ./rows { Request }
import ./rules
import ./state { database, State }

// What the mill was told that disabling someone would free.
pub data Departure { account_id: Text, commitments: List<Commitment> }

// The kilos that a label has in one batch.
pub data Commitment { lot: Int, kilos: Int }

pub fn disable(staff: Staff, edit db: State, edit tx: Tx, seen: Seen<Departure>) {
  id = seen.value.account_id
  members.disable(edit tx, id, members.as_staff(staff), database)
  seen.check_unchanged(Departure { account_id: id, commitments: kilos_to_free(db, id) })
  list_and_free(edit db, id)
}

// The kilos that were freed stay free.
pub fn enable(staff: Staff, edit db: State, edit tx: Tx, id: Str) {
  members.enable(edit tx, id, members.as_staff(staff), database)
  db.disabled.remove(id)
}

// An earlier release may not have listed the accounts that it disabled, or freed their kilos, so a
// start does both. It also takes any that has been enabled off the list.
pub fn list_and_free_at_start() {
  for id in account_facts.all_ids(database.members()) {
    is_listed = database.state().disabled.has(id)
    if account_facts.is_disabled(database.members(), id) {
      if is_listed and requests_to_free(database.state(), id).is_empty() { continue }
      database.change(callers.no_caller(), (db, _) => list_and_free(edit db, id))
    } else if is_listed {
      database.change(callers.no_caller(), (db, _) => db.disabled.remove(id))
    }
  }
}

fn list_and_free(edit db: State, label_id: Str) {
  db.disabled.put(label_id, ())
  free_label(edit db, label_id)
}

// ## What it frees

// Gives what disabling a label would free, by lot.
pub fn kilos_to_free(db: State, label_id: Str) -> List<Commitment> {
  var kilos_by_lot = Map<Int, Int>()
  for (_, held) in requests_to_free(db, label_id) {
    kilos_by_lot.get_or_insert(held.lot, 0) += held.kilos
  }

  kilos_by_lot.map((lot, kilos) => Commitment { lot, kilos }).sorted_by(it => it.lot)
}

fn free_label(edit db: State, label_id: Str) {
  claim every id: Text { not has_to_leave(old db, db.requests.row(id), label_id) }
  claim rules.kilos_move_together(old db, db)

  committing.free_all(edit db, requests_to_free(db, label_id).map(((id, _)) => copy id))
}

// Gives the id of each of the label's requests that's in a gathering batch, and its kilos there.
fn requests_to_free(db: State, label_id: Str) -> List<(Text, Commitment)> {
  claim every (id, _) in result { may_be_freed(db, id, label_id) }
  claim every id: Text {
    if has_to_leave(db, db.requests.row(id), label_id) { result.any(it => it.0 == id) }
  }

  var found = List<(Text, Commitment)>()
  own = db.requests.all_with_key(it => it.label, label_id).to_list()
  for done, (id, request) in own {
    invariant every (found_id, _) in found { may_be_freed(db, found_id, label_id) }
    invariant every i in 0..done {
      if has_to_leave(db, db.requests.row(own[i].0), label_id) { found.any(it => it.0 == own[i].0) }
    }

    batch = db.saved_batch(request.batch_id else continue)
    if batch.status is not :gathering { continue }
    found.push((id, Commitment { lot: batch.lot, kilos: request.kilos }))
  }

  found
}

spec fn may_be_freed(db: State, request_id: Str, label_id: Str) -> Bool {
  db.requests.row(request_id) is some(request)
    and request.label_id == label_id
    and request.batch_id is some(batch_id)
    and db.batches.row(batch_id)?.status == :gathering
}

spec fn has_to_leave(db: State, request: Request?, label_id: Str) -> Bool {
  request is some(it)
    and it.label_id == label_id
    and it.batch_id is some(batch_id)
    and not rules.has_ended(db, batch_id)
}
