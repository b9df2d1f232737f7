// What a planner does with a batch.
import calls { Seen }
import server/backend { Staff, Tx, User }
import ./access
import ./committing
import ./notices
import ./rows { Batch, Invitation, Terms }
import ./state { State }

pub type ReplyDays = Int where it is 3 | 7 | 14, "Choose 3, 7 or 14 days."

// Who was in a batch when a planner chose to confirm it or call it off.
pub data Tally { batch_id: Text, kilos: Int, request_ids: List<Text> }

pub fn Tally.new(db: State, batch_id: Str, batch: Batch) -> Tally {
  Tally { batch_id, kilos: batch.kilos, request_ids: db.committed_to(batch_id) }
}

// Starts a batch with the requests whose ids are in `group`, and returns its id. `marked` has those
// that the planner was shown as having to compromise.
export mutation invite(
  _: Staff,
  edit db: State,
  edit tx: Tx,
  shade_id: Text,
  group: List<Text>,
  days: ReplyDays,
  terms: Terms,
  marked: List<Text>? = none,
) -> Text {
  start_batch(edit db, edit tx, shade_id, group, days, terms, marked: marked)
}

pub fn start_batch(
  edit db: State,
  edit tx: Tx,
  shade_id: Str,
  group: [Text],
  days: ReplyDays,
  terms: Terms,
  marked: List<Text>? = none,
) -> Text {
  claim if succeeds {
    (old db.batches).row(result) is none
      and db.batches.differs_only_at(old db.batches, result)
      and db.batches.row(result) is some(batch)
      and batch.shade_id == shade_id
      and batch.terms == terms
      and batch.status is :gathering
      and batch.kilos == 0
  }

  claim if succeeds {
    every ids: (Text, Text) {
      if ids.0 == result and group.has(ids.1) and (old db.invitations).row(ids) is none {
        db.invitations.row(ids) == Invitation {}
      } else {
        identical(db.invitations.row(ids), (old db.invitations).row(ids))
      }
    }
  }

  shade = access.offered_shade(db, shade_id)
  if db.gathering_batch(shade_id) is not none {
    fail calls.invalid("{shade.name} already has an open invitation.")
  }

  kilos = invitable_kilos(db, shade_id, group)
  if kilos < shade.minimum {
    fail calls.invalid("That group comes to {kilos} kg, and {shade.name} needs {shade.minimum} kg.")
  }

  check_marked(db, shade_id, group, marked)

  batch_id = tx.new_id()
  db.batches.insert(batch_id, Batch {
    lot: db.batches.size() + 1,
    shade_id,
    terms,
    reply_by: tx.now + 24h * days,
  })

  add_invitations(edit db, batch_id, group)
  notices.tell(db, edit tx, group, batch_id, :invited)
  batch_id
}

export mutation invite_more(
  staff: Staff,
  edit db: State,
  edit tx: Tx,
  batch_id: Text,
  group: List<Text>,
  marked: List<Text>? = none,
) {
  batch = access.gathering_batch(db, User.of_staff(staff), batch_id)
  if tx.now >= batch.reply_by {
    fail calls.invalid("The time to answer has run out. Give this batch another week first.")
  }

  newcomers = group.filter(request_id => not db.invitations.has((batch_id, request_id)))
  _ = invitable_kilos(db, batch.shade_id, newcomers)
  check_marked(db, batch.shade_id, newcomers, marked)
  add_invitations(edit db, batch_id, newcomers)
  notices.tell(db, edit tx, newcomers, batch_id, :invited)
}

// Refuses a group if one of its requests can't be invited. One that's named twice counts once.
fn invitable_kilos(db: State, shade_id: Str, group: [Text]) -> Int {
  var kilos = 0
  for request_id in Set.of(group) {
    request =
      db.requests.get(request_id) else fail calls.invalid("One of those requests has been removed.")
    if request.batch_id is not none {
      fail calls.invalid("One of those requests has been committed to another batch.")
    }

    if not request.accepts(shade_id) {
      fail calls.invalid("One of those requests doesn't accept this shade.")
    }

    if db.disabled.has(request.label_id) {
      fail calls.invalid("One of those labels has been disabled.")
    }

    kilos += request.kilos
  }

  kilos
}

// A label may have changed its favorite since the form was drawn. This is the last check, since it
// would also take a request that's gone, or has dropped the shade, for an unmarked compromise.
//
// `marked` is none for a plan, which has a check of its own, and from a tab that an earlier release
// opened, which doesn't say what it showed.
fn check_marked(db: State, shade_id: Str, group: [Text], marked: List<Text>?) {
  shown = Set.of(marked else return)
  if group.any(id => db.requests.get(id)?.favorite != shade_id and not shown.has(id)) {
    fail calls.invalid("One of those requests now prefers another shade, so nothing was sent.")
  }
}

fn add_invitations(edit db: State, batch_id: Str, group: [Text]) {
  for done, request_id in group {
    invariant every ids: (Text, Text) {
      if ids.0 == batch_id and group[..done].has(ids.1) and (old db.invitations).row(ids) is none {
        db.invitations.row(ids) == Invitation {}
      } else {
        identical(db.invitations.row(ids), (old db.invitations).row(ids))
      }
    }

    if db.invitations.has((batch_id, request_id)) { continue }
    db.invitations.insert((batch_id, request_id), Invitation {})
  }
}

export mutation give_another_week(staff: Staff, edit db: State, edit tx: Tx, batch_id: Text) {
  batch = access.gathering_batch(db, User.of_staff(staff), batch_id)
  if tx.now < batch.reply_by { fail calls.invalid("This invitation is still open.") }
  db.batches.put(batch_id, Batch { ..batch, reply_by: tx.now + 24h * 7 })
}

export mutation confirm(staff: Staff, edit db: State, edit tx: Tx, seen: Seen<Tally>) {
  batch_id = seen.value.batch_id
  batch = access.gathering_batch(db, User.of_staff(staff), batch_id)
  shade = access.shade(db, batch.shade_id)
  if batch.kilos < shade.minimum {
    fail calls.invalid(
      "Only {batch.kilos} kg is committed, and {shade.name} needs {shade.minimum} kg."
    )
  }

  seen.check_unchanged(Tally(db, batch_id, batch))
  db.batches.put(batch_id, Batch { ..batch, status: :confirmed(tx.now, shade.minimum) })
  notices.tell(db, edit tx, db.committed_to(batch_id), batch_id, :confirmed)
}

export mutation call_off(staff: Staff, edit db: State, edit tx: Tx, seen: Seen<Tally>) {
  batch_id = seen.value.batch_id
  batch = access.gathering_batch(db, User.of_staff(staff), batch_id)
  seen.check_unchanged(Tally(db, batch_id, batch))
  notices.tell(db, edit tx, db.committed_to(batch_id), batch_id, :called_off)
  committing.empty(edit db, batch_id)
  db.batches.put(batch_id, Batch { ..db.saved_batch(batch_id), status: :called_off })
}
