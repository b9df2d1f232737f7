// What a planner does with a batch.
import calls
import server/backend { Staff, Tx, User }
import ./access
import ./rows { Batch, Invitation, Terms }
import ./state { State }

pub type Group = List<Text> where 1 <= it.size <= 500, "Tick the requests to invite."
pub type ReplyDays = Int where it is 3 | 7 | 14, "Choose 3, 7 or 14 days."

// Starts a batch, and returns its id.
export mutation invite(
  _: Staff,
  edit db: State,
  edit tx: Tx,
  shade_id: Text,
  group: Group,
  days: ReplyDays,
  terms: Terms,
) -> Text {
  shade = access.offered_shade(db, shade_id)
  if db.gathering_batch(shade_id) is not none {
    fail calls.invalid("{shade.name} already has an open invitation.")
  }

  batch_id = tx.new_id()
  db.batches.insert(batch_id, Batch {
    lot: db.batches.size() + 1,
    shade_id,
    terms,
    reply_by: tx.now + 24h * days,
  })

  var kilos = 0
  for request_id in group {
    kilos += add_invitation(edit db, batch_id, shade_id, request_id)
  }

  if kilos < shade.minimum {
    fail calls.invalid("That group comes to {kilos} kg, and {shade.name} needs {shade.minimum} kg.")
  }

  batch_id
}

export mutation invite_more(
  staff: Staff,
  edit db: State,
  edit tx: Tx,
  batch_id: Text,
  group: Group,
) {
  batch = access.gathering_batch(db, User.of_staff(staff), batch_id)
  if tx.now >= batch.reply_by {
    fail calls.invalid("The time to answer has run out. Give this batch another week first.")
  }

  for request_id in group {
    _ = add_invitation(edit db, batch_id, batch.shade_id, request_id)
  }
}

// Returns the kilos that it adds, which are none for a request that was already invited.
fn add_invitation(edit db: State, batch_id: Str, shade_id: Str, request_id: Str) -> Int {
  if db.invitations.has((batch_id, request_id)) { return 0 }
  request =
    db.requests.get(request_id) else fail calls.invalid("One of those requests has been removed.")
  if request.batch_id is not none {
    fail calls.invalid("One of those requests has been committed to another batch.")
  }

  if not request.accepts(shade_id) {
    fail calls.invalid("One of those requests doesn't accept this shade.")
  }

  db.invitations.insert((batch_id, request_id), Invitation {})
  request.kilos
}
