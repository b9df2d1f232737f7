// What people are shown of a batch.
import fields
import server/backend { Now, User }
import ./access
import ./board { Who }
import ./rows
import ./shades { Shade }
import ./state { State }

pub type Stage = gathering | full | overdue | confirmed | called_off

// A batch lists its places in this order.
pub type Answer = committed | waiting | declined | committed_elsewhere | dropped_shade

// `kilos` have been committed so far, and `is_open` says whether more still can be.
pub data Summary {
  key id: Text,
  lot: Int,
  shade: Shade,
  stage: Stage,
  kilos: Int,
  minimum: Int,
  reply_by: Moment,
  is_open: Bool,
}

pub Summary is fields.Fields

// An invited request. `who` is none if it's another label's.
pub data Place { who: Who?, kilos: Int, prefers: Shade?, answer: Answer }

pub data Batch { summary: Summary, terms: Text, places: List<Place> }

// Gives the newest first.
export query list(user: User, db: State, now: Now) -> List<Summary> {
  access.batches(db, user).reversed().map(((id, saved)) => Summary(db, id, saved, now))
}

export query one(user: User, db: State, now: Now, batch_id: Text) -> Batch {
  saved = access.batch(db, user, batch_id)
  Batch {
    summary: Summary(db, batch_id, saved, now),
    terms: saved.terms,
    places: places(db, user, batch_id, saved),
  }
}

fn Summary.new(db: State, id: Str, saved: rows.Batch, now: Moment) -> Summary {
  rows.Batch { lot, kilos, reply_by, status, .. } = saved
  shade = Shade.with_id(db, saved.shade_id)
  minimum = if status is :confirmed(_, met) { met } else { shade.minimum }
  is_open = status is :gathering and now < reply_by
  Summary {
    id,
    lot,
    shade,
    stage: stage(status, kilos >= minimum, is_open),
    kilos,
    minimum,
    reply_by,
    is_open,
  }
}

table stage(status: rows.Status, is_full: Bool, is_open: Bool) -> Stage {
  :confirmed(_, _) | _     | _     => :confirmed
  :called_off      | _     | _     => :called_off
  :gathering       | true  | _     => :full
  :gathering       | false | true  => :gathering
  :gathering       | false | false => :overdue
}

// Once a batch has ended, it has only those who are in it, since the other requests have moved on.
fn places(db: State, user: User, batch_id: Str, saved: rows.Batch) -> List<Place> {
  var found = db.invited_to(batch_id).map(((id, request)) => Place {
    who: board.who(db, user, id, request),
    kilos: request.kilos,
    prefers: board.preference(db, request, saved.shade_id),
    answer: answer(db, batch_id, saved.shade_id, id, request),
  })

  found.retain(place => saved.status is :gathering or place.answer is :committed)
  found.sorted_by(place => (Int(place.answer), -place.kilos))
}

pub fn answer(
  db: State,
  batch_id: Str,
  shade_id: Str,
  request_id: Str,
  request: rows.Request,
) -> Answer {
  if request.batch_id == batch_id { return :committed }
  if request.batch_id is not none { return :committed_elsewhere }
  if not request.accepts(shade_id) { return :dropped_shade }
  if db.has_declined(batch_id, request_id) { :declined } else { :waiting }
}
