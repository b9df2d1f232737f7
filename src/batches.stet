// What people are shown of a batch.
import fields
import server/backend { Now, User }
import ./access
import ./account { Profile }
import ./answers { Answer, Move, Offer }
import ./board { Who }
import ./planning { Tally }
import ./roles { Role }
import ./rows
import ./shades { Shade }
import ./state { State }

pub type Stage = gathering | full | overdue | confirmed | called_off

// `kilos` have been committed so far, and `is_open` says whether more still can be.
pub data Summary {
  key id: Text,
  lot: Int,
  shade: Shade,
  stage: Stage,
  kilos: Int,
  own_kilos: Int,
  minimum: Int,
  reply_by: Moment,
  is_open: Bool,
  confirmed_at: Moment?,
}

pub Summary is fields.Fields

// An invited request. `who` is none if it's another label's, and `offer` is there if it's the
// user's to answer. `move` is there too if its kilos could come here from another batch.
pub data Place {
  who: Who?,
  partner: Profile?,
  kilos: Int,
  prefers: Shade?,
  answer: Answer,
  offer: Offer?,
  move: Move?,
}

// `tally` is there if the user can confirm the batch or call it off.
pub data Batch { summary: Summary, terms: Text, places: List<Place>, tally: Tally? }

// Gives the newest first.
export query list(user: User, db: State, now: Now) -> List<Summary> {
  access.batches(db, user).reversed().map(((id, saved)) => Summary(db, user, id, saved, now))
}

// Gives the batches that are waiting for the user: a planner to decide, or a label to answer.
export query to_do(user: User, db: State, now: Now) -> List<Summary> {
  summaries = list(user, db, now)
  if access.is_planner(user) {
    return summaries.filter(batch => batch.stage is :full | :overdue)
  }

  own = access.own_requests(db, user)
  summaries.filter(
    batch => batch.is_open and own.any(((id, request)) => {
      db.invitations.has((batch.id, id))
        and Offer(db, batch.id, batch.shade.id, id, request).answer is :waiting
    })
  )
}

export query one(user: User, db: State, now: Now, batch_id: Text) -> Batch {
  saved = access.batch(db, user, batch_id)
  may_decide = access.is_planner(user) and saved.status is :gathering
  Batch {
    summary: Summary(db, user, batch_id, saved, now),
    terms: saved.terms,
    places: places(db, user, batch_id, saved),
    tally: if may_decide { Tally(db, batch_id, saved) } else { none },
  }
}

fn Summary.new(db: State, user: User, id: Str, saved: rows.Batch, now: Moment) -> Summary {
  rows.Batch { lot, kilos, reply_by, status, .. } = saved
  shade = Shade.with_id(db, saved.shade_id)
  minimum = if status is :confirmed(_, met) { met } else { shade.minimum }
  members = db.requests.get_all(db.committed_to(id))
  is_open = status is :gathering and now < reply_by
  Summary {
    id,
    lot,
    shade,
    stage: stage(status, kilos >= minimum, is_open),
    kilos,
    own_kilos: members.sum(((_, request)) => if access.is_own(user, request) {
      request.kilos
    } else {
      0
    }),
    minimum,
    reply_by,
    is_open,
    confirmed_at: if status is :confirmed(at, _) { at } else { none },
  }
}

table stage(status: rows.Status, is_full: Bool, is_open: Bool) -> Stage {
  :confirmed(_, _) | _     | _     => :confirmed
  :called_off      | _     | _     => :called_off
  :gathering       | true  | _     => :full
  :gathering       | false | true  => :gathering
  :gathering       | false | false => :overdue
}

// Once a batch has ended, it has only those who are in it, since the other requests have moved on.
fn places(db: State, user: User, batch_id: Str, saved: rows.Batch) -> List<Place> {
  db.invited_to(batch_id)
    .map(((request_id, request)) => Place(db, user, batch_id, saved, request_id, request))
    .filter(place => saved.status is :gathering or place.answer is :committed)
    .sorted_by(place => (Int(place.answer), -place.kilos))
}

pub fn Place.new(
  db: State,
  user: User,
  batch_id: Str,
  saved: rows.Batch,
  request_id: Str,
  request: rows.Request,
) -> Place {
  claim if db.disabled.row(request.label_id) is not none { result.answer is not :waiting }
  claim if result.answer is :disabled { user.role > Role.designer.rank() }

  offer = Offer(db, batch_id, saved.shade_id, request_id, request)
  may_answer = access.is_own(user, request) and saved.status is :gathering
  Place {
    who: board.who(db, user, request_id, request),
    partner: access.partner(db, user, batch_id, request).map(profile => Profile(profile)),
    kilos: request.kilos,
    prefers: board.preference(db, request, saved.shade_id),
    answer: access.shown_answer(user, offer.answer),
    offer: if may_answer { offer } else { none },
    move: if may_answer {
      answers.possible_move(db, batch_id, saved.shade_id, request_id, request)
    } else {
      none
    },
  }
}
