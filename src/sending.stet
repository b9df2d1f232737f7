// Turns a plan's vats into batches.
import calls { Seen }
import server/backend { Tx }
import ./planning { ReplyDays }
import ./proposals { Proposal }
import ./rows { Invitation, Terms }
import ./state { State }

pub data VatTerms { shade_id: Text, terms: Terms }

// Refuses a plan that's out of date, or that no screen could have shown.
pub fn check_can_send(db: State, seen: Seen<List<Proposal>>) {
  if seen.value.is_empty() { fail calls.invalid("There's no vat to send.") }
  request_ids = seen.value.flat_map(proposal => copy proposal.request_ids)
  if Set.of(request_ids).size < request_ids.size {
    fail calls.invalid("That plan has a request twice.")
  }

  seen.check_unchanged(
    seen.value.filter_map(proposal => proposal.as_it_is_now(db)),
    message: "Nothing was sent, since a request or a shade in that plan has changed.",
  )
}

// Returns the new batches' ids, in the proposals' order.
pub fn start_batches(
  edit db: State,
  edit tx: Tx,
  proposals: [Proposal],
  terms: [VatTerms],
  days: ReplyDays,
) -> List<Text> {
  var batch_ids = List<Text>()
  for done, proposal in proposals {
    invariant batch_ids.size == done and were_started(old db, db, proposals, batch_ids, terms)
    invariant every ids: (Text, Text) {
      identical(db.invitations.row(ids), (old db.invitations).row(ids))
        or ((old db.invitations).row(ids) is none and db.invitations.row(ids) == Invitation {})
    }

    invariant every id: Text {
      identical(db.batches.row(id), (old db.batches).row(id))
        or ((old db.batches).row(id) is none
          and db.batches.row(id) is some(batch)
          and batch.status is :gathering
          and batch.kilos == 0)
    }

    written = terms.first_where(it => it.shade_id == proposal.shade_id)
      else fail calls.invalid("One of those vats has no terms.")
    batch_id = planning.start_batch(
      edit db,
      edit tx,
      proposal.shade_id,
      proposal.request_ids,
      days,
      written.terms,
    )
    batch_ids.push(batch_id)
  }

  batch_ids
}

// Each of `batch_ids` is a new batch for the proposal at its position, and the invitations that
// were added are exactly those proposals'.
pub spec fn were_started(
  before: State,
  after: State,
  proposals: [Proposal],
  batch_ids: [Text],
  terms: [VatTerms],
) -> Bool {
  batch_ids.size <= proposals.size
    and (every at in 0..batch_ids.size {
      before.batches.row(batch_ids[at]) is none
        and after.batches.row(batch_ids[at]) is some(batch)
        and batch.shade_id == proposals[at].shade_id
        and terms.has(VatTerms { shade_id: batch.shade_id, terms: batch.terms })
        and every earlier in 0..at { batch_ids[earlier] != batch_ids[at] }
    })
    and every ids: (Text, Text) {
      (after.invitations.row(ids) is not none)
        == (before.invitations.row(ids) is not none or any at in 0..batch_ids.size {
          batch_ids[at] == ids.0 and proposals[at].request_ids.has(ids.1)
        })
    }
}
