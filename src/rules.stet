// The rules about saved data. Each function is given the State before and after a change, and says
// whether that change kept its rule. state.stet runs them all.
import server/members { Members }
import ./account_facts
import ./rows { Batch, Request }
import ./state { State }

// ## What a designer can't do

pub fn changes_only_own_profile(before: State, after: State, user_id: Str) -> Bool {
  after.profiles.all_changes(before.profiles, (account_id, _, _) => account_id == user_id)
}

// An answer to an invitation moves a batch's kilos, but nothing else about it.
pub fn leaves_planning_alone(before: State, after: State) -> Bool {
  after.shades.all_changes(before.shades, (_, _, _) => false)
    and after.invitations.all_changes(
      before.invitations,
      (_, old_invitation, _) => old_invitation is not none,
    )
    and after.batches.all_changes(before.batches, (_, old_batch, new_batch) => {
      (some(was), some(now)) = (old_batch, new_batch) else return false
      now == Batch { ..was, kilos: now.kilos }
    })
}

// ## Private rows
// access.stet opens a private row for its owner, so that has to be whoever the row is about.

pub fn private_rows_have_their_owners(before: State, after: State) -> Bool {
  after.profiles.all_changes(
    before.profiles,
    (account_id, _, profile) => profile is none or profile?.owner == account_id,
  )
    and after.requests.all_new_values(
      before.requests,
      request => request.purpose.owner == request.label_id,
      is_its_labels => is_its_labels,
    )
}

// This says the same of all the rows, for other proofs to rest on.
pub spec fn owners_are_right(db: State) -> Bool {
  (every id: Text {
    if db.profiles.row(id) is some(profile) { profile.owner == id }
  })
    and every id: Text {
      if db.requests.row(id) is some(request) { request.purpose.owner == request.label_id }
    }
}

pub proof fn a_new_mill_is_valid() {
  claim owners_are_right(State {})
  claim disabled_labels_are_out(State {})
}

// ## Accounts

// `accounts` are as the change leaves them, so package.stet keeps it from removing one that joined.
pub fn joined_profiles_are_left_alone(
  before: State,
  after: State,
  user_id: Str,
  accounts: Members,
) -> Bool {
  after.profiles.all_changes(
    before.profiles,
    (id, _, _) => id == user_id or not account_facts.has_joined(accounts, id),
  )
}

pub fn disabled_ids_follow_accounts(before: State, after: State, accounts: Members) -> Bool {
  after.disabled.all_changes(
    before.disabled,
    (id, _, row) => (row is not none) == account_facts.is_disabled(accounts, id),
  )
}

// It can't withdraw, so it would be in the batch whether it wanted to be or not.
pub fn disabled_labels_leave_batches(before: State, after: State) -> Bool {
  after.disabled.all_changes(before.disabled, (label_id, _, row) => {
    row is none
      or after.requests
        .all_with_key(it => it.label, label_id)
        .values()
        .all(request => not is_in_gathering(after, request))
  })
    and after.requests.all_changes(before.requests, (_, _, new_request) => {
      request = new_request else return true
      request.batch_id is none or not after.disabled.has(request.label_id)
    })
}

fn is_in_gathering(db: State, request: Request) -> Bool {
  request.batch_id is some(batch_id) and db.batches.get(batch_id)?.status == :gathering
}

// This says the same of all the rows. It's true once `main` has freed an earlier release's kilos.
pub spec fn disabled_labels_are_out(db: State) -> Bool {
  every id: Text {
    if disabled_labels_batch(db, id) is some(batch_id) { has_ended(db, batch_id) }
  }
}

// So a batch that ends in this change has no kilos of a label that's listed as disabled.
pub spec fn batches_end_without_disabled_labels(before: State, after: State) -> Bool {
  every id: Text {
    if disabled_labels_batch(after, id) is some(batch_id) and has_ended(after, batch_id) {
      has_ended(before, batch_id)
    }
  }
}

// Returns the batch that a request is in, if its label is disabled.
spec fn disabled_labels_batch(db: State, request_id: Str) -> Text? {
  request = try db.requests.row(request_id)
  if db.disabled.row(request.label_id) is none { none } else { request.batch_id }
}

pub spec fn has_ended(db: State, batch_id: Str) -> Bool {
  db.batches.row(batch_id) is some(batch) and batch.status is not :gathering
}

// This asks the accounts themselves, so it holds even if one is missing from `disabled`.
pub fn no_yarn_for_disabled_labels(before: State, after: State, accounts: Members) -> Bool {
  after.batches.all_changes(before.batches, (id, _, batch) => {
    batch?.status is not some(:confirmed(_, _))
      or after.requests
        .all_with_key(it => it.batch, id)
        .values()
        .all(request => not account_facts.is_disabled(accounts, request.label_id))
  })
}

// ## Shades

pub fn shades_keep_their_looks(before: State, after: State) -> Bool {
  after.shades.all_changes(before.shades, (_, old_shade, new_shade) => {
    (some(was), some(now)) = (old_shade, new_shade) else return true
    now.name == was.name and now.color == was.color
  })
}

// Otherwise its id could come back as another color, and any screen that showed the row would fail.
pub fn named_shades_are_listed(before: State, after: State) -> Bool {
  after.shades.all_changes(before.shades, (id, _, shade) => {
    shade is not none
      or not (after.requests.all().values().any(request => request.accepts(id))
        or after.batches.all().values().any(batch => batch.shade_id == id))
  })
    and after.requests.all_new_values(
      before.requests,
      request => (request.favorite, request.alternatives),
      ((favorite, others)) => after.shades.has(favorite) and others.all(id => after.shades.has(id)),
    )
    and after.batches.all_new_values(
      before.batches,
      batch => batch.shade_id,
      id => after.shades.has(id),
    )
}

// ## Requests

// The mill can take a request down or free it from a batch, but can't write one. A disabled label's
// is also freed at a start, which has no user.
pub fn labels_write_their_requests(
  before: State,
  after: State,
  user_id: Str,
  is_planner: Bool,
) -> Bool {
  after.requests.all_changes(
    before.requests,
    (_, old_request, new_request) => match (old_request, new_request) {
      (none, some(now)) => now.label_id == user_id
      (some(was), some(now)) => (was.label_id == user_id and now.label_id == user_id)
        or ((is_planner or after.disabled.has(was.label_id))
          and now == Request { ..was, batch_id: none })
      (some(was), none) => was.label_id == user_id or is_planner
      (none, none) => true
    },
  )
}

// ## Commitments

// The mill can invite a request or take it down, but can't answer for it.
pub fn labels_answer_their_invitations(
  before: State,
  after: State,
  user_id: Str,
  is_planner: Bool,
) -> Bool {
  after.invitations.all_changes(before.invitations, (ids, old_invitation, new_invitation) => {
    if old_invitation is none { return new_invitation?.is_declined != true }
    before.requests.get(ids.1)?.label_id == user_id or (is_planner and new_invitation is none)
  })
}

pub fn commitments_were_invited(before: State, after: State, now: Moment) -> Bool {
  after.requests.all_changes(before.requests, (id, _, request) => {
    batch_id = request?.batch_id else return true
    batch = before.batches.get(batch_id) else return false
    batch.status is :gathering and now < batch.reply_by and before.invitations.has((batch_id, id))
  })
}

// Otherwise a label could be held to other kilos or shades than the ones that it had asked for.
pub fn commitments_are_as_asked(before: State, after: State) -> Bool {
  after.requests.all_changes(before.requests, (_, old_request, new_request) => {
    now = new_request else return true
    now.batch_id is none or old_request == Request { ..now, batch_id: old_request?.batch_id }
  })
}

// Otherwise a label that has withdrawn could be left in a batch, or one that's in it could drop off
// its screen.
pub fn commitments_have_their_invitations(before: State, after: State) -> Bool {
  after.requests.all_changes(before.requests, (id, _, request) => {
    batch_id = request?.batch_id else return true
    after.invitations.get((batch_id, id))?.is_declined == false
  })
    and after.invitations.all_changes(before.invitations, (ids, _, invitation) => {
      invitation?.is_declined == false or after.requests.get(ids.1)?.batch_id != ids.0
    })
}

// So a batch can't go ahead without a label that committed to it, and is still willing and able.
pub fn kilos_leave_for_a_reason(before: State, after: State, user_id: Str) -> Bool {
  after.requests.all_old_rows(before.requests, was => {
    batch_id = was.batch_id else return true
    was.label_id == user_id
      or after.disabled.has(was.label_id)
      or after.batches.get(batch_id)?.status == :called_off
  })
}

// All that can happen to a committed request is to be freed or moved from a batch that's still
// gathering. So it can't be edited or removed.
pub fn commitments_stand(before: State, after: State) -> Bool {
  after.requests.all_changes(before.requests, (_, old_request, new_request) => {
    was = old_request else return true
    batch_id = was.batch_id else return true
    before.batches.get(batch_id)?.status == :gathering
      and new_request == Request { ..was, batch_id: new_request?.batch_id }
  })
}

// Otherwise, once its kilos were freed, the batch would wait for a label that had chosen to leave.
pub fn moves_decline_what_they_leave(before: State, after: State) -> Bool {
  after.requests.all_changes(before.requests, (id, old_request, new_request) => {
    (some(left), some(joined)) = (old_request?.batch_id, new_request?.batch_id) else return true
    left == joined or after.has_declined(left, id)
  })
}

pub fn shades_were_accepted(before: State, after: State) -> Bool {
  after.requests.all_changes(before.requests, (_, _, new_request) => {
    request = new_request else return true
    batch_id = request.batch_id else return true
    after.batches.get(batch_id) is some(batch) and request.accepts(batch.shade_id)
  })
}

// ## Batches

// A batch is never removed, and only one that's gathering can change. Its lot, shade and terms
// can't, and its time to answer can't be cut short.
pub fn batches_stay_as_agreed(before: State, after: State) -> Bool {
  after.batches.all_changes(before.batches, (_, old_batch, new_batch) => {
    was = old_batch else return true
    now = new_batch else return false
    was.status is :gathering
      and now.shade_id == was.shade_id
      and now.terms == was.terms
      and now.lot == was.lot
      and now.reply_by >= was.reply_by
  })
}

pub fn confirmed_batches_are_full(before: State, after: State) -> Bool {
  after.batches.all_changes(before.batches, (_, _, new_batch) => {
    batch = new_batch else return true
    :confirmed(_, minimum) = batch.status else return true
    before.shades.get(batch.shade_id)?.minimum == minimum and batch.kilos >= minimum
  })
}

// Nothing could free a request that was left in one.
pub fn called_off_batches_are_empty(before: State, after: State) -> Bool {
  after.batches.all_changes(before.batches, (id, _, batch) => {
    batch?.status != :called_off or after.requests.count_by(it => it.batch, id) == 0
  })
    and after.requests.all_new_values(
      before.requests,
      request => request.batch_id,
      batch_id => batch_id is not some(id) or after.batches.get(id)?.status != :called_off,
    )
}

pub fn kilos_add_up(before: State, after: State) -> Bool {
  after.requests.totals_match(
    before.requests,
    key: request => request.batch_id else "",
    amount: request => if request.batch_id is none { 0 } else { request.kilos },
    totals: after.batches,
    totals_before: before.batches,
    total: batch => batch.kilos,
  )
}

// This says the same as `kilos_add_up`, in a form that a proof can follow through a loop.
pub spec fn kilos_move_together(before: State, after: State) -> Bool {
  every id: Text {
    after.requests.sum_change(before.requests, it => kilos_in(it, id))
      == (after.batches.row(id)?.kilos else 0) - (before.batches.row(id)?.kilos else 0)
  }
}

pub spec fn kilos_in(request: Request, batch_id: Str) -> Int {
  if request.batch_id == batch_id { request.kilos } else { 0 }
}
