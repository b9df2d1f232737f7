// What the server saves, and the rules that it follows. Rows are held in memory, and each change is
// synced to a log on disk before the reply is sent.
import server/members
import server/private_rows { Private }
import server/saved_state
import server/store
import ./roles { Role }
import ./rows {
  Batch, BatchIndexes, Invitation, InvitationIndexes, Profile, Request, RequestIndexes, Shade,
}
import ./rules

pub type State {
  pub profiles: store.Table<Text, Private<Profile>> = store.Table(),  // by account id
  pub shades: store.Table<Text, Shade> = store.Table(),
  pub requests: store.Table<Text, Request, store.InMemory, RequestIndexes> = store.Table(),
  pub batches: store.Table<Text, Batch, store.InMemory, BatchIndexes> = store.Table(),
  pub invitations: store.Table<(Text, Text), Invitation, store.InMemory, InvitationIndexes> =
    store.Table(),

  // The ids of the disabled accounts. The store's members know this too, but the board can't read
  // those and still be proved to name nobody.
  pub disabled: store.Table<Text, ()> = store.Table(),
}

pub State is store.Tables

pub const database = saved_state.Database<State>.new()

// Users sign in with an email address that they've shown is theirs. Their session is in a cookie.
pub const store_options: saved_state.Options = saved_state.Options {
  members: members.Options {
    token_transport: :cookie,
    names: :confirmed_emails,
    // So that an admin who leaves can be removed by another.
    top_role: Role.admin.rank(),
  },
}

pub State is saved_state.Stored {
  keeps_members = true
  keeps_jobs = true
  staff_role = Role.planner.rank()  // The lowest rank for an export that takes `Staff`.

  // This runs after every change, whichever mutation, job or sign-up made it. If a rule is broken,
  // nothing is saved. Each `proved require` has `stet prove` show that none can be.
  fn rules(before: State, after: State, edit tx: saved_state.Tx) {
    // A new table won't compile until it's listed here, as a reminder to give it a rule.
    State { profiles: _, shades: _, requests: _, batches: _, invitations: _, disabled: _ } = after
    is_planner = tx.role >= Role.planner.rank()

    kept_names = tx.keeps_rule(
      "only the mill can set someone else's name",
      is_planner or rules.changes_only_own_profile(before, after, tx.user_id),
    )
    proved require kept_names

    kept_joined = tx.keeps_rule(
      "only its owner changes the profile of an account that has joined",
      rules.joined_profiles_are_left_alone(before, after, tx.user_id, tx.members),
    )
    proved require kept_joined

    kept_planning = tx.keeps_rule(
      "only the mill plans shades and batches",
      is_planner or rules.leaves_planning_alone(before, after),
    )
    proved require kept_planning

    kept_looks = tx.keeps_rule(
      "a shade's name and color never change",
      rules.shades_keep_their_looks(before, after),
    )
    proved require kept_looks

    kept_requests = tx.keeps_rule(
      "only a label says what it wants",
      rules.labels_write_their_requests(before, after, tx.user_id, is_planner),
    )
    proved require kept_requests

    kept_answers = tx.keeps_rule(
      "only its label answers an invitation",
      rules.labels_answer_their_invitations(before, after, tx.user_id, is_planner),
    )
    proved require kept_answers

    kept_invited = tx.keeps_rule(
      "a commitment needs an open invitation",
      rules.commitments_were_invited(before, after, tx.now),
    )
    proved require kept_invited

    kept_commitments = tx.keeps_rule(
      "committed kilos stay as they are, and only leave a batch that's gathering",
      rules.commitments_stand(before, after),
    )
    proved require kept_commitments

    kept_left = tx.keeps_rule(
      "a move declines the batch that it leaves",
      rules.moves_decline_what_they_leave(before, after),
    )
    proved require kept_left

    kept_asked = tx.keeps_rule(
      "a request is committed as it stood",
      rules.commitments_are_as_asked(before, after),
    )
    proved require kept_asked

    kept_members = tx.keeps_rule(
      "the mill frees kilos only by calling off their batch, or disabling their label",
      rules.kilos_leave_for_a_reason(before, after, tx.user_id),
    )
    proved require kept_members

    kept_batches =
      tx.keeps_rule("a batch stays what was agreed", rules.batches_stay_as_agreed(before, after))
    proved require kept_batches

    kept_minimum = tx.keeps_rule(
      "no batch is confirmed below its minimum",
      rules.confirmed_batches_are_full(before, after),
    )
    proved require kept_minimum

    // This isn't among the invariants, since an earlier release's rows break it until `main` has
    // freed their kilos.
    kept_out = tx.keeps_rule(
      "a disabled label has no kilos in a batch that's gathering",
      rules.disabled_labels_leave_batches(before, after),
    )
    proved require kept_out

    // These two are only checked, since a proof can't follow a change to the members.
    tx.guard_rule(
      "no batch is confirmed with a disabled label's kilos",
      rules.no_yarn_for_disabled_labels(before, after, tx.members),
    )

    tx.guard_rule(
      "an account is listed as disabled only while it is",
      rules.disabled_ids_follow_accounts(before, after, tx.members),
    )

    if not tx.skips_proof {
      // This says what the first of the invariants below does, in the form that a proof needs.
      proved require rules.kilos_move_together(before, after)
      proved require if rules.disabled_labels_are_out(before) {
        rules.disabled_labels_are_out(after)
          and rules.batches_end_without_disabled_labels(before, after)
      }
    }
  }

  // These run after every change too, and a release tests them on the rows that it starts with.
  fn invariants(before: State, after: State, edit checks: saved_state.Checks) {
    checks.guard_rule("a batch weighs what's committed to it", rules.kilos_add_up(before, after))

    kept_shades = checks.keeps_rule(
      "nobody is in a shade that they didn't accept",
      rules.shades_were_accepted(before, after),
    )
    proved require kept_shades

    kept_willing = checks.keeps_rule(
      "a committed request is invited, and hasn't declined",
      rules.commitments_have_their_invitations(before, after),
    )
    proved require kept_willing

    kept_listed = checks.keeps_rule(
      "a shade that a row names is listed",
      rules.named_shades_are_listed(before, after),
    )
    proved require kept_listed

    kept_empty = checks.keeps_rule(
      "a called-off batch holds no request",
      rules.called_off_batches_are_empty(before, after),
    )
    proved require kept_empty

    kept_owners = checks.keeps_rule(
      "a private row belongs to whoever it's about",
      rules.private_rows_have_their_owners(before, after),
    )
    proved require kept_owners

    // So any rows that pass these checks, even an earlier release's, have the right owners.
    proved require if rules.owners_are_right(before) and checks.have_passed() {
      rules.owners_are_right(after)
    }
  }
}

// ## Finding rows

// These three are for an id from a saved row, or one that's been checked. For a caller's id, ask
// access.stet.
pub fn State.saved_batch(self, id: Str) -> Batch {
  @batches.get(id) else panic("a batch is never removed")
}

pub fn State.saved_shade(self, id: Str) -> Shade {
  @shades.get(id) else panic("a shade that a row names is listed")
}

pub fn State.saved_request(self, id: Str) -> Request {
  @requests.get(id) else panic("that request has just been found")
}

pub fn State.gathering_batch(self, shade_id: Str) -> (Text, Batch)? {
  @batches.find(it => it.gathering, shade_id)
}

// Gives each request with its id, oldest first.
pub fn State.invited_to(self, batch_id: Str) -> List<(Text, Request)> {
  @requests.get_all(
    @invitations.all().under(batch_id).keys().map(((_, request_id)) => copy request_id)
  )
}

// Gives the requests' ids.
pub fn State.committed_to(self, batch_id: Str) -> List<Text> {
  @requests.all_with_key(it => it.batch, batch_id).keys()
}

pub fn State.invitations_for(self, request_id: Str) -> List<(Text, Text)> {
  @invitations.all_with_key(it => it.request, request_id).keys()
}

pub fn State.has_declined(self, batch_id: Str, request_id: Str) -> Bool {
  @invitations.get((batch_id, request_id))?.is_declined else false
}
