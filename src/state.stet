// What the server saves, and the rules that it follows. Rows are held in memory, and each change is
// synced to a log on disk before the reply is sent.
import server/members
import server/private_rows { Private }
import server/saved_state
import server/store
import ./roles { Role }
import ./rows { Profile, Request, RequestIndexes, Shade }
import ./rules

pub type State {
  pub profiles: store.Table<Text, Private<Profile>> = store.Table(),  // by account id
  pub shades: store.Table<Text, Shade> = store.Table(),
  pub requests: store.Table<Text, Request, store.InMemory, RequestIndexes> = store.Table(),
}

pub State is store.Tables

pub const database = saved_state.Database<State>.new()

// Users sign in with an email address that they've shown is theirs. Their session is in a cookie.
pub const store_options: saved_state.Options = saved_state.Options {
  members: members.Options {
    token_transport: :cookie,
    names: :confirmed_emails,
    // So that an admin who leaves can be removed by another. Any admin can then demote or disable
    // the rest, so say that in your README.
    top_role: Role.admin.rank(),
  },
}

pub State is saved_state.Stored {
  keeps_members = true
  keeps_jobs = true
  staff_role = Role.planner.rank()  // The lowest rank for an export that takes `Staff`.

  // This runs after every change, whichever mutation, job or sign-up made it. If a rule is broken,
  // nothing is saved. To add a rule, copy one of these, and test it in state.tests.
  fn rules(before: State, after: State, edit tx: saved_state.Tx) {
    // A new table won't compile until it's listed here. Give it a rule, or write `name: _`.
    State { profiles, shades, requests: _ } = after

    only_own_name =
      profiles.all_changes(before.profiles, (member_id, _, _) => member_id == tx.user_id)
    tx.guard_rule(
      "only the mill can set someone else's name",
      only_own_name or tx.role >= Role.planner.rank(),
    )

    is_planner = tx.role >= Role.planner.rank()
    mill_keeps_shades = shades.all_changes(before.shades, (_, _, _) => is_planner)
    kept_mill_keeps_shades = tx.keeps_rule("only the mill changes the shades", mill_keeps_shades)
    proved require kept_mill_keeps_shades

    same_shade = rules.shades_keep_their_looks(before, after)

    kept_same_shade = tx.keeps_rule("a shade's name and color never change", same_shade)
    proved require kept_same_shade

    own_requests = rules.labels_write_their_requests(before, after, tx.user_id, is_planner)
    kept_own_requests = tx.keeps_rule("only a label says what it wants", own_requests)
    proved require kept_own_requests
  }
}
