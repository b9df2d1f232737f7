// These tests break each rule on purpose. The mutations never do, so nothing else would notice if a
// rule were weakened or removed.
import system { FakeDisk, FakeEnv }

fn shade(name: Str, minimum: Int = 30) -> Shade { Shade { name, color: "#aabbcc", minimum } }

fn request(label_id: Str, kilos: Int) -> Request {
  Request {
    label_id,
    purpose: Private<rows.Purpose>(label_id, "Scarves"),
    kilos,
    favorite: "oat",
    alternatives: [],
  }
}

fn batch(shade_id: Str) -> Batch {
  Batch { lot: 1, shade_id, terms: "", reply_by: Moment.epoch() + 1h }
}

// Ann wants 20 kg of Oat, whose minimum is 30, and has been invited to its batch.
fn sample_state() -> State {
  var sample = State {}
  sample.shades.put("oat", shade("Oat"))
  sample.requests.put("anns", request("ann", 20))
  sample.batches.put("first", batch("oat"))
  sample.invitations.put(("first", "anns"), Invitation {})
  sample
}

fn sample_after(make_edit: fn(edit State)) -> State {
  var sample = sample_state()
  make_edit(edit sample)
  sample
}

// Moves Ann's request and its kilos, with none of a mutation's checks.
fn move_ann(edit db: State, to: Text?) {
  anns = db.requests.get("anns") else panic("she has a request")
  if anns.batch_id is some(id) {
    _ = db.batches.update(id, it => { it.kilos -= 20 })
  }

  if to is some(id) {
    _ = db.batches.update(id, it => { it.kilos += 20 })
  }

  db.requests.put("anns", Request { ..anns, batch_id: to })
}

fn set_status(edit db: State, status: rows.Status) {
  _ = db.batches.update("first", it => { it.status = status })
}

fn confirm(edit db: State, minimum: Int) {
  set_status(edit db, :confirmed(Moment.epoch(), minimum))
}

// Returns the rule that stops someone from making this edit, if any does. "mill" is the planner.
fn broken_by(user_id: Str, before: State = sample_state(), make_edit: fn(edit State)) -> Text? {
  broken_in(tx_of(user_id), before, make_edit)
}

fn tx_of(user_id: Str) -> saved_state.Tx {
  role: Role = if user_id == "mill" { :planner } else { :designer }
  saved_state.fake_tx(user_id, Moment.epoch(), role.rank())
}

fn broken_in(change: saved_state.Tx, before: State, make_edit: fn(edit State)) -> Text? {
  var after = copy before, tx = copy change
  make_edit(edit after)
  saved_state.run_rules(before, after, edit tx)
  tx.broken_rule.map(rule => "{rule.text()}")
}

test "only the mill can set someone else's name" {
  anns = Private("ann", Profile { name: "Ann" })
  expect broken_by(each("ann", "mill"), db => db.profiles.put("ann", anns)) is none
  expect broken_by("bo", db => db.profiles.put("ann", anns))
    == "only the mill can set someone else's name"
}

test "only its owner changes the profile of an account that has joined" {
  rule = "only its owner changes the profile of an account that has joined"
  var tx = tx_of("mill"), before = sample_state()
  di = copy members.add_account(edit tx, "di@example.com", a_password(), database).id
  ed = copy members.add_account(edit tx, "ed@example.com", members.no_password(), database).id
  for id in [di, ed] {
    before.profiles.put(id, Private(id, Profile { name: "Di", contact: "07700 900123" }))
  }

  other = each(
    some(Profile { name: "Someone", contact: "07700 900123" }),
    some(Profile { name: "Di" }),
    none,
  )
  expect broken_in(tx, before, db => set_profile(edit db, di, other)) == rule
  expect broken_in(tx, before, db => set_profile(edit db, ed, other)) is none
  saved_state.act_as(edit tx, di)
  expect broken_in(tx, before, db => set_profile(edit db, di, other)) is none
}

fn a_password() -> members.PasswordHash {
  with Fs, Disk = FakeDisk.new(),
      Env = FakeEnv.new(),
      saved_state.Store = database.open(store_options) {
    members.hash_password("a-password", database)
  }
}

fn set_profile(edit db: State, id: Str, profile: Profile?) {
  if profile is some(it) { db.profiles.put(id, Private(id, it)) } else { db.profiles.remove(id) }
}

test "only the mill plans shades and batches" {
  expect broken_by("mill", db => db.shades.put("ink", shade("Ink"))) is none
  expect broken_by("ann", db => db.shades.put("ink", shade("Ink")))
    == "only the mill plans shades and batches"
}

test "a shade's name and color never change" {
  expect broken_by("mill", db => db.shades.put("oat", shade("Oat", 50))) is none
  other = each(shade("Moss"), Shade { ..shade("Oat"), color: "#000000" })
  expect broken_by("mill", db => db.shades.put("oat", other))
    == "a shade's name and color never change"
}

test "only a label says what it wants" {
  rule = "only a label says what it wants"
  expect broken_by("ann", db => db.requests.put("anns", request("ann", 5))) is none
  expect broken_by("mill", db => db.requests.remove("anns")) is none
  expect broken_by("bo", db => db.requests.remove("anns")) == rule
  expect broken_by("bo", db => db.requests.put("anns", request("bo", 20))) == rule
  id = each("anns", "new")
  expect broken_by(each("bo", "mill"), db => db.requests.put(id, request("ann", 5))) == rule
}

test "a designer can't start or end a batch, or invite themselves" {
  rule = "only the mill plans shades and batches"
  expect broken_by("ann", db => db.batches.put("second", batch("ink"))) == rule
  expect broken_by("ann", db => set_status(edit db, :called_off)) == rule
  expect broken_by("bo", db => db.invitations.put(("first", "bos"), Invitation {})) == rule
}

test "only its label commits a request, and only with an open invitation" {
  expect broken_by("ann", db => move_ann(edit db, "first")) is none
  expect broken_by("mill", db => move_ann(edit db, "first")) == "only a label says what it wants"

  before = each(
    sample_after(db => db.invitations.remove(("first", "anns"))),
    sample_after(db => db.batches.put("first", Batch { ..batch("oat"), reply_by: Moment.epoch() })),
    sample_after(db => set_status(edit db, :called_off)),
  )
  expect broken_by("ann", before, db => move_ann(edit db, "first"))
    == "a commitment needs an open invitation"
}

test "only its label answers an invitation" {
  rule = "only its label answers an invitation"
  anns: (Text, Text) = ("first", "anns")
  declined = Invitation { is_declined: true }
  expect broken_by("ann", db => db.invitations.put(anns, declined)) is none
  expect broken_by("mill", db => db.invitations.remove(anns)) is none
  expect broken_by("bo", db => db.invitations.remove(anns)) == rule
  expect broken_by("mill", db => db.invitations.put(("second", "anns"), declined)) == rule
  expect broken_by(each("bo", "mill"), db => db.invitations.put(anns, declined)) == rule
}

// Ann has committed to Oat's batch. She accepts Ink too, and is invited to its batch.
fn invited_twice() -> State {
  var sample = sample_state()
  sample.shades.put("ink", shade("Ink"))
  sample.requests.put("anns", Request { ..request("ann", 20), alternatives: ["ink"] })
  sample.batches.put("second", batch("ink"))
  sample.invitations.put(("second", "anns"), Invitation {})
  move_ann(edit sample, "first")
  sample
}

fn move_to_ink(edit db: State) {
  move_ann(edit db, "second")
  db.invitations.put(("first", "anns"), Invitation { is_declined: true })
}

const commitments_stand =
  "committed kilos stay as they are, and only leave a batch that's gathering"

test "committed kilos stay as they are, and only leave a batch that's gathering" {
  rule = commitments_stand
  var before = invited_twice()
  expect broken_by("ann", before, db => move_ann(edit db, none)) is none
  expect broken_by("ann", before, db => move_to_ink(edit db)) is none
  expect broken_by("ann", before, db => {
    move_to_ink(edit db)
    _ = db.requests.update("anns", it => { it.favorite = "ink" })
  }) == rule

  expect broken_by("ann", before, db => db.requests.remove("anns")) == rule
  expect broken_by("ann", before, db => {
    _ = db.requests.update("anns", it => { it.kilos = 1 })
  }) == rule

  confirm(edit before, 20)
  expect broken_by(each("ann", "mill"), before, db => move_ann(edit db, none)) == rule
  expect broken_by("ann", before, db => move_to_ink(edit db)) == rule
}

test "only its label moves a request, and only to an open invitation in a shade that it accepts" {
  expect broken_by(each("bo", "mill"), invited_twice(), db => move_to_ink(edit db))
    == "only a label says what it wants"

  var uninvited = invited_twice(), overdue = invited_twice(), unwilling = invited_twice()
  uninvited.invitations.remove(("second", "anns"))
  overdue.batches.put("second", Batch { ..batch("ink"), reply_by: Moment.epoch() })
  for before in [uninvited, overdue] {
    expect broken_by("ann", before, db => move_to_ink(edit db))
      == "a commitment needs an open invitation"
  }

  _ = unwilling.requests.update("anns", it => { it.alternatives = [] })
  expect broken_by("ann", unwilling, db => move_to_ink(edit db))
    == "nobody is in a shade that they didn't accept"
}

test "a move declines the batch that it leaves" {
  expect broken_by("ann", invited_twice(), db => move_ann(edit db, "second"))
    == "a move declines the batch that it leaves"
}

test "moved kilos can't be weighed in both batches, or in neither" {
  (id, kilos) = each(("first", 20), ("second", 0))
  expect broken_by("ann", invited_twice(), db => {
    move_to_ink(edit db)
    _ = db.batches.update(id, it => { it.kilos = kilos })
  }) == "a batch weighs what's committed to it"
}

test "a request is committed as it stood" {
  anns = Request { ..request("ann", 20), batch_id: "first" }
  other = each(Request { ..anns, kilos: 30 }, Request { ..anns, alternatives: ["oat"] })
  expect broken_by("ann", db => {
    db.requests.put("anns", other)
    db.batches.put("first", Batch { ..batch("oat"), kilos: other.kilos })
  }) == "a request is committed as it stood"
}

test "the mill frees kilos only by calling off their batch, or disabling their label" {
  var before = sample_after(db => move_ann(edit db, "first"))
  before.disabled.put("bo", ())
  expect broken_by("mill", before, db => move_ann(edit db, none))
    == "the mill frees kilos only by calling off their batch, or disabling their label"
  before.disabled.put("ann", ())
  expect broken_by("mill", before, db => move_ann(edit db, none)) is none

  confirm(edit before, 20)
  expect broken_by("mill", before, db => move_ann(edit db, none)) == commitments_stand
}

test "a start, which has no user, frees only a disabled label's kilos" {
  var before = sample_after(db => move_ann(edit db, "first"))
  expect broken_by("", before, db => move_ann(edit db, none)) == "only a label says what it wants"
  before.disabled.put("ann", ())
  expect broken_by("", before, db => move_ann(edit db, none)) is none
  expect broken_by("", before, db => db.requests.put("anns", request("ann", 5)))
    == "only a label says what it wants"
}

test "a committed request is invited, and hasn't declined" {
  rule = "a committed request is invited, and hasn't declined"
  anns: (Text, Text) = ("first", "anns")
  declined = Invitation { is_declined: true }
  committed = sample_after(db => move_ann(edit db, "first"))
  expect broken_by("ann", committed, db => db.invitations.put(anns, declined)) == rule
  expect broken_by(each("ann", "mill"), committed, db => db.invitations.remove(anns)) == rule
  has_declined = sample_after(db => db.invitations.put(anns, declined))
  expect broken_by("ann", has_declined, db => move_ann(edit db, "first")) == rule
}

test "a batch stays what was agreed" {
  rule = "a batch stays what was agreed"
  expect broken_by("mill", db => db.batches.remove("first")) == rule
  other = each(
    batch("ink"),
    Batch { ..batch("oat"), terms: "Twice the price" },
    Batch { ..batch("oat"), lot: 2 },
    Batch { ..batch("oat"), reply_by: Moment.epoch() },
  )
  expect broken_by("mill", db => db.batches.put("first", other)) == rule
  confirmed = sample_after(db => confirm(edit db, 30))
  expect broken_by("mill", confirmed, db => set_status(edit db, :gathering)) == rule
}

test "no batch is confirmed below its minimum" {
  var before = sample_after(db => move_ann(edit db, "first"))
  before.shades.put("oat", shade("Oat", 21))
  minimum = each(20, 21)
  expect broken_by("mill", before, db => confirm(edit db, minimum))
    == "no batch is confirmed below its minimum"
  before.shades.put("oat", shade("Oat", 20))
  expect broken_by("mill", before, db => confirm(edit db, 20)) is none
}

test "a called-off batch holds no request" {
  before = sample_after(db => move_ann(edit db, "first"))
  expect broken_by("mill", before, db => set_status(edit db, :called_off))
    == "a called-off batch holds no request"
  expect broken_by("mill", before, db => {
    move_ann(edit db, none)
    set_status(edit db, :called_off)
  }) is none
}

test "a batch weighs what's committed to it" {
  expect broken_by("mill", db => db.batches.put("first", Batch { ..batch("oat"), kilos: 30 }))
    == "a batch weighs what's committed to it"
}

test "nobody is in a shade that they didn't accept" {
  before = sample_after(db => db.batches.put("first", batch("ink")))
  expect broken_by("ann", before, db => move_ann(edit db, "first"))
    == "nobody is in a shade that they didn't accept"
}

test "a shade that a row names is listed" {
  rule = "a shade that a row names is listed"
  with_ink = sample_after(db => db.shades.put("ink", shade("Ink")))
  expect broken_by("mill", with_ink, db => db.shades.remove("ink")) is none

  anns = request("ann", 20)
  for wants_ink in [
    Request { ..anns, favorite: "ink" },
    Request { ..anns, alternatives: ["ink"] },
  ] {
    expect broken_by("ann", db => db.requests.put("anns", wants_ink)) == rule
    expect broken_by("ann", with_ink, db => db.requests.put("anns", wants_ink)) is none
    var before = copy with_ink
    before.requests.put("anns", wants_ink)
    expect broken_by("mill", before, db => db.shades.remove("ink")) == rule
  }

  expect broken_by("mill", db => db.batches.put("second", batch("ink"))) == rule
  var has_batch = copy with_ink
  has_batch.batches.put("second", batch("ink"))
  expect broken_by("mill", has_batch, db => db.shades.remove("ink")) == rule
}

test "a private row belongs to whoever it's about" {
  rule = "a private row belongs to whoever it's about"
  name_for_bo = Private("bo", Profile { name: "Ann" })
  expect broken_by(each("ann", "mill"), db => db.profiles.put("ann", name_for_bo)) == rule
  purpose_for_bo = Request { ..request("ann", 20), purpose: Private<rows.Purpose>("bo", "Hats") }
  id = each("anns", "new")
  expect broken_by("ann", db => db.requests.put(id, purpose_for_bo)) == rule
}

test "a disabled label has no kilos in a batch that's gathering" {
  rule = "a disabled label has no kilos in a batch that's gathering"
  committed = sample_after(db => move_ann(edit db, "first"))
  expect broken_by("mill", committed, db => db.disabled.put("ann", ())) == rule
  disabled = sample_after(db => db.disabled.put("ann", ()))
  expect broken_by("ann", disabled, db => move_ann(edit db, "first")) == rule
}

test "no batch is confirmed with a disabled label's kilos, even if it isn't listed as disabled" {
  var tx = tx_of("mill"), before = sample_state()
  id = copy members.add_account(edit tx, "ann@example.com", members.no_password(), database).id
  before.requests.put("anns", request(id, 20))
  before.shades.put("oat", shade("Oat", 20))
  move_ann(edit before, "first")
  expect broken_in(tx, before, db => confirm(edit db, 20)) is none

  members.disable(edit tx, id, members.allowed_by_app(), database)
  expect broken_in(tx, before, db => confirm(edit db, 20))
    == "no batch is confirmed with a disabled label's kilos"
}

test "an account is listed as disabled only while it is" {
  expect broken_by(each("bo", "mill"), db => db.disabled.put("ann", ()))
    == "an account is listed as disabled only while it is"
}
