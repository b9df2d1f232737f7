// These tests break each rule on purpose. The mutations never do, so nothing else would notice if a
// rule were weakened or removed.

fn shade(name: Str, minimum: Int = 30) -> Shade { Shade { name, color: "#aabbcc", minimum } }

fn request(label_id: Str, kilos: Int) -> Request {
  Request {
    label_id,
    purpose: Private<rows.Purpose>(label_id, "Scarves"),
    kilos,
    favorite: "oat",
    alternatives: [],
  }
}

fn sample_state() -> State {
  var sample = State {}
  sample.shades.put("oat", shade("Oat"))
  sample.requests.put("anns", request("ann", 20))
  sample
}

// Returns the rule that stops someone from making this edit, if any does. "mill" is the planner.
fn broken_by(user_id: Str, before: State = sample_state(), make_edit: fn(edit State)) -> Text? {
  role: Role = if user_id == "mill" { :planner } else { :designer }
  var after = copy before, tx = saved_state.fake_tx(user_id, Moment.epoch(), role.rank())
  make_edit(edit after)
  saved_state.run_rules(before, after, edit tx)
  tx.broken_rule.map(rule => "{rule.text()}")
}

test "only the mill can set someone else's name" {
  anns = Private("ann", Profile { name: "Ann" })
  expect broken_by(each("ann", "mill"), db => db.profiles.put("ann", anns)) is none
  expect broken_by("bo", db => db.profiles.put("ann", anns))
    == "only the mill can set someone else's name"
}

test "only the mill changes the shades" {
  expect broken_by("mill", db => db.shades.put("ink", shade("Ink"))) is none
  expect broken_by("ann", db => db.shades.put("ink", shade("Ink")))
    == "only the mill changes the shades"
}

test "a shade's name and color never change" {
  expect broken_by("mill", db => db.shades.put("oat", shade("Oat", 50))) is none
  other = each(shade("Moss"), Shade { ..shade("Oat"), color: "#000000" })
  expect broken_by("mill", db => db.shades.put("oat", other))
    == "a shade's name and color never change"
}

test "only a label says what it wants" {
  rule = "only a label says what it wants"
  expect broken_by("ann", db => db.requests.put("anns", request("ann", 5))) is none
  expect broken_by("mill", db => db.requests.remove("anns")) is none
  expect broken_by("bo", db => db.requests.remove("anns")) == rule
  expect broken_by("bo", db => db.requests.put("anns", request("bo", 20))) == rule
  id = each("anns", "new")
  expect broken_by(each("bo", "mill"), db => db.requests.put(id, request("ann", 5))) == rule
}
