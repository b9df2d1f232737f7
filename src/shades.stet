// The mill's shade card, which everyone reads and only a planner changes.
import calls { Edit }
import fields
import unicode
import server/backend { Staff, Tx, User }
import ./access
import ./rows { HexColor, Kilos, ShadeName }
import ./state { State }

pub data Shade { key id: Text, name: Text, color: Text, minimum: Kilos, is_retired: Bool }

pub Shade is fields.Fields

pub fn Shade.new(id: Str, saved: rows.Shade) -> Shade {
  rows.Shade { name, color, minimum, is_retired } = saved
  Shade { id, name, color, minimum, is_retired }
}

// This is for an id from a saved row.
pub fn Shade.with_id(db: State, id: Str) -> Shade { Shade(id, db.saved_shade(id)) }

// Gives the shades in the order that they were added.
export query list(_user: User, db: State) -> List<Shade> {
  db.shades.all().map(row => Shade(row.key(), row.value()))
}

export mutation add(
  _: Staff,
  edit db: State,
  edit tx: Tx,
  name: ShadeName,
  color: HexColor,
  minimum: Kilos,
) -> Text {
  name_key = unicode.name_key(name)
  if db.shades.all().values().any(shade => unicode.name_key(shade.name) == name_key) {
    fail calls.invalid("There's already a shade with that name.", field: "name")
  }

  id = tx.new_id()
  db.shades.insert(id, rows.Shade { name, color, minimum })
  id
}

export mutation set_minimum(
  _: Staff,
  edit db: State,
  shade_id: Text,
  minimum: Edit<Kilos>,
) -> Kilos {
  var shade = access.shade(db, shade_id)
  shade.minimum = minimum.over(shade.minimum)
  db.shades.put(shade_id, shade)
  shade.minimum
}

export mutation set_retired(_: Staff, edit db: State, shade_id: Text, is_retired: Bool) {
  shade = access.shade(db, shade_id)
  if is_retired and db.gathering_batch(shade_id) is not none {
    fail calls.invalid("{shade.name} has an open invitation. Confirm it or call it off first.")
  }

  db.shades.put(shade_id, rows.Shade { ..shade, is_retired })
}

// A name or a color can't be edited, so this is how a planner corrects one.
export mutation remove(_: Staff, edit db: State, shade_id: Text) {
  is_wanted = db.requests.all().values().any(request => request.accepts(shade_id))
  if is_wanted or db.batches.all().values().any(batch => batch.shade_id == shade_id) {
    fail calls.invalid("Labels have asked for that shade. Retire it instead.")
  }

  db.shades.remove(shade_id)
}
