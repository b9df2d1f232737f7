// The mill's shade card, which everyone reads and only a planner changes.
import fields
import server/backend { User }
import ./rows
import ./state { State }

pub data Shade { key id: Text, name: Text, color: Text, minimum: rows.Kilos, is_retired: Bool }

pub Shade is fields.Fields

pub fn Shade.new(id: Str, saved: rows.Shade) -> Shade {
  rows.Shade { name, color, minimum, is_retired } = saved
  Shade { id, name, color, minimum, is_retired }
}

// Gives the shades in the order that they were added.
export query list(_user: User, db: State) -> List<Shade> {
  db.shades.all().map(row => Shade(row.key(), row.value()))
}
