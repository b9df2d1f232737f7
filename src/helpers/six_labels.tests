// A mill whose best plan isn't the board's suggested groups, which the plan's scenes start from.
//
//   Label  Kilos  Favorite  Would accept      Shade  Minimum
//   ann    20     Oat       Moss              Oat    30
//   bo     18     Oat                         Moss   25
//   cy     12     Oat                         Rust   40
//   di     10     Moss
//   ed      6     Rust      Oat
//   flo     9     Rust
import server/scenarios { TestClient }
import ../plan { Plan }
import ./accounts { signed_in }
import ./labels { Label }
import ./mill { listed }

pub data SixLabels {
  mill: TestClient,
  oat: Text,
  moss: Text,
  rust: Text,
  ann: Label,
  bo: Label,
  cy: Label,
  di: Label,
  ed: Label,
  flo: Label,
}

pub fn SixLabels.new() -> SixLabels {
  mill = signed_in("admin")
  (oat, moss, rust) = (listed(mill, "Oat", 30), listed(mill, "Moss", 25), listed(mill, "Rust", 40))
  ann = Label("ann", "Scarves", 20, oat, [moss])
  bo = Label("bo", "Hats", 18, oat, [])
  cy = Label("cy", "Cardigans", 12, oat, [])
  di = Label("di", "Gloves", 10, moss, [])
  ed = Label("ed", "Socks", 6, rust, [oat])
  flo = Label("flo", "Vests", 9, rust, [])
  SixLabels { mill, oat, moss, rust, ann, bo, cy, di, ed, flo }
}

pub fn SixLabels.plan(self, left_out: List<Text> = []) -> Plan {
  @mill.send(Server.plan.work_out(left_out))
}
