// A mill with four shades and four labels, which many scenes start from.
//
//   Label  Kilos  Favorite  Would accept      Shade  Minimum
//   ann    18     Oat       Ink               Oat    30
//   bo     12     Moss      Oat               Ink    25
//   cy     25     Ink                         Moss   40
//   di      5     Moss      Oat, Ink          Rust   20
import server/scenarios { TestClient }
import ./accounts { signed_in }
import ./labels { Label }
import ./mill { invite_to, listed }

pub data Season {
  mill: TestClient,
  oat: Text,
  ink: Text,
  moss: Text,
  rust: Text,
  ann: Label,
  bo: Label,
  cy: Label,
  di: Label,
}

pub fn Season.new() -> Season {
  mill = signed_in("admin")
  (rust, moss) = (listed(mill, "Rust", 20), listed(mill, "Moss", 40))
  (oat, ink) = (listed(mill, "Oat", 30), listed(mill, "Ink", 25))
  di = Label("di", "Gloves", 5, moss, [oat, ink])
  ann = Label("ann", "Scarves", 18, oat, [ink])
  bo = Label("bo", "Hats", 12, moss, [oat])
  cy = Label("cy", "Cardigans", 25, ink, [])
  Season { mill, oat, ink, moss, rust, ann, bo, cy, di }
}

// Ann and Bo fill Oat exactly. Di is invited too, and hasn't answered.
pub fn Season.fill_oat(self) -> Text {
  batch = invite_to(@mill, @oat, [@ann, @bo, @di])
  @ann.commit(batch)
  @bo.commit(batch)
  batch
}
