// A mill with four shades and four labels, which many scenes start from.
//
//   Label  Kilos  Favorite  Would accept      Shade  Minimum
//   ann    18     Oat       Ink               Oat    30
//   bo     12     Moss      Oat               Ink    25
//   cy     25     Ink                         Moss   40
//   di      5     Moss      Oat, Ink          Rust   20
import calls { Seen }
import server/scenarios { TestClient }
import ../batches
import ../planning { Tally }
import ./accounts { signed_in }
import ./labels { Label }
import ./mill { listed }

pub data Season {
  mill: TestClient,
  oat: Text,
  ink: Text,
  moss: Text,
  rust: Text,
  ann: Label,
  bo: Label,
  cy: Label,
  di: Label,
}

pub fn Season.new() -> Season {
  mill = signed_in("admin")
  (rust, moss) = (listed(mill, "Rust", 20), listed(mill, "Moss", 40))
  (oat, ink) = (listed(mill, "Oat", 30), listed(mill, "Ink", 25))
  di = Label("di", "Gloves", 5, moss, [oat, ink])
  ann = Label("ann", "Scarves", 18, oat, [ink])
  bo = Label("bo", "Hats", 12, moss, [oat])
  cy = Label("cy", "Cardigans", 25, ink, [])
  Season { mill, oat, ink, moss, rust, ann, bo, cy, di }
}

// Invites the labels' requests for a week, and returns the batch's id.
pub fn Season.invite(self, shade: Str, labels: [Label]) -> Text {
  @mill.send(
    Server.planning.invite(shade, labels.map(label => copy label.request), 7, "£120 a kilo")
  )
}

pub fn Season.kilos_in(self, batch: Str) -> Int {
  @mill.send(Server.batches.one(batch)).summary.kilos
}

pub fn Season.tally(self, batch: Str) -> Seen<Tally> {
  Seen.of(@mill.send(Server.batches.one(batch)).tally else panic("the batch has ended"))
}

pub fn Season.confirm(self, batch: Str) { @mill.send(Server.planning.confirm(@tally(batch))) }

// Ann and Bo fill Oat exactly. Di is invited too, and hasn't answered.
pub fn Season.fill_oat(self) -> Text {
  batch = @invite(@oat, [@ann, @bo, @di])
  @ann.commit(batch)
  @bo.commit(batch)
  batch
}
