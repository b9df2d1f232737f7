// A mill with four shades and four labels, which many scenes start from.
//
//   Label  Kilos  Favorite  Would accept      Shade  Minimum
//   ann    18     Oat       Ink               Oat    30
//   bo     12     Moss      Oat               Ink    25
//   cy     25     Ink                         Moss   40
//   di      5     Moss      Oat, Ink          Rust   20
import calls { Seen }
import server/scenarios { TestClient }
import ./account { joined, signed_in }
import ./answers { Move, Offer }
import ./batches
import ./planning { Tally }
import ./requests { posted }
import ./shades { listed }

pub data Label { client: TestClient, request: Text }

pub data Season {
  mill: TestClient,
  oat: Text,
  ink: Text,
  moss: Text,
  rust: Text,
  ann: Label,
  bo: Label,
  cy: Label,
  di: Label,
}

pub fn Season.new() -> Season {
  mill = signed_in("admin")
  (rust, moss) = (listed(mill, "Rust", 20), listed(mill, "Moss", 40))
  (oat, ink) = (listed(mill, "Oat", 30), listed(mill, "Ink", 25))
  di = Label("di", "Gloves", 5, moss, [oat, ink])
  ann = Label("ann", "Scarves", 18, oat, [ink])
  bo = Label("bo", "Hats", 12, moss, [oat])
  cy = Label("cy", "Cardigans", 25, ink, [])
  Season { mill, oat, ink, moss, rust, ann, bo, cy, di }
}

pub fn Label.new(
  name: Str,
  purpose: Str,
  kilos: Int,
  favorite: Str,
  alternatives: List<Text>,
) -> Label {
  client = joined(name)
  request = posted(client, kilos, favorite, alternatives, purpose)
  Label { client, request }
}

// Invites the labels' requests for a week, and returns the batch's id.
pub fn Season.invite(self, shade: Str, labels: [Label]) -> Text {
  @mill.send(
    Server.planning.invite(shade, labels.map(label => copy label.request), 7, "£120 a kilo")
  )
}

pub fn Season.kilos_in(self, batch: Str) -> Int {
  @mill.send(Server.batches.one(batch)).summary.kilos
}

pub fn Season.tally(self, batch: Str) -> Seen<Tally> {
  Seen.of(@mill.send(Server.batches.one(batch)).tally else panic("the batch has ended"))
}

pub fn Season.confirm(self, batch: Str) { @mill.send(Server.planning.confirm(@tally(batch))) }

// Ann and Bo fill Oat exactly. Di is invited too, and hasn't answered.
pub fn Season.fill_oat(self) -> Text {
  batch = @invite(@oat, [@ann, @bo, @di])
  @ann.commit(batch)
  @bo.commit(batch)
  batch
}

// Returns the label's invitation as it is now.
pub fn Label.offer(self, batch: Str) -> Seen<Offer> {
  offers = @client.send(Server.batches.one(batch)).places.filter_map(place => copy place.offer)
  Seen.of(offers.first_where(offer => offer.request_id == @request) else panic("not invited"))
}

// Returns the move that the label would be asked about on this batch, if there is one.
pub fn Label.possible_move(self, batch: Str) -> Move? {
  moves = @client.send(Server.batches.one(batch)).places.filter_map(place => copy place.move)
  moves.first_where(move => move.request_id == @request)
}

pub fn Label.question(self, batch: Str) -> Seen<Move> {
  Seen.of(@possible_move(batch) else panic("there's nothing to move"))
}

pub fn Label.move(self, batch: Str) { @client.send(Server.answers.move(@question(batch))) }
pub fn Label.commit(self, batch: Str) { @client.send(Server.answers.commit(@offer(batch))) }
pub fn Label.decline(self, batch: Str) { @client.send(Server.answers.decline(@offer(batch))) }
