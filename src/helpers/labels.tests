// What a label does.
import calls { Edit, Seen }
import server/scenarios { TestClient }
import ../answers { Move, Offer }
import ../batches
import ../requests { Details }
import ./accounts { joined }

pub fn posted(
  label: TestClient,
  kilos: Int,
  favorite: Str,
  alternatives: List<Text> = [],
  purpose: Str = "Scarves",
) -> Text {
  label.send(Server.requests.post(Details { purpose, kilos, favorite, alternatives }))
}

pub fn edit_request(label: TestClient, id: Str, change: fn(edit Details)) {
  was = label.send(Server.requests.one(id)).details
  var now = copy was
  change(edit now)
  _ = label.send(Server.requests.update(id, Edit.of(was, now)))
}

// A label with one of its requests.
pub data Label { client: TestClient, request: Text }

pub fn Label.new(
  name: Str,
  purpose: Str,
  kilos: Int,
  favorite: Str,
  alternatives: List<Text>,
) -> Label {
  client = joined(name)
  request = posted(client, kilos, favorite, alternatives, purpose)
  Label { client, request }
}

// Returns the label's invitation as it is now.
pub fn Label.offer(self, batch: Str) -> Seen<Offer> {
  offers = @client.send(Server.batches.one(batch)).places.filter_map(place => copy place.offer)
  Seen.of(offers.first_where(offer => offer.request_id == @request) else panic("not invited"))
}

// Returns the move that the label would be asked about on this batch, if there is one.
pub fn Label.possible_move(self, batch: Str) -> Move? {
  moves = @client.send(Server.batches.one(batch)).places.filter_map(place => copy place.move)
  moves.first_where(move => move.request_id == @request)
}

pub fn Label.question(self, batch: Str) -> Seen<Move> {
  Seen.of(@possible_move(batch) else panic("there's nothing to move"))
}

pub fn Label.move(self, batch: Str) { @client.send(Server.answers.move(@question(batch))) }
pub fn Label.commit(self, batch: Str) { @client.send(Server.answers.commit(@offer(batch))) }
pub fn Label.decline(self, batch: Str) { @client.send(Server.answers.decline(@offer(batch))) }

// Gives the name on each of the batch's places, or "?" where the label is shown none.
pub fn Label.partners_shown(self, batch: Str) -> List<Text> {
  @client.send(Server.batches.one(batch)).places.map(place => place.partner?.name else "?")
}
