// The rows that the server saves. A form shows the message that follows the `where` of each type
// that one of its fields has.
import server/private_rows { Private }
import server/store

pub type Kilos = Int where 1 <= it <= 5_000, "Enter a whole number of kilos, from 1 to 5,000."

pub type UserName = Text
  where not it.is_blank() and it.char_count() <= 100, "Enter a name of up to 100 characters."

pub type Contact = Text where it.char_count() <= 200, "Keep this to 200 characters."

// A designer's name is their label's. `contact` is how its partners in a batch can reach it.
pub data Profile { name: UserName, contact: Contact = "" }

pub type ShadeName = Text
  where not it.is_blank() and it.char_count() <= 40, "Enter a name of up to 40 characters."

pub type HexColor = Text
  where it.size == 7 and it.strip_prefix("#")?.parse_digits(16) is not none, "Choose a color."

pub data Shade { name: ShadeName, color: HexColor, minimum: Kilos, is_retired: Bool = false }

pub type Purpose = Text
  where not it.is_blank() and it.char_count() <= 80, "Say what it's for, in up to 80 characters."

// No field has this type, since the form's ticks may include the favorite, so requests.stet refuses
// too many. Code can't name a `where`'s message, and to edit that would change the saved type. So
// the constant repeats it, and a test keeps the two the same.
pub type Alternatives = List<Text> where it.size <= 30, "Choose up to 30 other shades."
pub const too_many_alternatives = "Choose up to 30 other shades."

// `favorite` and `alternatives` are shades' ids. The purpose is private, since it could give its
// label away.
pub data Request {
  label_id: Text,
  purpose: Private<Purpose>,
  kilos: Kilos,
  favorite: Text,
  alternatives: Alternatives,
  batch_id: Text? = none,  // The one batch that its kilos are committed to.
}

pub fn Request.accepts(self, shade_id: Str) -> Bool {
  claim result == (@favorite == shade_id or any other in @alternatives { other == shade_id })

  @favorite == shade_id or @alternatives.has(shade_id)
}

// `label` and `uncommitted` are by label id.
pub data RequestIndexes {
  label: store.Index<Text>,
  uncommitted: store.Index<Text>,
  batch: store.Index<Text>,
}

pub RequestIndexes is store.Indexes<Text, Request> {
  fn add_keys(edit self, _id: Text, request: Request) {
    @label.add(request.label_id)
    if request.batch_id is some(batch_id) {
      @batch.add(batch_id)
    } else {
      @uncommitted.add(request.label_id)
    }
  }
}

pub type Terms = Text where it.char_count() <= 500, "Keep the terms to 500 characters."

// A confirmed batch remembers the minimum that it met, since its shade's may change later.
pub type Status = gathering | confirmed(at: Moment, minimum: Kilos) | called_off

// `kilos` is the sum of the requests that are committed to it, and `lot` is what people call it by.
pub data Batch {
  lot: Int,
  shade_id: Text,
  terms: Terms,
  reply_by: Moment,
  kilos: Int = 0,
  status: Status = :gathering,
}

// This is by shade id, so a shade has one gathering batch at most.
pub data BatchIndexes { gathering: store.Index<Text> }

pub BatchIndexes is store.Indexes<Text, Batch> {
  fn add_keys(edit self, _id: Text, batch: Batch) {
    if batch.status is :gathering { @gathering.add_unique(batch.shade_id) }
  }
}

// A request can have any number of these. Its key is the batch's id and the request's.
pub data Invitation { is_declined: Bool = false }

pub data InvitationIndexes { request: store.Index<Text> }

pub InvitationIndexes is store.Indexes<(Text, Text), Invitation> {
  fn add_keys(edit self, ids: (Text, Text), _invitation: Invitation) { @request.add(ids.1) }
}
