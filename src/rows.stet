// The rows that the server saves. A form shows the message that follows each `where`.

pub type Kilos = Int where 1 <= it <= 5_000, "Enter a whole number of kilos, from 1 to 5,000."

pub type UserName = Text
  where not it.is_blank() and it.char_count() <= 100, "Enter a name of up to 100 characters."

pub type Contact = Text where it.char_count() <= 200, "Keep this to 200 characters."

// A designer's name is their label's. `contact` is how its partners in a batch can reach it.
pub data Profile { name: UserName, contact: Contact = "" }

pub type ShadeName = Text
  where not it.is_blank() and it.char_count() <= 40, "Enter a name of up to 40 characters."

pub type HexColor = Text
  where it.size == 7 and it.strip_prefix("#")?.parse_digits(16) is not none, "Choose a color."

pub data Shade { name: ShadeName, color: HexColor, minimum: Kilos, is_retired: Bool = false }
