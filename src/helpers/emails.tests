// The mail that the server has sent.
import server/scenarios { Checkpoint, becomes_true, last_as_reply, wait }

// Returns the code in the newest mail to them, which starts with that or with a link that ends in
// it.
pub fn mailed_code(name: Str, since: Checkpoint) -> Text {
  to_them: Text = "MAIL {name.lower_ascii()}@example.com"
  expect becomes_true(20s, () => not since.outgoing_calls(to_them).is_empty())
  line = copy last_as_reply(since.outgoing_calls(to_them)).body.lines()[0]
  Text(line.cut('#').1 else line)
}

// Waits until what's queued has been sent. Gives the text of each email, or of each to one person.
pub fn emails_since(since: Checkpoint, to: Str = "") -> List<Text> {
  wait(30s)
  heading: Text = if to.is_empty() { "MAIL" } else { "MAIL {to}@example.com" }
  since.outgoing_calls(heading).map(call => copy call.body)
}
