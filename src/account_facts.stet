// What the rest of the server may know about an account. Its email address names a label as well as
// its profile does, so package.stet lets only this file, people.stet and notices.stet look one up.
import server/members { Members }

pub fn all_ids(accounts: Members) -> List<Text> { accounts.list().items.map(it => copy it.id) }
pub fn role(accounts: Members, id: Str) -> Int? { accounts.get(id)?.role }
pub fn is_disabled(accounts: Members, id: Str) -> Bool { accounts.get(id)?.disabled else false }

// This is false of someone who hasn't accepted their invitation, or whose invitation was deleted.
pub fn has_joined(accounts: Members, id: Str) -> Bool { accounts.get(id)?.invited == false }
