// Gives a scene its users. Someone called "ann" has the address ann@example.com.
import calls { Edit, Seen }
import test_tabs { BrowserTab }
import server/scenarios { Reply, TestClient, anonymous, as_user, checkpoint }
import ../../share/joining { anyone_may_join }
import ../account { Profile }
import ../disabling { Departure }
import ../people { Person }
import ../reset
import ../roles { Role }
import ./emails { mailed_code }

// `Server.FILE.NAME(…)` makes the call that the page would. A client's `send` sends it and returns
// the result, or fails as it would on the page. `post_call` returns the whole reply.
pub fn joined(name: Str) -> TestClient {
  if not anyone_may_join { return invited(name).0 }
  since = checkpoint()
  _ = post_join(name, none)
  as_user(name).with_login(post_join(name, mailed_code(name, since)))
}

pub fn post_join(name: Str, code: Text?) -> Reply {
  anonymous().post_call(Server.account.join(name, "{name}@example.com", "a-password", code))
}

// The settings in `play` add an admin, who is `signed_in("admin")`.
pub fn signed_in(name: Str) -> TestClient {
  signing_in = Server.account.sign_in("{name}@example.com", "a-password")
  as_user(name).with_login(anonymous().post_call(signing_in))
}

// Returns someone whom the admin has invited, and their account's id.
pub fn invited(name: Str, role: Role = :designer) -> (TestClient, Text) {
  (admin, since) = (signed_in("admin"), checkpoint())
  admin.send(Server.people.invite(name, "{name}@example.com", role))
  anonymous().send(Server.reset.set_password(mailed_code(name, since), "a-password"))
  (signed_in(name), id_of(admin, name))
}

pub fn join_by_form(tab: BrowserTab, name: Str) {
  if not anyone_may_join {
    _ = invited(name)
    return sign_in_by_form(tab, name, "a-password")
  }

  tab.click("Create an account")
  tab.type("Email", "{name}@example.com")
  tab.type("Your label's name", name)
  tab.type("Password", "a-password")
  since = checkpoint()
  tab.click("Join")
  tab.type("Code", mailed_code(name, since))
  tab.click("Join")
}

pub fn sign_in_by_form(tab: BrowserTab, name: Str, password: Str) {
  tab.type("Email", "{name}@example.com")
  tab.type("Password", password)
  tab.click("Sign in")
}

// Returns the whole reply, which `two_worlds` needs.
pub fn set_profile(client: TestClient, name: Str, contact: Str = "") -> Reply {
  was = client.send(Server.account.my_profile())
  reply = client.post_call(Server.account.update_profile(Edit.of(was, Profile { name, contact })))
  expect reply.status() == 200
  reply
}

// ## The People screen

pub fn person_named(staff: TestClient, name: Str) -> Person {
  everyone = staff.send(Server.people.list())
  copy (everyone.first_where(it => it.email == "{name}@example.com") else panic("not listed"))
}

pub fn id_of(staff: TestClient, name: Str) -> Text { person_named(staff, name).id }

// Returns what the People screen would send to disable them.
pub fn departure_of(staff: TestClient, name: Str) -> Seen<Departure> {
  Person { id, commitments: shown, .. } = person_named(staff, name)
  Seen.of(Departure { account_id: id, commitments: shown })
}

pub fn disable_label(staff: TestClient, name: Str) {
  staff.send(Server.people.disable(departure_of(staff, name)))
}
