// Signing in, and inviting people. Someone called NAME has the address NAME@example.com.
import calls { Edit }
import test_tabs { BrowserTab }
import server/scenarios {
  Checkpoint, TestClient, anonymous, as_user, becomes_true, checkpoint, last_as_reply,
}
import /share/roles { Role }
import ../account
import ../people { Person }
import ../reset

// The settings in `play` add a chief officer, who is `signed_in("chief")`.
pub fn signed_in(name: Str) -> TestClient {
  signing_in = Server.account.sign_in("{name}@example.com", "a-password")
  as_user(name).with_login(anonymous().post_call(signing_in))
}

pub fn sign_in_by_form(tab: BrowserTab, name: Str, password: Str) {
  tab.type("Email", "{name}@example.com")
  tab.type("Password", password)
  tab.click("Sign in")
}

// Returns the code in the newest mail to them, which starts with a link that ends in it.
pub fn mailed_code(name: Str, since: Checkpoint) -> Text {
  to_them: Text = "MAIL {name.lower_ascii()}@example.com"
  expect becomes_true(20s, () => not since.outgoing_calls(to_them).is_empty())
  line = copy last_as_reply(since.outgoing_calls(to_them)).body.lines()[0]
  Text(line.cut('#').1 else line)
}

// Returns someone whom the chief officer has invited, and their account's id.
pub fn invited(name: Str, role: Role = :officer) -> (TestClient, Text) {
  (chief, since) = (signed_in("chief"), checkpoint())
  chief.send(Server.people.invite(name, "{name}@example.com", role))
  (signed_in_by_link(name, since), account_of(chief, name).id)
}

// Chooses a password by the link that they've been mailed, and signs in with it.
pub fn signed_in_by_link(name: Str, since: Checkpoint) -> TestClient {
  anonymous().send(Server.reset.set_password(mailed_code(name, since), "a-password"))
  signed_in(name)
}

// The chief officer in data that an earlier build saved. A scene can't check a password that was
// hashed outside it, so this resets it first.
pub fn earlier_chief() -> TestClient {
  since = checkpoint()
  anonymous().send(Server.reset.send_link("chief@example.com"))
  signed_in_by_link("chief", since)
}

pub fn account_of(chief: TestClient, login: Str) -> Person {
  everyone = chief.send(Server.people.list())
  everyone.first_where(it => it.email == "{login}@example.com") else panic("not listed")
}

// Renames whoever signs in as `login`.
pub fn set_name(chief: TestClient, login: Str, name: Str) {
  person = account_of(chief, login)
  _ = chief.send(Server.people.rename(person.id, Edit.of(person.name, name)))
}
