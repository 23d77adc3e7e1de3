import test_tabs { open_tab }
import server/scenarios { TestClient, anonymous, checkpoint }
import ./account { mailed_code, signed_in }
import ./main { play }
import ./people
import ./reset
import /share/roles { Role }

// Returns someone whom the chief officer has invited, and their account's id.
pub fn invited(name: Str, role: Role = :officer) -> (TestClient, Text) {
  (chief, since) = (signed_in("chief"), checkpoint())
  chief.send(Server.people.invite(name, "{name}@example.com", role))
  anonymous().send(Server.reset.set_password(mailed_code(name, since), "a-password"))
  (signed_in(name), id_of(chief, name))
}

// Renames whoever signs in as `login`.
pub fn set_name(chief: TestClient, login: Str, name: Str) {
  everyone = chief.send(Server.people.list())
  person = everyone.first_where(it => it.email == "{login}@example.com") else panic("not listed")
  _ = chief.send(Server.people.rename(person.id, Edit.of(person.name, name)))
}

fn id_of(staff: TestClient, name: Str) -> Text {
  everyone = staff.send(Server.people.list())
  copy (everyone.first_where(it => it.email == "{name}@example.com") else panic("not listed")).id
}

test "the chief officer invites someone, renames them, changes their role and disables them"
    with scenarios, test_tabs {
  play(() => {
    (tab, since) = (signed_in("chief").open_tab("/"), checkpoint())
    tab.click("People")
    tab.type("Their name", "ann")
    tab.type("Their email", "ann@example.com")
    tab.type("Their role", "Chief officer")
    tab.click("Invite")
    anonymous().send(Server.reset.set_password(mailed_code("ann", since), "a-password"))

    ann = signed_in("ann")
    expect ann.send(Server.people.list()).size == 2
    tab.click("Manage ann@example.com")
    tab.click("Rename")
    tab.type("Name", "Anju Rai")
    tab.click("Save")
    expect ann.send(Server.account.me()).name == "Anju Rai"
    tab.click("Manage ann@example.com")
    tab.click("Clerk")
    expect ann.send(Server.people.list()) fails e and e.kind is :forbidden
    tab.click("Manage ann@example.com")
    tab.click("Disable")
    expect ann.send(Server.people.list()) fails e and e.kind is :signed_out
  })
}

test "a clerk can't invite anyone, or change an account" with scenarios {
  play(() => {
    ((ann, ann_id), (_, bo_id)) = (invited("ann", :clerk), invited("bo"))
    inviting = Server.people.invite("cy", "cy@example.com", :officer)
    expect ann.send(inviting) fails e and e.kind is :forbidden
    expect ann.send(Server.people.set_role(ann_id, :chief)) fails e and e.kind is :forbidden
    expect ann.send(Server.people.set_disabled(bo_id, true)) fails e and e.kind is :forbidden
  })
}

test "a chief officer can disable another, even the first, but not themselves" with scenarios {
  play(() => {
    ((ann, ann_id), first) = (invited("ann", :chief), signed_in("chief"))
    ann.send(Server.people.set_disabled(id_of(ann, "chief"), true))
    expect first.send(Server.people.list()) fails e and e.kind is :signed_out
    expect ann.send(Server.people.set_disabled(ann_id, true)) fails e and e.kind is :forbidden
  })
}
