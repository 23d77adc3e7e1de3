import test_tabs
import server/scenarios { checkpoint }
import /share/entries { Desk }
import ./catalog
import ./main { play }
import ./testing/accounts { account_of, invited, signed_in, signed_in_by_link }

test "the chief officer invites someone, renames them, changes their role and disables them"
    with scenarios, test_tabs {
  play(() => {
    (tab, since) = (signed_in("chief").open_tab("/"), checkpoint())
    tab.click("People")
    tab.type("Their name", "ann")
    tab.type("Their email", "ann@example.com")
    tab.type("Their role", "Chief officer")
    tab.click("Invite")

    ann = signed_in_by_link("ann", since)
    expect ann.send(Server.people.list()).size == 2
    tab.click("Manage ann@example.com")
    tab.click("Rename")
    tab.type("Name", "Anju Rai")
    tab.click("Save")
    expect ann.send(Server.account.me()).name == "Anju Rai"
    tab.click("Manage ann@example.com")
    tab.click("Clerk")
    expect ann.send(Server.people.list()) fails e and e.kind is :forbidden
    tab.click("Manage ann@example.com")
    tab.click("Disable")
    expect ann.send(Server.people.list()) fails e and e.kind is :signed_out
  })
}

test "a clerk can't invite anyone, or change an account" with scenarios {
  play(() => {
    ((ann, ann_id), (_, bo_id)) = (invited("ann", :clerk), invited("bo"))
    inviting = Server.people.invite("cy", "cy@example.com", :officer)
    expect ann.send(inviting) fails e and e.kind is :forbidden
    expect ann.send(Server.people.set_role(ann_id, :chief)) fails e and e.kind is :forbidden
    expect ann.send(Server.people.set_disabled(bo_id, true)) fails e and e.kind is :forbidden
  })
}

test "a chief officer can disable another, even the first, but not themselves" with scenarios {
  play(() => {
    ((ann, ann_id), first) = (invited("ann", :chief), signed_in("chief"))
    ann.send(Server.people.set_disabled(account_of(ann, "chief").id, true))
    expect first.send(Server.people.list()) fails e and e.kind is :signed_out
    expect ann.send(Server.people.set_disabled(ann_id, true)) fails e and e.kind is :forbidden
  })
}

test "withdrawing an invitation frees that person's seat" with scenarios {
  play(() => {
    chief = signed_in("chief")
    chief.send(Server.people.invite("Anu", "anu@example.com", :officer))
    anu = chief.send(Server.catalog.all()).staff[0].id
    _ = chief.send(Server.desks.add(Desk { name: "Accounts", officers: [anu] }))
    chief.send(Server.people.withdraw(anu))
    expect chief.send(Server.catalog.all()).desks[0].details.officers.is_empty()
  })
}
