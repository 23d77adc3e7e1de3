import test_tabs { css, open_tab }
import server/scenarios { checkpoint }
import /share/entries { Desk }
import ./catalog
import ./main { play }
import ./testing/accounts { account_of, invited, mailed_code, signed_in, signed_in_by_link }
import ./testing/office { chief_with_sample, seat }
import ./testing/ready_files { all_four }
import ./testing/visits { open_file }

test "the chief officer invites someone, renames them, changes their role and disables them"
    with scenarios, test_tabs {
  play(() => {
    (tab, since) = (signed_in("chief").open_tab("/"), checkpoint())
    tab.click("People")
    tab.type("Their name", "ann")
    tab.type("Their email", "ann@example.com")
    tab.type("Their role", "Chief officer")
    tab.click("Invite")

    ann = signed_in_by_link("ann", since)
    expect ann.send(Server.people.list()).size == 2
    tab.click("Manage ann@example.com")
    tab.click("Rename")
    tab.type("Name", "Anju Rai")
    tab.click("Save")
    expect ann.send(Server.account.me()).name == "Anju Rai"
    tab.click("Manage ann@example.com")
    tab.click("Clerk")
    expect ann.send(Server.people.list()) fails e and e.kind is :forbidden
    tab.click("Manage ann@example.com")
    tab.click("Disable")
    expect ann.send(Server.people.list()) fails e and e.kind is :signed_out
  })
}

test "a clerk can't invite anyone, or change an account" with scenarios {
  play(() => {
    ((ann, ann_id), (_, bo_id)) = (invited("ann", :clerk), invited("bo"))
    inviting = Server.people.invite("cy", "cy@example.com", :officer)
    expect ann.send(inviting) fails e and e.kind is :forbidden
    expect ann.send(Server.people.set_role(ann_id, :chief)) fails e and e.kind is :forbidden
    expect ann.send(Server.people.set_disabled(bo_id, true)) fails e and e.kind is :forbidden
  })
}

test "a chief officer can disable another, even the first, but not themselves" with scenarios {
  play(() => {
    ((ann, ann_id), first) = (invited("ann", :chief), signed_in("chief"))
    ann.send(Server.people.set_disabled(account_of(ann, "chief").id, true))
    expect first.send(Server.people.list()) fails e and e.kind is :signed_out
    expect ann.send(Server.people.set_disabled(ann_id, true)) fails e and e.kind is :forbidden
  })
}

test "withdrawing an invitation frees that person's seat" with scenarios {
  play(() => {
    chief = signed_in("chief")
    chief.send(Server.people.invite("Anu", "anu@example.com", :officer))
    anu = chief.send(Server.catalog.all()).staff[0].id
    _ = chief.send(Server.desks.add(Desk { name: "Accounts", officers: [anu] }))
    chief.send(Server.people.withdraw(anu))
    expect chief.send(Server.catalog.all()).desks[0].details.officers.is_empty()
  })
}

test "a withdrawn invitation leaves a desk with nobody, and its link no longer works"
    with scenarios, test_tabs {
  play(() => {
    (chief, since) = (chief_with_sample(), checkpoint())
    chief.send(Server.people.invite("Ravi", "ravi@example.com", :officer))
    code = mailed_code("ravi", since)
    seat(chief, account_of(chief, "ravi").id, "records")
    tab = chief.open_tab("/files/{open_file(chief, "Sita", "duplicate", all_four)}")
    records = css(".desk[aria-label=Records] small")
    expect tab.texts(records) == ["Waiting for Ravi"]

    tab.click("People")
    tab.click("Manage ravi@example.com")
    tab.click("Withdraw the invitation")
    expect tab.texts(css("li strong")) == ["Chief officer"]
    tab.visit("/files/1")
    expect tab.texts(records) == ["Nobody sits here. Ask the chief officer to seat someone."]

    ravi = open_tab("/reset#{code}", browser: "phone")
    ravi.type("Password", "a-password")
    ravi.click("Set password")
    expect ravi.is_visible("This link has been used or has expired.")
  })
}
