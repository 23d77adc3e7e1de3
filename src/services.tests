import test_tabs { css }
import server/scenarios
import /share/entries { Desk }
import ./desks
import ./main { play }
import ./people
import ./register
import ./testing/accounts { invited, signed_in }
import ./testing/screens { pick }

with scenarios

test "the chief officer seats someone at a desk, and sends a service's files there" with test_tabs {
  play(() => {
    (chief, (_, ram_id)) = (signed_in("chief"), invited("ram"))
    tab = chief.open_tab("/catalog/desks")
    tab.click("Add a desk")
    tab.type("Name", "Records")
    pick(tab, "Who sits here", "ram")
    tab.click("Save")
    expect tab.texts(css("li small")) == ["ram"]

    tab.click("Services")
    tab.click("Add a service")
    tab.type("Name", "Passport")
    tab.click("Save")
    expect tab.is_visible("Choose at least one desk.")
    pick(tab, "Desks that have to answer", "Records")
    tab.click("Save")
    expect tab.texts(css("li small")) == ["Desks: Records"]

    chief.send(Server.people.set_disabled(ram_id, true))
    tab.visit("/catalog/desks")
    expect tab.is_visible("Nobody sits here")
    chief.send(Server.people.set_disabled(ram_id, false))
    expect signed_in("ram").send(Server.register.my_work()).desks.is_empty()
  })
}

test "a desk is removed only when no service uses it, and can't be chosen after that" {
  play(() => {
    chief = signed_in("chief")
    desk = chief.send(Server.desks.add(Desk { name: "Records" }))
    passport = Service { name: "Passport", desks: [desk] }
    _ = chief.send(Server.services.add(passport))
    listed = chief.send(Server.catalog.all())
    removing = Server.desks.remove(Seen.of(listed.desks[0]))
    expect chief.send(removing) fails e
      and e.message == "It can't be removed, since files for “Passport” go to it."

    chief.send(Server.services.remove(Seen.of(listed.services[0])))
    chief.send(removing)
    expect chief.send(Server.services.add(passport)) fails e
      and e.message == "One of those desks has been removed."
  })
}

test "withdrawing an invitation frees that person's seat" {
  play(() => {
    chief = signed_in("chief")
    chief.send(Server.people.invite("Anu", "anu@example.com", :officer))
    anu = chief.send(Server.catalog.all()).staff[0].id
    _ = chief.send(Server.desks.add(Desk { name: "Accounts", officers: [anu] }))
    chief.send(Server.people.withdraw(anu))
    expect chief.send(Server.catalog.all()).desks[0].details.officers.is_empty()
  })
}
