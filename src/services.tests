import test_tabs { css }
import server/scenarios
import ./main { play }
import ./people
import ./register
import ./testing/accounts { invited, signed_in }
import ./testing/screens { pick }

with scenarios

test "the chief officer seats someone at a desk, and sends a service's files there" with test_tabs {
  play(() => {
    (chief, (_, ram_id)) = (signed_in("chief"), invited("ram"))
    tab = chief.open_tab("/catalog/desks")
    tab.click("Add a desk")
    tab.type("Name", "Records")
    pick(tab, "Who sits here", "ram")
    tab.click("Save")
    expect tab.texts(css("li small")) == ["ram"]

    tab.click("Services")
    tab.click("Add a service")
    tab.type("Name", "Passport")
    tab.click("Save")
    expect tab.is_visible("Choose at least one desk.")
    pick(tab, "Desks that have to answer", "Records")
    tab.click("Save")
    expect tab.texts(css("li small")) == ["Desks: Records"]

    chief.send(Server.people.set_disabled(ram_id, true))
    tab.visit("/catalog/desks")
    expect tab.is_visible("Nobody sits here")
    chief.send(Server.people.set_disabled(ram_id, false))
    expect signed_in("ram").send(Server.register.my_work()).desks.is_empty()
  })
}
