import calls { Edit }
import test_tabs { css }
import server/scenarios
import /share/entries { Office }
import ./catalog
import ./main { play }
import ./testing/accounts { invited, signed_in }

test "the chief officer of a new office loads the sample, once, and names the office"
    with scenarios, test_tabs {
  play(() => {
    (chief, (clerk, _)) = (signed_in("chief"), invited("kamala", :clerk))
    expect not clerk.open_tab("/").is_visible("Start from a sample")
    expect clerk.send(Server.sample.load()) fails e and e.kind is :forbidden

    tab = chief.open_tab("/")
    tab.click("Start from a sample")
    expect tab.count(css("tbody tr")) == 10
    expect chief.send(Server.sample.load()) fails e and e.message.contains("an empty catalog")

    tab.click("Office")
    tab.type("Name", "District Administration Office, Jumla")
    tab.click("Save")
    expect clerk.send(Server.catalog.all()).office.name == "District Administration Office, Jumla"
  })
}

test "loading the sample chooses its district office, and keeps the office's other details"
    with scenarios {
  play(() => {
    chief = signed_in("chief")
    office = Office { name: "Jumla", phone: "087-520012" }
    _ = chief.send(Server.catalog.update_office(Edit.of(Office {}, office)))
    chief.send(Server.sample.load())
    expect chief.send(Server.catalog.all()).office == Office { ..office, place: "district" }
  })
}
