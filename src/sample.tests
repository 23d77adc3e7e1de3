// Most scenes start from `staffed_office`.
import calls { Edit }
import test_tabs { css }
import server/scenarios { TestClient }
import /share/entries { Office }
import ./account { signed_in }
import ./catalog
import ./desks
import ./main { play }
import ./people { invited }

// Vinod sits at Verification, Rita at Records and Anu at Accounts. Kamala is the clerk.
pub data Team {
  chief: TestClient,
  clerk: TestClient,
  vinod: TestClient,
  rita: TestClient,
  anu: TestClient,
}

pub fn staffed_office() -> Team {
  chief = signed_in("chief")
  chief.send(Server.sample.load())
  Team {
    clerk: invited("kamala", :clerk).0,
    vinod: seated(chief, "vinod", "verification"),
    rita: seated(chief, "rita", "records"),
    anu: seated(chief, "anu", "accounts"),
    chief,
  }
}

// Invites a desk officer, who replaces whoever sat at that desk.
pub fn seated(chief: TestClient, name: Str, desk_id: Str) -> TestClient {
  (officer, id) = invited(name)
  seat(chief, id, desk_id)
  officer
}

pub fn seat(chief: TestClient, id: Str, desk_id: Str) {
  desk =
    (chief.send(Server.catalog.all()).desks.first_where(it => it.id == desk_id) else never).details
  _ = chief.send(Server.desks.update(desk_id, Edit.of(desk, Desk { ..desk, officers: [id] })))
}

test "the chief officer of a new office loads the sample, once, and names the office"
    with scenarios, test_tabs {
  play(() => {
    (chief, (clerk, _)) = (signed_in("chief"), invited("kamala", :clerk))
    expect not clerk.open_tab("/").is_visible("Start from a sample")
    expect clerk.send(Server.sample.load()) fails e and e.kind is :forbidden

    tab = chief.open_tab("/")
    tab.click("Start from a sample")
    expect tab.count(css("tbody tr")) == 10
    expect chief.send(Server.sample.load()) fails e and e.message.contains("an empty catalog")

    tab.click("Office")
    tab.type("Name", "District Administration Office, Jumla")
    tab.click("Save")
    expect clerk.send(Server.catalog.all()).office.name == "District Administration Office, Jumla"
  })
}

test "loading the sample chooses its district office, and keeps the office's other details"
    with scenarios {
  play(() => {
    chief = signed_in("chief")
    office = Office { name: "Jumla", phone: "087-520012" }
    _ = chief.send(Server.catalog.update_office(Edit.of(Office {}, office)))
    chief.send(Server.sample.load())
    expect chief.send(Server.catalog.all()).office == Office { ..office, place: "district" }
  })
}
