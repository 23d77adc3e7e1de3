import tasks
import test_tabs { BrowserTab, css }
import server/scenarios { TestClient, wait }
import /share/entries { Office }
import ./main { play }
import ./testing/accounts { invited, signed_in }
import ./testing/office { chief_with_sample, choose_office, choosing, staffed_office }

with scenarios

test "the chief officer adds, edits and removes places" with test_tabs {
  play(() => {
    tab = signed_in("chief").open_tab("/catalog/places")
    expect tab.is_visible("No places are listed yet.")
    for name in ["Ward office", "bank"] {
      tab.click("Add a place")
      tab.type("Name", name)
      tab.click("Save")
    }

    expect tab.texts(css("li strong")) == ["bank", "Ward office"]
    tab.click("Edit Ward office")
    tab.type("Name", "BANK")
    tab.click("Save")
    expect tab.is_visible("That name is already on the list.")
    tab.type("Name", "Ward 4 office")
    tab.click("Save")
    tab.click("Remove bank")
    tab.click("Remove")
    expect tab.texts(css("li strong")) == ["Ward 4 office"]
  })
}

test "nobody else adds a place" {
  play(() => {
    expect invited("bo", :clerk).0.send(Server.places.add(Place { name: "Bank" })) fails e
      and e.message == "Only the chief officer can change the catalog."
  })
}

const choice = "Which place is this office"

fn choose_on_screen(tab: BrowserTab, name: Str) {
  tab.visit("/catalog/office")
  tab.type(choice, name)
  tab.click("Save")
  tab.click("Places")
}

fn shown_as_office(tab: BrowserTab) -> List<Text> {
  rows = tab.texts(css("li")).filter(row => row.ends_with("This office"))
  tab.texts(css("li strong")).filter(name => rows.any(row => row.starts_with(name)))
}

test "the chosen place is shown, keeps the choice when it's renamed, and can't be removed"
    with test_tabs {
  play(() => {
    chief = chief_with_sample()
    tab = chief.open_tab("/catalog/places")
    expect shown_as_office(tab) == ["District office"]
    tab.click("Add a place")
    tab.type("Name", "Area office")
    tab.click("Save")
    choose_on_screen(tab, "Area office")
    expect shown_as_office(tab) == ["Area office"]

    tab.click("Remove Area office")
    tab.click("Remove")
    expect tab.is_visible("It can't be removed, since it's chosen as this office.")
    tab.click("Edit Area office")
    tab.type("Name", "Area administration office")
    tab.click("Save")
    expect shown_as_office(tab) == ["Area administration office"]

    choose_on_screen(tab, "District office")
    tab.click("Remove Area administration office")
    tab.click("Remove")
    expect shown_as_office(tab) == ["District office"] and tab.count(css("li strong")) == 7

    choose_on_screen(tab, "None")
    expect shown_as_office(tab).is_empty() and chief.send(Server.catalog.all()).office.place is none
  })
}

test "other staff see which place is this office, and can't change it" with test_tabs {
  play(() => {
    team = staffed_office()
    for other in [copy team.clerk, copy team.rita] {
      tab = other.open_tab("/catalog/office")
      expect tab.value(choice) == "district" and tab.is_disabled(choice)
      tab.click("Places")
      expect shown_as_office(tab) == ["District office"]
      expect choose_office(other, "ward") fails e and e.kind is :forbidden
    }
  })
}

fn add_area_office(chief: TestClient) -> Entry<Place> {
  details = Place { name: "Area office" }
  Entry { id: chief.send(Server.places.add(details)), details }
}

test "a place that's removed while the office's form is open can't be chosen" with test_tabs {
  play(() => {
    chief = signed_in("chief")
    area = add_area_office(chief)
    tab = chief.open_tab("/catalog/office")
    tab.type(choice, "Area office")
    tab.type("Phone", "087-520012")
    chief.send(Server.places.remove(Seen.of(area)))
    expect choose_office(chief, area.id) fails e
      and e.message == "Choose a place that's on the list."

    wait(20s)
    tab.click("Save")
    expect tab.texts(css("option")) == ["None", "No longer listed"]
    expect tab.is_visible("Choose a place that's on the list.")
    tab.type(choice, "None")
    tab.click("Save")
    expect chief.send(Server.catalog.all()).office == Office { phone: "087-520012" }
  })
}

test "when a place is chosen and removed at once, just one of those gets through" {
  play(() => {
    chief = signed_in("chief")
    area = add_area_office(chief)
    (choose, remove) = (choosing(chief, area.id), Server.places.remove(Seen.of(area)))
    replies = simulate(only: [], () => tasks.map_index(2, i => {
      if i == 0 { chief.post_call(choose) } else { chief.post_call(remove) }
    }))

    listed = chief.send(Server.catalog.all())
    is_chosen = listed.office.place == area.id
    expect replies.map(reply => reply.status()) == if is_chosen { [200, 400] } else { [400, 200] }
    expect listed.places.has(area) == is_chosen
  })
}
