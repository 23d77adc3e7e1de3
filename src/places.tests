import test_tabs { css }
import server/scenarios
import ./main { play }
import ./testing/accounts { invited, signed_in }

with scenarios

test "the chief officer adds, edits and removes places" with test_tabs {
  play(() => {
    tab = signed_in("chief").open_tab("/catalog/places")
    expect tab.is_visible("No places are listed yet.")
    for name in ["Ward office", "bank"] {
      tab.click("Add a place")
      tab.type("Name", name)
      tab.click("Save")
    }

    expect tab.texts(css("li strong")) == ["bank", "Ward office"]
    tab.click("Edit Ward office")
    tab.type("Name", "BANK")
    tab.click("Save")
    expect tab.is_visible("That name is already on the list.")
    tab.type("Name", "Ward 4 office")
    tab.click("Save")
    tab.click("Remove bank")
    tab.click("Remove")
    expect tab.texts(css("li strong")) == ["Ward 4 office"]
  })
}

test "nobody else adds a place" {
  play(() => {
    expect invited("bo", :clerk).0.send(Server.places.add(Place { name: "Bank" })) fails e
      and e.message == "Only the chief officer can change the catalog."
  })
}
