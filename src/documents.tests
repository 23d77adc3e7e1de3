import test_tabs { BrowserTab, css }
import server/scenarios { TestClient, wait }
import /share/entries { Correction, Place }
import ./main { play }
import ./places
import ./testing/accounts { invited, signed_in }
import ./testing/office { chief_with_sample, entry_for, set_correction, staffed_office }
import ./testing/ready_files { objected_file }
import ./testing/screens { pick }
import ./testing/visits { open_file, returning }

with scenarios

test "the chief officer lists a document, its place and what's needed to get it" with test_tabs {
  play(() => {
    chief = signed_in("chief")
    _ = add_chain(chief)
    tab = chief.open_tab("/catalog/documents")
    tab.click("Add a document")
    tab.type("Name", "Passport")
    tab.type("Where it's issued", "Ward office")
    pick(tab, "Documents needed to get it", "Citizenship")
    pick(tab, "Documents needed to get it", "Birth")
    tab.click("Save")
    expect tab.texts(css("tbody td:nth-child(1)")) == ["Birth", "Citizenship", "Letter", "Passport"]
    expect tab.texts(css("tbody td:nth-child(3)"))
      == ["Nothing", "Letter", "Birth", "Citizenship, Birth"]

    reader = invited("bo").0.open_tab("/catalog/documents")
    expect reader.is_visible("Passport") and not reader.is_visible("Edit Passport")
  })
}

test "a circle of requirements is refused, and explained" with test_tabs {
  play(() => {
    chief = signed_in("chief")
    birth = add_chain(chief)[0]
    tab = chief.open_tab("/catalog/documents")
    tab.click("Edit Birth")
    pick(tab, "Documents needed to get it", "Citizenship")
    tab.click("Save")
    expect tab.is_visible("“Citizenship” already needs “Birth”, so nobody could get either.")

    own = Edit.of(birth.details, Document { ..birth.details, requires: [birth.id] })
    expect chief.send(Server.documents.update(birth.id, own)) fails e
      and e.message == "A document can't be needed to get itself."
  })
}

test "a document or a place is removed only when nothing needs it" {
  play(() => {
    chief = signed_in("chief")
    [_, citizenship, letter] = add_chain(chief) else never
    ward = chief.send(Server.catalog.all()).places[0]
    expect chief.send(Server.places.remove(Seen.of(ward))) fails e
      and e.message == "It can't be removed, since it issues “Birth”."
    expect chief.send(Server.documents.remove(Seen.of(letter))) fails e
      and e.message == "It can't be removed, since it's needed to get “Citizenship”."
    chief.send(Server.documents.remove(Seen.of(citizenship)))
    chief.send(Server.documents.remove(Seen.of(letter)))
  })
}

// What the list says about correcting the birth certificate, the birth report and citizenship.
fn first_corrections(tab: BrowserTab) -> List<Text> { tab.texts(css("tbody td:nth-child(4)"))[..3] }

test "the chief officer gives a document a correction, changes it and removes it" with test_tabs {
  play(() => {
    chief = chief_with_sample()
    tab = chief.open_tab("/catalog/documents")
    expect first_corrections(tab) == [
      "Ward office, showing School certificate",
      "No correction",
      "District office, showing Ward recommendation, School certificate",
    ]

    tab.click("Edit Birth report")
    tab.click("A faulty copy can be corrected")
    tab.type("Where it's corrected", "Health post")
    tab.click("Save")
    expect first_corrections(tab)[1] == "Health post"

    tab.click("Edit Birth report")
    pick(tab, "Other documents to show there", "Passport photos")
    tab.type("Advice to print for a correction", "Ask for the register.")
    tab.click("Save")
    expect entry_for(chief, "birth_report").details.correction
      == Correction { place: "health_post", requires: ["photos"], advice: "Ask for the register." }
    expect tab.is_visible("Ask for the register.")

    tab.click("Edit Birth report")
    tab.click("A faulty copy can be corrected")
    tab.click("Save")
    expect first_corrections(tab)[1] == "No correction"
  })
}

test "no document may need itself, through any mix of issuing and correcting" {
  play(() => {
    chief = chief_with_sample()
    expect set_correction(chief, "birth", Correction { place: "ward", requires: ["birth"] }) fails e
      and e.message.contains("its own correction")
    expect set_correction(chief, "birth", Correction {
      place: "ward",
      requires: ["citizenship"],
    }) fails e
      and e.message.starts_with("“Citizenship certificate” already needs “Birth certificate”")
    expect set_correction(chief, "schooling", Correction {
      place: "school",
      requires: ["birth"],
    }) fails e and e.message.ends_with("would make a circle.")

    was = entry_for(chief, "schooling").details
    issuing =
      Server.documents.update("schooling", Edit.of(was, Document { ..was, requires: ["birth"] }))
    expect chief.send(issuing) fails e
      and e.message
        == "“Birth certificate” already needs “School certificate”, to be issued or corrected, so that would make a circle."
    set_correction(chief, "birth", none)
    _ = chief.send(issuing)
  })
}

test "a correction names only what's listed, which then can't be removed" {
  play(() => {
    chief = chief_with_sample()
    (town, deed) = (Place { name: "Municipality" }, Document { name: "Deed", place: "ward" })
    place = Entry { id: chief.send(Server.places.add(town)), details: town }
    document = Entry { id: chief.send(Server.documents.add(deed)), details: deed }
    set_correction(chief, "letter", Correction { place: place.id, requires: [document.id] })
    expect chief.send(Server.places.remove(Seen.of(place))) fails e
      and e.message == "It can't be removed, since it corrects “Ward recommendation”."
    expect chief.send(Server.documents.remove(Seen.of(document))) fails e
      and e.message == "It can't be removed, since it's needed to correct “Ward recommendation”."

    set_correction(chief, "letter", none)
    chief.send(Server.places.remove(Seen.of(place)))
    chief.send(Server.documents.remove(Seen.of(document)))
    expect set_correction(chief, "letter", Correction { place: place.id }) fails e
      and e.message == "Choose a place that's on the list."
    expect set_correction(chief, "letter", Correction {
      place: "ward",
      requires: [document.id],
    }) fails e and e.message == "One of those documents has been removed from the catalog."
  })
}

// Lists three documents that each require the one before, and returns them in alphabetical order.
fn add_chain(chief: TestClient) -> List<Entry<Document>> {
  place = chief.send(Server.places.add(Place { name: "Ward office" }))
  var requires = List<Text>()
  for name in ["Birth", "Letter", "Citizenship"] {
    requires = [chief.send(Server.documents.add(Document { name, place, requires }))]
  }

  chief.send(Server.catalog.all()).documents
}

// Runs `choose`, in which someone picks a document called Deed, and then removes that document.
fn choose_and_remove(chief: TestClient, choose: fn()) {
  details = Document { name: "Deed", place: "ward" }
  id = chief.send(Server.documents.add(details))
  wait(20s)
  choose()
  chief.send(Server.documents.remove(Seen.of(Entry { id, details })))
  wait(20s)
}

test "a clerk can untick a paper that's been removed from the catalog, and open the file"
    with test_tabs {
  play(() => {
    chief = chief_with_sample()
    tab = chief.open_tab("/files/new")
    tab.type("Applicant's name", "Sita")
    tab.type("Applying for", "Passport")
    choose_and_remove(chief, () => {
      tab.click("Another document…")
      tab.click("Deed")
    })

    tab.click("Send to the desks")
    expect tab.is_visible("That document has been removed from the catalog.")
    expect tab.is_visible("No longer listed")
    tab.click("No longer listed")
    tab.click("Send to the desks")
    expect tab.address() == "/files/1"
  })
}

// The other forms in which documents are chosen, with the clicks that open each.
table Form   | address: Str         | clicks: List<Text>             | picker: Str? {
  take_in    | "/files/1"           | ["The applicant is back"]      | none
  correction | "/files/1"           | ["More", "Correct the papers"] | none
  document   | "/catalog/documents" | ["Edit Fee voucher"]           | "Documents needed to get it"
  service    | "/catalog/services"  | ["Edit Passport"]              | "Documents to bring"
}

test "each form shows a choice that's no longer listed, and is saved once that's taken off"
    with test_tabs {
  form = each(Form.all)
  play(() => {
    team = staffed_office()
    number = objected_file(team)
    if form is :take_in { team.clerk.send(returning(team.clerk, number)) }
    tab = team.chief.open_tab(form.address)
    choose_and_remove(team.chief, () => {
      for target in form.clicks { tab.click(target) }
      if form.picker is some(field) {
        pick(tab, field, "Deed")
      } else {
        tab.click("Another document…")
        tab.click("Deed")
      }
    })

    expect tab.has_text(css("dialog"), "No longer listed")
    tab.click(if form.picker is none { "No longer listed" } else { "Remove: No longer listed" })
    tab.click(css("dialog button.primary"))
    expect tab.count(css("dialog")) == 0
  })
}

test "a desk's button doesn't count an objection to a document that's no longer listed"
    with test_tabs {
  play(() => {
    team = staffed_office()
    tab = team.vinod.open_tab(
      "/files/{open_file(team.clerk, "Sita", "passport", "")}/desks/verification"
    )
    choose_and_remove(team.chief, () => {
      tab.click("Ask for another document…")
      tab.click("Deed")
    })

    expect tab.texts(css("form button.primary")) == ["Clear this file"]
  })
}
