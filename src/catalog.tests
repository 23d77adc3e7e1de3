import test_tabs { css }
import server/scenarios { TestClient }
import ./desks
import ./documents
import ./main { play, play_on }
import ./places
import ./services
import ./testing/accounts { earlier_chief }
import ./testing/office { chief_with_sample, edit_document }

test "no two documents, desks or services have the same name, whatever their capitals"
    with scenarios {
  play(() => {
    chief = chief_with_sample()
    for adding in [
      Server.documents.add(Document { name: "FEE VOUCHER", place: "ward" }),
      Server.desks.add(Desk { name: "records" }),
      Server.services.add(Service { name: " passport", desks: ["records"] }),
    ] {
      expect chief.send(adding) fails e and e.message == "That name is already on the list."
    }

    accounts = chief.send(Server.catalog.all()).desks[0]
    renaming = Edit.of(accounts.details, Desk { name: "RECORDS" })
    expect chief.send(Server.desks.update(accounts.id, renaming)) fails e
      and e.message == "That name is already on the list."
  })
}

test "a second space in a name doesn't make it another document" with scenarios {
  play(() => {
    chief = chief_with_sample()
    adding = Server.documents.add(Document { name: "Fee  voucher", place: "bank" })
    expect chief.send(adding) fails e and e.message == "That name is already on the list."
  })
}

table Space | text: Str {
  plain     | " "
  double    | "  "
  tab       | "\t"
  no_break  | "\u{a0}"
}

table Word | text: Str | capitals: Str {
  ward     | "ward"    | "WARD"
  office   | "office"  | "Office"
  nepali   | "वडा"     | "वडा"
}

// Each word comes with whether it's in capitals, and the space after it.
type Typed = List<(Word, Bool, Space)> where 1 <= it.size <= 3

fn text_of(typed: Typed) -> Text {
  typed
    .map(
      ((word, is_loud, space)) => "{if is_loud { word.capitals } else { word.text }}{space.text}"
    )
    .join("")
}

test "two names clash just when they have the same words" (first: Typed, second: Typed) {
  rows: List<(Text, Text)> = [("first", text_of(first))]
  if first.map(it => it.0) == second.map(it => it.0) {
    expect check_name_is_free(rows, "second", text_of(second), name => name) fails _
  } else {
    expect check_name_is_free(rows, "second", text_of(second), name => name) succeeds
  }
}

fn rename(chief: TestClient, id: Str, name: Str, nepali_name: Str) {
  edit_document(chief, id, it => { it = Document { ..it, name, nepali_name } })
}

test "a name that a Nepali page gives to another of its kind is refused, and explained"
    with scenarios, test_tabs {
  play(() => {
    chief = chief_with_sample()
    rename(chief, "letter", "Ward recommendation", "सिफारिस")
    tab = chief.open_tab("/catalog/documents")
    tab.click("Edit School certificate")
    tab.type("Name in Nepali", " सिफारिस ")
    tab.click("Save")
    expect tab.is_visible(
      "A Nepali page would name this the same as “Ward recommendation”. Give it a Nepali name of its own."
    )

    _ = chief.send(Server.places.add(Place { name: "Notary", nepali_name: "सिफारिस" }))
    expect chief.send(Server.places.add(Place { name: "Court", nepali_name: "सिफारिस" })) fails e
      and e.message.contains("the same as “Notary”")

    rename(chief, "photos", "Passport photos", "")
    rename(chief, "voucher", "Tax receipt", "")
    expect rename(chief, "kinship", "Relationship certificate", "tax receipt") fails e
      and e.message.contains("the same as “Tax receipt”")
  })
}

// The last build that allowed it saved these. Its chief officer loaded the sample, and gave the
// recommendation and the school certificate one Nepali name. A file for a passport, with its three
// papers and those two, was then returned for a misspelt citizenship certificate.
const same_nepali_name = embed "fixtures/same_nepali_name/"

test "saved data with one Nepali name for two papers opens, and its slip lists both"
    with scenarios, test_tabs {
  play_on(same_nepali_name, () => {
    chief = earlier_chief()
    expect chief.open_tab("/files/1/slips/1?lang=ne").texts(css(".take-along"))
      == ["साथमा लैजानुहोस्: नागरिकताको प्रमाणपत्र (त्रुटि भएको प्रति), सिफारिस, सिफारिस"]

    // The pair doesn't hold up the rest of the catalog, and either can be renamed.
    rename(chief, "voucher", "Tax receipt", "")
    rename(chief, "schooling", "School certificate", "शैक्षिक प्रमाणपत्र")
  })
}

type Kind = document | place | service

// With no Nepali name, it has a blank one.
data Naming { name: (Word, Bool, Space), nepali_name: (Word, Bool, Space)?, blank: Space? }
type Namings = List<Naming> where 2 <= it.size <= 4

fn add_named(chief: TestClient, kind: Kind, naming: Naming) {
  name = text_of([naming.name])
  nepali_name = naming.nepali_name.map(it => text_of([it])) else Text(naming.blank?.text else "")
  _ = match kind {
    :document => chief.send(Server.documents.add(Document { name, nepali_name, place: "bank" }))
    :place => chief.send(Server.places.add(Place { name, nepali_name }))
    :service => chief.send(Server.services.add(Service { name, nepali_name, desks: ["records"] }))
  }
}

test "something is refused just when a page in either language has one of its kind by that name" (
  namings: Namings,
) with scenarios {
  set_time_limit(5m)
  play(() => {
    chief = chief_with_sample()
    for kind in Kind.all {
      var in_english = List<Word>(), in_nepali = List<Word>()
      for naming in namings {
        (english, nepali) = (naming.name.0, (naming.nepali_name else naming.name).0)
        if in_english.has(english) or in_nepali.has(nepali) {
          expect add_named(chief, kind, naming) fails e and e.kind is :invalid
        } else {
          add_named(chief, kind, naming)
          in_english.push(english)
          in_nepali.push(nepali)
        }
      }
    }
  })
}
