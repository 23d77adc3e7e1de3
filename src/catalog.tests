import server/scenarios
import ./account { signed_in }
import ./main { play }
import ./sample
import ./documents
import ./desks
import ./services

test "no two documents, desks or services have the same name, whatever their capitals"
    with scenarios {
  play(() => {
    chief = signed_in("chief")
    chief.send(Server.sample.load())
    for adding in [
      Server.documents.add(Document { name: "FEE VOUCHER", place: "ward" }),
      Server.desks.add(Desk { name: "records" }),
      Server.services.add(Service { name: " passport", desks: ["records"] }),
    ] {
      expect chief.send(adding) fails e and e.message == "That name is already on the list."
    }

    accounts = chief.send(Server.catalog.all()).desks[0]
    renaming = Edit.of(accounts.details, Desk { name: "RECORDS" })
    expect chief.send(Server.desks.update(accounts.id, renaming)) fails e
      and e.message == "That name is already on the list."
  })
}

test "a second space in a name doesn't make it another document" with scenarios {
  play(() => {
    chief = signed_in("chief")
    chief.send(Server.sample.load())
    adding = Server.documents.add(Document { name: "Fee  voucher", place: "bank" })
    expect chief.send(adding) fails e and e.message == "That name is already on the list."
  })
}

table Space | text: Str {
  plain     | " "
  double    | "  "
  tab       | "\t"
  no_break  | "\u{a0}"
}

table Word | text: Str | capitals: Str {
  ward     | "ward"    | "WARD"
  office   | "office"  | "Office"
  nepali   | "वडा"     | "वडा"
}

// Each word comes with whether it's in capitals, and the space after it.
type Typed = List<(Word, Bool, Space)> where 1 <= it.size <= 3

fn text_of(typed: Typed) -> Text {
  typed
    .map(
      ((word, is_loud, space)) => "{if is_loud { word.capitals } else { word.text }}{space.text}"
    )
    .join("")
}

test "two names clash just when they have the same words" (first: Typed, second: Typed) {
  rows: List<(Text, Text)> = [("first", text_of(first))]
  if first.map(it => it.0) == second.map(it => it.0) {
    expect check_name_is_free(rows, "second", text_of(second), name => name) fails _
  } else {
    expect check_name_is_free(rows, "second", text_of(second), name => name) succeeds
  }
}
