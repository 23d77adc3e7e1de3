// These tests break each rule on purpose. The mutations never do, so nothing else would notice if a
// rule were weakened.
import /share/entries { Desk, Place }
import ./case_file { Answer }
import ./procedure
import ./testing/small_office { at, new_file, objected, returned, small_office }
import ./testing/verdicts { broken_by, broken_rule, verdict }

test "only the chief officer can set someone else's name" {
  expect broken_by(each("ann", "chief"), db => db.names.put("ann", "Ann")) is none
  expect broken_by("clerk", db => db.names.put("ann", "Ann")) is not none
}

test "only the chief officer changes the catalog" {
  part = each(CatalogPart.all)
  expect broken_by("chief", db => change_catalog(edit db, part)) is none
  expect broken_by("clerk", db => change_catalog(edit db, part))
    == "only the chief officer changes the catalog"
}

type CatalogPart = office | office_place | places | documents | desks | services

fn change_catalog(edit db: State, part: CatalogPart) {
  match part {
    :office => db.office.phone = "087-520012"
    :office_place => db.office.place = "ward"
    :places => db.places.put("bank", Place { name: "Bank" })
    :documents => db.documents.remove("photo")
    :desks => db.desks.put("legal", Desk { name: "Legal" })
    :services => db.services.remove("card")
  }
}

test "nobody else can take a seat at a desk" {
  seated = Desk { name: "records", officers: ["anu"] }
  expect broken_by("anu", db => db.desks.put("records", seated))
    == "only the chief officer changes the catalog"
}

test "only a clerk does the counter's work" {
  expect verdict("ram", objected(), returned(objected())).contains("only a clerk")
  expect verdict("ram", new_file(), CaseFile { ..new_file(), new_papers: [] })
    .contains("only a clerk")
  expect broken_rule(small_office(), "ram", db => db.files.put(1, new_file()))
    == "only a clerk does the counter's work"
}

test "nobody answers for a desk unless they sit at it" {
  var cleared = new_file()
  procedure.answer(edit cleared, "records", [], "ram", "Ram", at)
  expect verdict("ram", new_file(), cleared) == ""
  other = each("anu", "clerk", "chief")
  expect verdict(other, new_file(), cleared).contains("unless they sit at it")
  expect verdict(other, cleared, new_file()).contains("unless they sit at it")
}

test "a desk answers in the caller's name, about the present papers of a file in the office" {
  fair = Answer { objections: [], new_papers: ["birth"], by: "ram", by_name: "Ram", at }
  expect answer_verdict(objected(), fair) == ""

  rule = "a desk answers in the caller's name"
  expect answer_verdict(objected(), Answer { ..fair, by: "anu" }).contains(rule)
  expect answer_verdict(objected(), Answer { ..fair, by_name: each(none, some("Anu")) })
    .contains(rule)
  expect answer_verdict(objected(), Answer { ..fair, new_papers: ["letter"] }).contains(rule)
  expect answer_verdict(returned(objected()), fair).contains(rule)
}

fn answer_verdict(was: CaseFile, answer: Answer) -> Text {
  var now = copy was
  now.answers["records"] = answer
  verdict("ram", was, now)
}
