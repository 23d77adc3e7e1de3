// These tests break each rule in `State.rules` on purpose. The mutations never do, so nothing else
// would notice if a rule were weakened or removed.
import /share/entries { Correction }
import ./testing/small_office { small_office }
import ./testing/verdicts { broken_rule }

fn broken_by(user_id: Str, make_edit: fn(edit State)) -> Text? {
  broken_rule(small_office(), user_id, make_edit)
}

test "only the chief officer can set someone else's name" {
  expect broken_by(each("ann", "chief"), db => db.names.put("ann", "Ann")) is none
  expect broken_by("clerk", db => db.names.put("ann", "Ann")) is not none
}

test "only the chief officer changes the catalog" {
  part = each(CatalogPart.all)
  expect broken_by("chief", db => change_catalog(edit db, part)) is none
  expect broken_by("clerk", db => change_catalog(edit db, part))
    == "only the chief officer changes the catalog"
}

type CatalogPart = office | office_place | places | documents | desks | services

fn change_catalog(edit db: State, part: CatalogPart) {
  match part {
    :office => db.office.phone = "087-520012"
    :office_place => db.office.place = "ward"
    :places => db.places.put("bank", Place { name: "Bank" })
    :documents => db.documents.remove("photo")
    :desks => db.desks.put("legal", Desk { name: "Legal" })
    :services => db.services.remove("card")
  }
}

test "nobody else can take a seat at a desk" {
  seated = Desk { name: "records", officers: ["anu"] }
  expect broken_by("anu", db => db.desks.put("records", seated))
    == "only the chief officer changes the catalog"
}

test "no document requires itself" {
  circular = Document { name: "Birth", place: "ward", requires: [each("birth", "letter")] }
  expect broken_by("chief", db => db.documents.put("birth", circular))
    == "no document requires itself"
}

fn broken_by_correcting_birth(correction: Correction) -> Text? {
  birth = Document { name: "Birth", place: "ward", correction }
  broken_by("chief", db => db.documents.put("birth", birth))
}

test "a correction makes no circle, and refers only to what exists" {
  expect broken_by_correcting_birth(Correction { place: "ward", requires: ["photo"] }) is none
  expect broken_by_correcting_birth(Correction {
    place: "ward",
    requires: [each("birth", "permit")],
  }) == "no document requires itself"

  for loose in [Correction { place: "bank" }, Correction { place: "ward", requires: ["deed"] }] {
    expect broken_by_correcting_birth(loose) == "whatever the catalog refers to exists"
  }
}

test "whatever the catalog refers to exists" {
  rule = "whatever the catalog refers to exists"
  expect broken_by("chief", db => db.places.remove("ward")) == rule
  expect broken_by("chief", db => db.documents.remove("birth")) == rule
  expect broken_by("chief", db => db.documents.remove("permit")) is none
  expect broken_by("chief", db => {
    for id in ["permit", "visa", "letter"] { db.documents.remove(id) }
  }) == rule

  expect broken_by("chief", db => db.desks.remove("records")) == rule
  expect broken_by("chief", db => db.names.remove("ram")) == rule
  expect broken_by("chief", db => { db.office.place = "bank" }) == rule
}
