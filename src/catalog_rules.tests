// These tests break each rule on purpose. The mutations never do, so nothing else would notice if a
// rule were weakened.
import /share/entries { Correction, Document }
import ./testing/verdicts { broken_by }

test "no document requires itself" {
  circular = Document { name: "Birth", place: "ward", requires: [each("birth", "letter")] }
  expect broken_by("chief", db => db.documents.put("birth", circular))
    == "no document requires itself"
}

fn broken_by_correcting_birth(correction: Correction) -> Text? {
  birth = Document { name: "Birth", place: "ward", correction }
  broken_by("chief", db => db.documents.put("birth", birth))
}

test "a correction makes no circle, and refers only to what exists" {
  expect broken_by_correcting_birth(Correction { place: "ward", requires: ["photo"] }) is none
  expect broken_by_correcting_birth(Correction {
    place: "ward",
    requires: [each("birth", "permit")],
  }) == "no document requires itself"

  for loose in [Correction { place: "bank" }, Correction { place: "ward", requires: ["deed"] }] {
    expect broken_by_correcting_birth(loose) == "whatever the catalog refers to exists"
  }
}

test "whatever the catalog refers to exists" {
  rule = "whatever the catalog refers to exists"
  expect broken_by("chief", db => db.places.remove("ward")) == rule
  expect broken_by("chief", db => db.documents.remove("birth")) == rule
  expect broken_by("chief", db => db.documents.remove("permit")) is none
  expect broken_by("chief", db => {
    for id in ["permit", "visa", "letter"] { db.documents.remove(id) }
  }) == rule

  expect broken_by("chief", db => db.desks.remove("records")) == rule
  expect broken_by("chief", db => db.names.remove("ram")) == rule
  expect broken_by("chief", db => { db.office.place = "bank" }) == rule
}
