import /share/entries { Correction, Document }
import ./testing/values { documents_of, ids }

fn planned(
  documents: Documents,
  wanted: [DocumentId],
  in_hand: [DocumentId],
  correctable: [DocumentId] = [],
  office: PlaceId? = none,
) -> List<DocumentId> {
  var places = Map<PlaceId, Place>()
  for _, document in documents { places[document.place] = Place { name: document.place } }
  plan(documents, places, office, wanted, in_hand, correctable: correctable).map(step => step.id)
}

fn for_a_passport() -> Documents {
  documents_of([
    ("national-id", "district", "citizenship photo"),
    ("citizenship", "district", "letter photo"),
    ("letter", "ward", "birth photo"),
    ("birth", "ward", ""),
    ("photo", "studio", ""),
  ])
}

test "nothing wanted is no journey" { expect planned(for_a_passport(), [], []).is_empty() }

test "the photo comes first, so that the ward office is visited once" {
  expect planned(for_a_passport(), ids("national-id letter letter"), [])
    == ids("photo birth letter citizenship national-id")
}

test "what's in hand isn't fetched again" {
  expect planned(for_a_passport(), ids("national-id"), ids("citizenship"))
    == ids("photo national-id")
}

test "a document follows what it rests on, even through one that's in hand" {
  documents = documents_of([("a", "ward", "b"), ("b", "ward", "c"), ("c", "bank", "")])
  expect planned(documents, ids("a c"), ids("b")) == ids("c a")
}

test "that order holds along a longer chain, and even if it costs a second visit" {
  documents = documents_of([
    ("a", "ward", "b"),
    ("b", "ward", "c"),
    ("c", "ward", "d"),
    ("d", "bank", "e"),
    ("e", "ward", ""),
  ])
  expect planned(documents, ids("a d e"), ids("b c")) == ids("e d a")
}

test "one place's documents stay together" {
  documents = documents_of([("a", "ward", ""), ("b", "bank", ""), ("c", "ward", "")])
  expect planned(documents, ids("c b a"), []) == ids("a c b")
}

test "a place is visited twice when it has to be" {
  documents = documents_of([("a", "ward", "b"), ("b", "bank", "c"), ("c", "ward", "")])
  expect planned(documents, ids("a"), []) == ids("c b a")
}

fn with_correction(take documents: Documents, id: Str, place: Str, requires: Str) -> Documents {
  if edit documents.get(id) is some(document) {
    document.correction = Correction { place, requires: ids(requires) }
  }

  documents
}

test "a correction makes no difference to a document that's issued afresh" {
  documents =
    with_correction(documents_of([("a", "ward", ""), ("b", "bank", "")]), "a", "bank", "b")
  expect planned(documents, ids("a"), []) == ids("a")
  expect planned(documents, ids("a b"), []) == ids("a b")
  expect planned(documents, ids("a"), [], correctable: ids("a")) == ids("b a")
}

test "a correction follows what it needs through one that's in hand, whichever way that needs it" {
  plain = documents_of([("a", "ward", ""), ("b", "ward", ""), ("c", "bank", "")])
  issued = documents_of([("a", "ward", ""), ("b", "ward", "c"), ("c", "bank", "")])
  documents =
    with_correction(each(issued, with_correction(plain, "b", "ward", "c")), "a", "ward", "b")
  expect planned(documents, ids("a c"), ids("b"), correctable: ids("a")) == ids("c a")
}

test "a correction stays with the other documents of the place that makes it" {
  plain = documents_of([("a", "ward", ""), ("b", "bank", ""), ("c", "bank", "")])
  expect planned(with_correction(plain, "c", "ward", ""), ids("a b c"), [], correctable: ids("c"))
    == ids("a c b")
}

test "what's got at this office goes at the end, together" {
  documents =
    documents_of([("a", "here", ""), ("b", "bank", ""), ("c", "here", "a"), ("d", "ward", "")])
  expect planned(documents, ids("a b c d"), []) == ids("a c b d")
  expect planned(documents, ids("a b c d"), [], office: "here") == ids("b d a c")
}

test "a correction goes by where it's corrected, and not by where it's issued" {
  plain = documents_of([("a", "ward", ""), ("b", "here", ""), ("c", "bank", "")])
  documents = with_correction(with_correction(plain, "a", "here", ""), "b", "ward", "")
  expect planned(documents, ids("a b c"), [], office: "here") == ids("a c b")
  expect planned(documents, ids("a b c"), [], correctable: ids("a b"), office: "here")
    == ids("b c a")
}

test "what a step elsewhere rests on still comes first, and the rest waits for the end" {
  documents =
    documents_of([("a", "here", ""), ("b", "here", ""), ("c", "ward", "b"), ("d", "bank", "c")])
  expect planned(documents, ids("a d"), [], office: "here") == ids("b c d a")
  expect planned(documents, ids("a b d"), ids("c"), office: "here") == ids("b d a")
  expect planned(documents, ids("d"), [], office: "here") == ids("b c d")
}

test "a correction that has to come early brings along what it needs from this office" {
  plain =
    documents_of([("a", "bank", "b"), ("b", "ward", ""), ("c", "here", ""), ("d", "here", "")])
  documents = with_correction(plain, "b", "here", "c")
  expect planned(documents, ids("a b d"), [], correctable: ids("b"), office: "here")
    == ids("c b a d")
}

test "what waits for the end doesn't split another place's documents" {
  documents =
    documents_of([("a", "ward", ""), ("b", "here", ""), ("c", "ward", "b"), ("d", "here", "a")])
  expect planned(documents, ids("c d"), [], office: "here") == ids("b a c d")
}

type Few = Int where 0 <= it <= 7

// The claims say nothing of a call that panics, so this shows that there's always an answer.
test "any catalog without a circle has a journey, which gets all that's wanted" (
  links: List<(Few, Few)>,
  places: [Few; 8],
  wanted: List<Few>,
  in_hand: List<Few>,
) {
  var documents = Documents()
  for n, place in places {
    requires = List.filled_by(n, i => i).filter(i => links.has((n, i)) or links.has((i, n)))
    documents["{n}"] = Document {
      name: "{7 - n}",
      place: "{place % 3}",
      requires: requires.map(i => "{i}"),
    }
  }

  var bag = in_hand.filter(n => not wanted.has(n)).map(n => "{n}")
  for id in planned(documents, wanted.map(n => "{n}"), copy bag) {
    expect not bag.has(id) and direct(documents, :issuing, id).all(required => bag.has(required))
    bag.push(id)
  }

  expect wanted.all(n => bag.has("{n}"))
}
