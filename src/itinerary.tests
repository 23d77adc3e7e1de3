// Which documents a journey has, and what each has to follow. walking.tests has the choice of
// stops.
import /share/entries { Document }
import ./testing/journeys { documents_of, for_a_passport, planned, with_correction }
import ./testing/values { ids }

test "nothing wanted is no journey" { expect planned(for_a_passport(), [], []).is_empty() }

test "what's in hand isn't fetched again" {
  expect planned(for_a_passport(), ids("national-id"), ids("citizenship"))
    == ids("photo national-id")
}

test "a document follows what it rests on, even through one that's in hand" {
  documents = documents_of([("a", "ward", "b"), ("b", "ward", "c"), ("c", "bank", "")])
  expect planned(documents, ids("a c"), ids("b")) == ids("c a")
}

test "that order holds along a longer chain, and even if it costs a second visit" {
  documents = documents_of([
    ("a", "ward", "b"),
    ("b", "ward", "c"),
    ("c", "ward", "d"),
    ("d", "bank", "e"),
    ("e", "ward", ""),
  ])
  expect planned(documents, ids("a d e"), ids("b c")) == ids("e d a")
}

test "a correction makes no difference to a document that's issued afresh" {
  documents =
    with_correction(documents_of([("a", "ward", ""), ("b", "bank", "")]), "a", "bank", "b")
  expect planned(documents, ids("a"), []) == ids("a")
  expect planned(documents, ids("a b"), []) == ids("a b")
  expect planned(documents, ids("a"), [], correctable: ids("a")) == ids("b a")
}

test "a correction follows what it needs through one that's in hand, whichever way that needs it" {
  plain = documents_of([("a", "ward", ""), ("b", "ward", ""), ("c", "bank", "")])
  issued = documents_of([("a", "ward", ""), ("b", "ward", "c"), ("c", "bank", "")])
  documents =
    with_correction(each(issued, with_correction(plain, "b", "ward", "c")), "a", "ward", "b")
  expect planned(documents, ids("a c"), ids("b"), correctable: ids("a")) == ids("c a")
}

type Few = Int where 0 <= it <= 7

// `always_has_a_plan` proves that planning never panics. That it comes to an end is only tested.
test "any catalog without a circle has a journey, which gets all that's wanted" (
  links: List<(Few, Few)>,
  places: [Few; 8],
  wanted: List<Few>,
  in_hand: List<Few>,
) {
  var documents = Documents()
  for n, place in places {
    requires = List.filled_by(n, i => i).filter(i => links.has((n, i)) or links.has((i, n)))
    documents["{n}"] = Document {
      name: "{7 - n}",
      place: "{place % 3}",
      requires: requires.map(i => "{i}"),
    }
  }

  var bag = in_hand.filter(n => not wanted.has(n)).map(n => "{n}")
  for id in planned(documents, wanted.map(n => "{n}"), copy bag) {
    expect not bag.has(id) and direct(documents, :issuing, id).all(required => bag.has(required))
    bag.push(id)
  }

  expect wanted.all(n => bag.has("{n}"))
}
