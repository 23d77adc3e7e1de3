// The order that `Errands` chooses where the requirements leave a choice, read from whole journeys.
import ./testing/journeys { documents_of, for_a_passport, planned, with_correction }
import ./testing/values { ids }

test "the photo comes first, so that the ward office is visited once" {
  expect planned(for_a_passport(), ids("national-id letter letter"), [])
    == ids("photo birth letter citizenship national-id")
}

test "one place's documents stay together" {
  documents = documents_of([("a", "ward", ""), ("b", "bank", ""), ("c", "ward", "")])
  expect planned(documents, ids("c b a"), []) == ids("a c b")
}

test "a place is visited twice when it has to be" {
  documents = documents_of([("a", "ward", "b"), ("b", "bank", "c"), ("c", "ward", "")])
  expect planned(documents, ids("a"), []) == ids("c b a")
}

test "a correction stays with the other documents of the place that makes it" {
  plain = documents_of([("a", "ward", ""), ("b", "bank", ""), ("c", "bank", "")])
  expect planned(with_correction(plain, "c", "ward", ""), ids("a b c"), [], correctable: ids("c"))
    == ids("a c b")
}

test "what's got at this office goes at the end, together" {
  documents =
    documents_of([("a", "here", ""), ("b", "bank", ""), ("c", "here", "a"), ("d", "ward", "")])
  expect planned(documents, ids("a b c d"), []) == ids("a c b d")
  expect planned(documents, ids("a b c d"), [], office: "here") == ids("b d a c")
}

test "a correction goes by where it's corrected, and not by where it's issued" {
  plain = documents_of([("a", "ward", ""), ("b", "here", ""), ("c", "bank", "")])
  documents = with_correction(with_correction(plain, "a", "here", ""), "b", "ward", "")
  expect planned(documents, ids("a b c"), [], office: "here") == ids("a c b")
  expect planned(documents, ids("a b c"), [], correctable: ids("a b"), office: "here")
    == ids("b c a")
}

test "what a step elsewhere rests on still comes first, and the rest waits for the end" {
  documents =
    documents_of([("a", "here", ""), ("b", "here", ""), ("c", "ward", "b"), ("d", "bank", "c")])
  expect planned(documents, ids("a d"), [], office: "here") == ids("b c d a")
  expect planned(documents, ids("a b d"), ids("c"), office: "here") == ids("b d a")
  expect planned(documents, ids("d"), [], office: "here") == ids("b c d")
}

test "a correction that has to come early brings along what it needs from this office" {
  plain =
    documents_of([("a", "bank", "b"), ("b", "ward", ""), ("c", "here", ""), ("d", "here", "")])
  documents = with_correction(plain, "b", "here", "c")
  expect planned(documents, ids("a b d"), [], correctable: ids("b"), office: "here")
    == ids("c b a d")
}

test "what waits for the end doesn't split another place's documents" {
  documents =
    documents_of([("a", "ward", ""), ("b", "here", ""), ("c", "ward", "b"), ("d", "here", "a")])
  expect planned(documents, ids("c d"), [], office: "here") == ids("b a c d")
}
