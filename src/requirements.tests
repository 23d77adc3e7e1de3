import ./testing/journeys { documents_of }
import ./testing/values { ids }

fn chain() -> Documents {
  documents_of([("a", "ward", "b c"), ("b", "ward", "d"), ("c", "ward", "d"), ("d", "ward", "")])
}

test "what two documents both require is needed once" {
  expect needed(chain(), :issuing, ids("a a"), []) == ids("a b c d")
}

test "a document that's in hand spares what only it requires" {
  expect needed(chain(), :issuing, ids("a"), ids("b")) == ids("a c d")
  expect needed(chain(), :issuing, ids("a"), ids("b c")) == ids("a")
}

test "only the documents on a circle require themselves" {
  circle = documents_of([("a", "ward", "b"), ("b", "ward", "c"), ("c", "ward", "b")])
  expect ids("a b c").filter(id => requires_itself(circle, id)) == ids("b c")
  expect not requires_itself(chain(), each("a", "b", "c", "d"))
}
