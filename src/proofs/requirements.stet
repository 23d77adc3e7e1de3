// Lemmas about requirements. They only serve proofs, and none of this is built.
part of requirements

// A check on the definition of `rests_on`: the first of a chain rests on the last, if each requires
// the next.
pub proof fn follows_every_chain(documents: Documents, way: Way, chain: [DocumentId]) {
  require chain.size >= 2
  require every i in 1..chain.size { direct(documents, way, chain[i - 1]).has(chain[i]) }
  claim rests_on(documents, way, chain[0], chain[chain.size - 1])

  if chain.size > 2 { follows_every_chain(documents, way, chain[..chain.size - 1]) }
}

// A catalog with no circle can always be put in order.
pub proof fn one_is_ready(documents: Documents, correctable: [DocumentId], left: [DocumentId]) {
  require not left.is_empty()
  require every id in left { not rests_on(documents, :either, id, id) }
  claim any first in left {
    every other in left { not follows(documents, correctable, first, other) }
  }

  one_comes_first(documents, :either, left)
  prove every first in left {
    every other in left {
      if follows(documents, correctable, first, other) {
        rests_on(documents, :either, first, other)
      }
    }
  } by {
    follows_only_what_it_rests_on(documents, correctable, first, other)
  }
}

proof fn follows_only_what_it_rests_on(
  documents: Documents,
  correctable: [DocumentId],
  id: Str,
  other: Str,
) {
  claim if follows(documents, correctable, id, other) { rests_on(documents, :either, id, other) }
}

// In a catalog with no circle, this finds one of `left` that rests on none of them.
proof fn one_comes_first(documents: Documents, way: Way, left: [DocumentId]) {
  require not left.is_empty()
  require every id in left { not rests_on(documents, way, id, id) }
  claim any first in left {
    every other in left { not rests_on(documents, way, first, other) }
  }

  if left.size > 1 {
    one_comes_first(documents, way, left[1..])
    prove every first in left[1..] {
      every other in left {
        if rests_on(documents, way, first, left[0]) and rests_on(documents, way, left[0], other) {
          rests_on(documents, way, first, other)
        }
      }
    } by {
      // So if the first of the rest has to wait for this one, this one waits for none of them.
      is_transitive(documents, way, first, left[0], other)
    }
  }
}

proof fn is_transitive(documents: Documents, way: Way, last: Str, middle: Str, first: Str) {
  claim if rests_on(documents, way, last, middle) and rests_on(documents, way, middle, first) {
    rests_on(documents, way, last, first)
  }
}
