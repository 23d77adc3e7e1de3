// Which documents it takes to obtain others.
import /share/entries { Document, DocumentId }

pub type Documents = Map<DocumentId, Document>

// The documents that have to be shown to obtain this one.
pub fn direct(documents: Documents, id: Str) -> List<DocumentId> {
  claim if documents.get(id) is some(document) {
    result == document.requires
  } else {
    result.is_empty()
  }

  documents.get(id)?.requires else []
}

// Whether `other` has to be obtained on the way to `id`, directly or through any others. That's so
// if nobody who starts with nothing could gather what `id` requires without it.
pub spec fn rests_on(documents: Documents, id: Str, other: Str) -> Bool {
  opaque
  every gathered: List<DocumentId> {
    if is_enough(documents, gathered, direct(documents, id)) { gathered.has(other) }
  }
}

// Whether `gathered` has all that's wanted, and all that any of its own documents requires.
pub spec fn is_enough(documents: Documents, gathered: [DocumentId], wanted: [DocumentId]) -> Bool {
  (every id in wanted { gathered.has(id) }) and every id in gathered {
    every required in direct(documents, id) { gathered.has(required) }
  }
}

// A check on that definition: the first of a chain rests on the last, if each requires the next.
pub proof fn follows_every_chain(documents: Documents, chain: [DocumentId]) {
  require chain.size >= 2
  require every i in 1..chain.size { direct(documents, chain[i - 1]).has(chain[i]) }
  claim rests_on(documents, chain[0], chain[chain.size - 1])

  if chain.size > 2 { follows_every_chain(documents, chain[..chain.size - 1]) }
}

// Returns `wanted`, and all that someone who holds `in_hand` has to obtain on the way to them.
pub fn needed(
  documents: Documents,
  wanted: [DocumentId],
  in_hand: [DocumentId],
) -> List<DocumentId> {
  claim every id in wanted { result.has(id) }
  claim every id in result {
    every required in direct(documents, id) { in_hand.has(required) or result.has(required) }
  }

  claim every id in result {
    wanted.has(id)
      or (not in_hand.has(id) and any other in result { direct(documents, other).has(id) })
  }

  claim every gathered: List<DocumentId> {
    if is_enough(documents, gathered, wanted) {
      every id in result { gathered.has(id) }
    }
  }

  var found = List<DocumentId>()
  for id in wanted { found.push_unique(id) }
  loop {
    required = found.flat_map(id => direct(documents, id))
    lacking =
      required.first_where(id => not in_hand.has(id) and not found.has(id)) else return found
    found.push(lacking)
  }
}

// All that it takes to obtain this document, starting with nothing.
pub fn all_for(documents: Documents, id: Str) -> List<DocumentId> {
  claim every other: DocumentId { result.has(other) == rests_on(documents, id, other) }

  found = needed(documents, direct(documents, id), [])
  prove is_enough(documents, found, direct(documents, id))
  found
}

pub fn requires_itself(documents: Documents, id: Str) -> Bool { all_for(documents, id).has(id) }

// In a catalog with no circle, this finds one of `left` that rests on none of them.
pub proof fn one_comes_first(documents: Documents, left: [DocumentId]) {
  require not left.is_empty()
  require every id in left { not rests_on(documents, id, id) }
  claim any first in left {
    every other in left { not rests_on(documents, first, other) }
  }

  if left.size > 1 {
    one_comes_first(documents, left[1..])
    prove every first in left[1..] {
      every other in left {
        if rests_on(documents, first, left[0]) and rests_on(documents, left[0], other) {
          rests_on(documents, first, other)
        }
      }
    } by {
      is_transitive(documents, first, left[0], other)
    }
  }
}

proof fn is_transitive(documents: Documents, last: Str, middle: Str, first: Str) {
  claim if rests_on(documents, last, middle) and rests_on(documents, middle, first) {
    rests_on(documents, last, first)
  }
}
