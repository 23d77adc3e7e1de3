// Which documents it takes to obtain others.
import /share/entries { Correction, Document, DocumentId }

pub type Documents = Map<DocumentId, Document>

// Whose requirements count: those for issuing each document, those for correcting some of them
// instead, or both kinds together.
pub type Way = issuing | correcting(List<DocumentId>) | either

// A document is corrected if the catalog says how, and the desks would accept that.
pub fn correction_for(documents: Documents, correctable: [DocumentId], id: Str) -> Correction? {
  if correctable.has(id) { documents.get(id)?.correction } else { none }
}

// The documents that have to be shown to obtain this one.
pub fn direct(documents: Documents, way: Way, id: Str) -> List<DocumentId> {
  claim if documents.get(id) is some(document) {
    match (way, document.correction) {
      (:correcting(correctable), some(it)) if correctable.has(id) => result == it.requires
      (:either, some(it)) => every other: DocumentId {
        result.has(other) == (document.requires.has(other) or it.requires.has(other))
      }
      else => result == document.requires
    }
  } else {
    result.is_empty()
  }

  document = documents.get(id) else return []
  match way {
    :issuing => document.requires
    :correcting(correctable) =>
      correction_for(documents, correctable, id)?.requires else document.requires
    :either => document.requires + (document.correction?.requires else [])
  }
}

// Whether `other` has to be obtained on the way to `id`, directly or through any others. That's so
// if nobody who starts with nothing could gather what `id` requires without it.
pub spec fn rests_on(documents: Documents, way: Way, id: Str, other: Str) -> Bool {
  opaque
  every gathered: List<DocumentId> {
    if is_enough(documents, way, gathered, direct(documents, way, id)) { gathered.has(other) }
  }
}

// Whether `gathered` has all that's wanted, and all that any of its own documents requires.
pub spec fn is_enough(
  documents: Documents,
  way: Way,
  gathered: [DocumentId],
  wanted: [DocumentId],
) -> Bool {
  (every id in wanted { gathered.has(id) }) and every id in gathered {
    every required in direct(documents, way, id) { gathered.has(required) }
  }
}

// A check on that definition: the first of a chain rests on the last, if each requires the next.
pub proof fn follows_every_chain(documents: Documents, way: Way, chain: [DocumentId]) {
  require chain.size >= 2
  require every i in 1..chain.size { direct(documents, way, chain[i - 1]).has(chain[i]) }
  claim rests_on(documents, way, chain[0], chain[chain.size - 1])

  if chain.size > 2 { follows_every_chain(documents, way, chain[..chain.size - 1]) }
}

// Returns `wanted`, and all that someone who holds `in_hand` has to obtain on the way to them.
pub fn needed(
  documents: Documents,
  way: Way,
  wanted: [DocumentId],
  in_hand: [DocumentId],
) -> List<DocumentId> {
  claim every id in wanted { result.has(id) }
  claim every id in result {
    every required in direct(documents, way, id) { in_hand.has(required) or result.has(required) }
  }

  claim every id in result {
    wanted.has(id)
      or (not in_hand.has(id) and any other in result { direct(documents, way, other).has(id) })
  }

  claim every gathered: List<DocumentId> {
    if is_enough(documents, way, gathered, wanted) {
      every id in result { gathered.has(id) }
    }
  }

  var found = List<DocumentId>()
  for id in wanted { found.push_unique(id) }
  loop {
    required = found.flat_map(id => direct(documents, way, id))
    lacking =
      required.first_where(id => not in_hand.has(id) and not found.has(id)) else return found
    found.push(lacking)
  }
}

// All that it takes to obtain this document, starting with nothing.
pub fn all_for(documents: Documents, way: Way, id: Str) -> List<DocumentId> {
  claim every other: DocumentId { result.has(other) == rests_on(documents, way, id, other) }

  found = needed(documents, way, direct(documents, way, id), [])
  prove is_enough(documents, way, found, direct(documents, way, id))
  found
}

// Whether a step for `id` has to come after one for `other`. It does if issuing it rests on
// `other`, even when it's corrected, and if its correction needs `other`, in any way and through
// any others.
pub spec fn follows(documents: Documents, correctable: [DocumentId], id: Str, other: Str) -> Bool {
  rests_on(documents, :issuing, id, other)
    or (correction_for(documents, correctable, id) is some(correction)
      and leads_to(documents, correction.requires, other))
}

pub spec fn leads_to(documents: Documents, wanted: [DocumentId], other: Str) -> Bool {
  opaque
  every gathered: List<DocumentId> {
    if is_enough(documents, :either, gathered, wanted) { gathered.has(other) }
  }
}

// The documents that a correction shows, and all that they need in any way.
pub fn all_to_correct(documents: Documents, to_show: [DocumentId]) -> List<DocumentId> {
  claim every other: DocumentId { result.has(other) == leads_to(documents, to_show, other) }

  found = needed(documents, :either, to_show, [])
  prove is_enough(documents, :either, found, to_show)
  found
}

// All that a step for this document has to come after.
pub fn all_before(documents: Documents, correctable: [DocumentId], id: Str) -> List<DocumentId> {
  claim every other: DocumentId {
    result.has(other) == follows(documents, correctable, id, other)
  }

  to_issue = all_for(documents, :issuing, id)
  correction = correction_for(documents, correctable, id) else return to_issue
  to_issue + all_to_correct(documents, correction.requires)
}

// A catalog with no circle can always be put in order.
pub proof fn one_is_ready(documents: Documents, correctable: [DocumentId], left: [DocumentId]) {
  require not left.is_empty()
  require every id in left { not rests_on(documents, :either, id, id) }
  claim any first in left {
    every other in left { not follows(documents, correctable, first, other) }
  }

  one_comes_first(documents, :either, left)
  prove every first in left {
    every other in left {
      if follows(documents, correctable, first, other) {
        rests_on(documents, :either, first, other)
      }
    }
  } by {
    follows_only_what_it_rests_on(documents, correctable, first, other)
  }
}

proof fn follows_only_what_it_rests_on(
  documents: Documents,
  correctable: [DocumentId],
  id: Str,
  other: Str,
) {
  claim if follows(documents, correctable, id, other) { rests_on(documents, :either, id, other) }
}

pub fn requires_itself(documents: Documents, id: Str) -> Bool {
  all_for(documents, :either, id).has(id)
}

// In a catalog with no circle, this finds one of `left` that rests on none of them.
proof fn one_comes_first(documents: Documents, way: Way, left: [DocumentId]) {
  require not left.is_empty()
  require every id in left { not rests_on(documents, way, id, id) }
  claim any first in left {
    every other in left { not rests_on(documents, way, first, other) }
  }

  if left.size > 1 {
    one_comes_first(documents, way, left[1..])
    prove every first in left[1..] {
      every other in left {
        if rests_on(documents, way, first, left[0]) and rests_on(documents, way, left[0], other) {
          rests_on(documents, way, first, other)
        }
      }
    } by {
      is_transitive(documents, way, first, left[0], other)
    }
  }
}

proof fn is_transitive(documents: Documents, way: Way, last: Str, middle: Str, first: Str) {
  claim if rests_on(documents, way, last, middle) and rests_on(documents, way, middle, first) {
    rests_on(documents, way, last, first)
  }
}
