// Which documents it takes to obtain others.
import /share/entries { Correction, Document, DocumentId }

part proofs/requirements

pub type Documents = Map<DocumentId, Document>

// Whose requirements count: those for issuing each document, those for correcting some of them
// instead, or both kinds together.
pub type Way = issuing | correcting(List<DocumentId>) | either

// A document is corrected if the catalog says how, and the desks would accept that.
pub fn correction_for(documents: Documents, correctable: [DocumentId], id: Str) -> Correction? {
  if correctable.has(id) { documents.get(id)?.correction } else { none }
}

// The documents that have to be shown to obtain this one.
pub fn direct(documents: Documents, way: Way, id: Str) -> List<DocumentId> {
  claim if documents.get(id) is some(document) {
    match (way, document.correction) {
      (:correcting(correctable), some(it)) if correctable.has(id) => result == it.requires
      (:either, some(it)) => every other: DocumentId {
        result.has(other) == (document.requires.has(other) or it.requires.has(other))
      }
      else => result == document.requires
    }
  } else {
    result.is_empty()
  }

  document = documents.get(id) else return []
  match way {
    :issuing => document.requires
    :correcting(correctable) =>
      correction_for(documents, correctable, id)?.requires else document.requires
    :either => document.requires + (document.correction?.requires else [])
  }
}

// Whether `other` is one of `wanted`, or is on the way to them through any others. That's so if
// nobody who starts with nothing could gather them without it.
pub spec fn leads_to(documents: Documents, way: Way, wanted: [DocumentId], other: Str) -> Bool {
  opaque
  every gathered: List<DocumentId> {
    if is_enough(documents, way, gathered, wanted) { gathered.has(other) }
  }
}

// Whether `other` has to be obtained on the way to `id`, directly or through any others.
pub spec fn rests_on(documents: Documents, way: Way, id: Str, other: Str) -> Bool {
  leads_to(documents, way, direct(documents, way, id), other)
}

// Whether `gathered` has all that's wanted, and all that any of its own documents requires.
pub spec fn is_enough(
  documents: Documents,
  way: Way,
  gathered: [DocumentId],
  wanted: [DocumentId],
) -> Bool {
  (every id in wanted { gathered.has(id) }) and every id in gathered {
    every required in direct(documents, way, id) { gathered.has(required) }
  }
}

// Returns `wanted`, and all that someone who holds `in_hand` has to obtain on the way to them.
pub fn needed(
  documents: Documents,
  way: Way,
  wanted: [DocumentId],
  in_hand: [DocumentId],
) -> List<DocumentId> {
  claim every id in wanted { result.has(id) }
  claim every id in result {
    every required in direct(documents, way, id) { in_hand.has(required) or result.has(required) }
  }

  claim every id in result {
    wanted.has(id)
      or (not in_hand.has(id) and any other in result { direct(documents, way, other).has(id) })
  }

  claim every gathered: List<DocumentId> {
    if is_enough(documents, way, gathered, wanted) {
      every id in result { gathered.has(id) }
    }
  }

  var found = List<DocumentId>()
  for id in wanted { found.push_unique(id) }
  loop {
    required = found.flat_map(id => direct(documents, way, id))
    lacking =
      required.first_where(id => not in_hand.has(id) and not found.has(id)) else return found
    found.push(lacking)
  }
}

// Returns `wanted`, and all that it takes to obtain them, starting with nothing.
pub fn all_it_takes(documents: Documents, way: Way, wanted: [DocumentId]) -> List<DocumentId> {
  claim every other: DocumentId { result.has(other) == leads_to(documents, way, wanted, other) }

  needed(documents, way, wanted, [])
}

// All that this document rests on.
pub fn all_for(documents: Documents, way: Way, id: Str) -> List<DocumentId> {
  claim every other: DocumentId { result.has(other) == rests_on(documents, way, id, other) }

  all_it_takes(documents, way, direct(documents, way, id))
}

// Whether a step for `id` has to come after one for `other`. It does if issuing it rests on
// `other`, even when it's corrected, and if its correction needs `other`, in any way and through
// any others.
pub spec fn follows(documents: Documents, correctable: [DocumentId], id: Str, other: Str) -> Bool {
  rests_on(documents, :issuing, id, other)
    or (correction_for(documents, correctable, id) is some(correction)
      and leads_to(documents, :either, correction.requires, other))
}

// All that a step for this document has to come after.
pub fn all_before(documents: Documents, correctable: [DocumentId], id: Str) -> List<DocumentId> {
  claim every other: DocumentId {
    result.has(other) == follows(documents, correctable, id, other)
  }

  to_issue = all_for(documents, :issuing, id)
  correction = correction_for(documents, correctable, id) else return to_issue
  to_issue + all_it_takes(documents, :either, correction.requires)
}

pub fn requires_itself(documents: Documents, id: Str) -> Bool {
  all_for(documents, :either, id).has(id)
}
