// Which documents it takes to obtain others.
import /share/entries { Document, DocumentId }

pub type Documents = Map<DocumentId, Document>

// The documents that have to be shown to obtain this one.
pub fn direct(documents: Documents, id: Str) -> List<DocumentId> {
  claim if documents.get(id) is some(document) {
    result == document.requires
  } else {
    result.is_empty()
  }

  documents.get(id)?.requires else []
}

// Returns `wanted`, and all that someone who holds `in_hand` has to obtain on the way to them.
pub fn needed(
  documents: Documents,
  wanted: [DocumentId],
  in_hand: [DocumentId],
) -> List<DocumentId> {
  claim every id in wanted { result.has(id) }
  claim every id in result {
    every required in direct(documents, id) { in_hand.has(required) or result.has(required) }
  }

  claim every id in result {
    wanted.has(id)
      or (not in_hand.has(id) and any other in result { direct(documents, other).has(id) })
  }

  var found = List<DocumentId>()
  for id in wanted { found.push_unique(id) }
  loop {
    required = found.flat_map(id => direct(documents, id))
    lacking =
      required.first_where(id => not in_hand.has(id) and not found.has(id)) else return found
    found.push(lacking)
  }
}

// All that it takes to obtain this document, starting with nothing.
pub fn all_for(documents: Documents, id: Str) -> List<DocumentId> {
  needed(documents, direct(documents, id), [])
}

pub fn requires_itself(documents: Documents, id: Str) -> Bool { all_for(documents, id).has(id) }
