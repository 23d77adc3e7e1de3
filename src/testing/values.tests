// Short ways to write ids, objections and catalogs.
import /share/entries { Document, DocumentId }
import /share/objections { Objection }
import ../requirements { Documents }

pub fn ids(words: Str) -> List<DocumentId> {
  words.split(' ').list().filter(word => not word.is_empty()).map(word => Text(word))
}

// Each row is a document's id, which is also its name, its place, and the ids that it requires.
pub fn documents_of(rows: [(Str, Str, Str)]) -> Documents {
  Map.of(rows, ((id, place, requires)) => {
    (Text(id), Document { name: id, place, requires: ids(requires) })
  })
}

pub fn missing(document: Str) -> Objection { Objection { document, fault: :missing } }

pub fn faulty(document: Str, reason: Str = "Torn") -> Objection {
  Objection { document, fault: :faulty, reason }
}

pub fn needs_new(document: Str, reason: Str = "Torn") -> Objection {
  Objection { ..faulty(document, reason), needs_new: true }
}
