// Short ways to write ids and objections.
import /share/entries { DocumentId }
import /share/objections { Objection }

pub fn ids(words: Str) -> List<DocumentId> {
  words.split(' ').list().filter(word => not word.is_empty()).map(word => Text(word))
}

pub fn missing(document: Str) -> Objection { Objection { document, fault: :missing } }

pub fn faulty(document: Str, reason: Str = "Torn") -> Objection {
  Objection { document, fault: :faulty, reason }
}

pub fn needs_new(document: Str, reason: Str = "Torn") -> Objection {
  Objection { ..faulty(document, reason), needs_new: true }
}
