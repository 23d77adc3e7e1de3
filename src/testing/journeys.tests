// Small catalogs, and the journeys that are planned through them.
import /share/entries { Correction, Document, DocumentId, Place, PlaceId }
import ../itinerary { Sources, plan }
import ../requirements { Documents }
import ./values { ids }

// Each row is a document's id, which is also its name, its place, and the ids that it requires.
pub fn documents_of(rows: [(Str, Str, Str)]) -> Documents {
  Map.of(rows, ((id, place, requires)) => {
    (Text(id), Document { name: id, place, requires: ids(requires) })
  })
}

pub fn with_correction(take documents: Documents, id: Str, place: Str, requires: Str) -> Documents {
  if edit documents.get(id) is some(document) {
    document.correction = Correction { place, requires: ids(requires) }
  }

  documents
}

pub fn for_a_passport() -> Documents {
  documents_of([
    ("national-id", "district", "citizenship photo"),
    ("citizenship", "district", "letter photo"),
    ("letter", "ward", "birth photo"),
    ("birth", "ward", ""),
    ("photo", "studio", ""),
  ])
}

pub fn planned(
  documents: Documents,
  wanted: [DocumentId],
  in_hand: [DocumentId],
  correctable: [DocumentId] = [],
  office: PlaceId? = none,
) -> List<DocumentId> {
  var places = Map<PlaceId, Place>()
  for _, document in documents { places[document.place] = Place { name: document.place } }
  sources = Sources { documents, places, office }
  plan(sources, wanted, in_hand, correctable: correctable).map(step => step.id)
}
