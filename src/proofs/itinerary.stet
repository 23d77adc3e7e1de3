// Lemmas about journeys. They only serve proofs, and none of this is built.
part of itinerary

// In a journey that's in order, no step shows a document that's got at or after it. Nor is anything
// that a correction needs through others got that late.
pub proof fn order_covers_what_is_shown(
  sources: Sources,
  correctable: [DocumentId],
  steps: [Step],
) {
  require every step in steps { is_from_catalog(sources, correctable, step) }
  require is_in_order(sources.documents, correctable, steps)
  claim every i in 0..steps.size {
    every j in i..steps.size { not steps[i].document.requires.has(steps[j].id) }
  }

  claim every i in 0..steps.size {
    if steps[i].method == :correct {
      every j in i..steps.size {
        not requirements.leads_to(
          sources.documents,
          :either,
          steps[i].document.requires,
          steps[j].id,
        )
      }
    }
  }
}

// Steps for just the needed documents, in order, can be followed, and each is of use.
proof fn meets_each_counter(
  sources: Sources,
  correctable: [DocumentId],
  wanted: [DocumentId],
  in_hand: [DocumentId],
  ids: [DocumentId],
  steps: [Step],
) {
  spec documents = sources.documents
  spec way = Way.correcting(correctable)

  require steps.size == ids.size and every i in 0..ids.size {
    steps[i].id == ids[i] and is_from_catalog(sources, correctable, steps[i])
  }

  require is_in_order(documents, correctable, steps)
  require every id in ids {
    every required in direct(documents, way, id) { in_hand.has(required) or ids.has(required) }
  }

  require every id in ids {
    wanted.has(id) or any other in ids { direct(documents, way, other).has(id) }
  }

  claim can_be_followed(steps, in_hand)
  claim every i in 0..ids.size {
    wanted.has(ids[i]) or any j in 0..ids.size { steps[j].document.requires.has(ids[i]) }
  }

  order_covers_what_is_shown(sources, correctable, steps)
  prove every i in 0..ids.size {
    every required in steps[i].document.requires { in_hand.has(required) or ids.has(required) }
  }
}

// If the catalog has no loose reference, it lists each of `ids` and all that they show.
// `always_has_a_plan` rests on this.
proof fn needs_only_listed(
  documents: Documents,
  way: Way,
  wanted: [DocumentId],
  ids: [DocumentId],
) {
  require every gathered: List<DocumentId> {
    if requirements.is_enough(documents, way, gathered, wanted) {
      every id in ids { gathered.has(id) }
    }
  }

  claim if requirements.is_enough(documents, way, documents.keys(), wanted) {
    every id in ids {
      documents.has(id) and every required in direct(documents, way, id) { documents.has(required) }
    }
  }
}
