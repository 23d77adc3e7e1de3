// Works out what to fetch, from where and in what order.
import /share/entries { DocumentId, Entry, Place, PlaceId }
import /share/steps { Step, can_be_followed, lists_each_once }
import ./requirements { Documents, direct, rests_on }
import ./walking { Errands }

// The journey that gets `wanted` for someone who holds `in_hand`. It panics on a catalog that has a
// circle or a loose reference, which catalog_rules.stet doesn't let anyone save.
pub fn plan(
  documents: Documents,
  places: Map<PlaceId, Place>,
  wanted: [DocumentId],
  in_hand: [DocumentId],
) -> List<Step> {
  claim lists_each_once(result)
  claim every id in wanted {
    any step in result { step.id == id }
  }

  claim every step in result { is_from_catalog(documents, places, step) }

  // No document comes before one that's required to obtain it.
  claim every i in 0..result.size {
    every j in i..result.size { not result[i].document.requires.has(result[j].id) }
  }

  // Nor before one that it rests on through others, even if those are in hand.
  claim every i in 0..result.size {
    every j in i..result.size {
      not rests_on(documents, :issuing, result[i].id, result[j].id)
    }
  }

  // Nobody is turned away from a counter on the way, or sent for something that's of no use.
  claim can_be_followed(result, in_hand)
  claim every step in result {
    wanted.has(step.id)
      or (not in_hand.has(step.id) and any other in result { other.document.requires.has(step.id) })
  }

  needed = requirements.needed(documents, :issuing, wanted, in_hand)
  prove if requirements.is_enough(documents, :issuing, documents.keys(), wanted) {
    every id in needed { documents.has(id) }
  }

  ids = in_order(documents, needed)
  prove every i in 0..ids.size {
    every j in i..ids.size { not direct(documents, :issuing, ids[i]).has(ids[j]) }
  }

  steps = steps_for(documents, places, ids)
  prove every i in 0..ids.size {
    steps[i].id == ids[i] and steps[i].document.requires == direct(documents, :issuing, ids[i])
  }

  prove every i in 0..ids.size {
    every required in steps[i].document.requires { in_hand.has(required) or ids.has(required) }
  }

  prove every i in 0..ids.size {
    every required in steps[i].document.requires {
      in_hand.has(required) or any j in 0..i { steps[j].id == required }
    }
  }

  prove every i in 0..ids.size {
    wanted.has(ids[i]) or any j in 0..ids.size { steps[j].document.requires.has(ids[i]) }
  }

  steps
}

pub spec fn is_from_catalog(documents: Documents, places: Map<PlaceId, Place>, step: Step) -> Bool {
  documents.get(step.id) == step.document
    and places.get(step.document.place) == step.place
    and step.show.map(shown => shown.id) == step.document.requires
    and every shown in step.show { documents.get(shown.id) == shown.details }
}

// Of the documents that wait for no other, this repeatedly takes the one that costs least walking.
// So a poor choice there can lengthen the journey, but can't put it out of order.
fn in_order(documents: Documents, needed: [DocumentId]) -> List<DocumentId> {
  claim every id in needed { result.has(id) }
  claim every id in result { needed.has(id) }
  claim every i in 0..result.size {
    every j in 0..i { result[i] != result[j] }
  }

  claim every i in 0..result.size {
    every j in i..result.size { not rests_on(documents, :issuing, result[i], result[j]) }
  }

  errands = Errands(documents, needed)
  var left: List<DocumentId> = needed, ordered = List<DocumentId>()
  while not left.is_empty() {
    invariant every id in needed { ordered.has(id) or left.has(id) }
    invariant every id in left { needed.has(id) }
    invariant every id in ordered { needed.has(id) and not left.has(id) }
    invariant every id in ordered {
      every later in left { not rests_on(documents, :issuing, id, later) }
    }

    invariant every i in 0..ordered.size {
      every j in 0..i { ordered[i] != ordered[j] }
    }

    invariant every i in 0..ordered.size {
      every j in i..ordered.size { not rests_on(documents, :issuing, ordered[i], ordered[j]) }
    }

    ready = left.filter(id => not errands.is_too_early(id, left))
    prove if every id in needed { not rests_on(documents, :issuing, id, id) } {
      not ready.is_empty()
    } by {
      requirements.one_comes_first(documents, :issuing, left)
    }

    next =
      ready.min_by(id => errands.cost(id, ordered, left)) else panic("the catalog has a circle")
    prove needed.has(next) and not errands.is_too_early(next, left)
    prove every later in left { not rests_on(documents, :issuing, next, later) }
    left.retain(id => id != next)
    ordered.push(next)
  }

  ordered
}

fn steps_for(documents: Documents, places: Map<PlaceId, Place>, ids: [DocumentId]) -> List<Step> {
  claim result.size == ids.size
  claim every i in 0..ids.size {
    result[i].id == ids[i] and is_from_catalog(documents, places, result[i])
  }

  var steps = List<Step>()
  for id in ids { steps.push(step_for(documents, places, id)) }
  steps
}

fn step_for(documents: Documents, places: Map<PlaceId, Place>, id: Str) -> Step {
  claim result.id == id and is_from_catalog(documents, places, result)

  document = documents.get(id) else panic("a document that's referred to is listed")
  Step {
    id,
    document,
    place: places.get(document.place) else panic("a document's place is listed"),
    show: document.requires.map(required => Entry {
      id: required,
      details: documents.get(required) else panic("a required document is listed"),
    }),
  }
}

// `plan`'s claims say nothing of a call that panics. This proves that none does, on a catalog that
// has no circle and no loose reference. Nothing calls it.
pub fn always_has_a_plan(
  documents: Documents,
  places: Map<PlaceId, Place>,
  wanted: [DocumentId],
  in_hand: [DocumentId],
) {
  proved require every id in wanted { documents.has(id) }
  proved require every id: DocumentId {
    if documents.get(id) is some(document) {
      places.has(document.place)
        and not rests_on(documents, :issuing, id, id)
        and every required in document.requires { documents.has(required) }
    }
  }

  claim never panics

  prove requirements.is_enough(documents, :issuing, documents.keys(), wanted)
  _ = plan(documents, places, wanted, in_hand)
}
