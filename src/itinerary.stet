// Works out what to fetch, from where and in what order.
import /share/entries { Document, DocumentId, Entry, Place, PlaceId }
import /share/steps { Step, can_be_followed, lists_each_once }
import ./requirements { Documents, Way, correction_for, direct, follows, rests_on }
import ./walking { Errands, where_got }

part proofs/itinerary

// Where documents come from. It's all that a journey needs of the catalog, and `State.sources`
// gathers it.
pub data Sources {
  documents: Documents,
  places: Map<PlaceId, Place>,
  office: PlaceId?,  // which of the places is this office
}

// The journey that gets `wanted` for someone who holds `in_hand`, and faulty copies of those that
// are `correctable`. What's got at this office is saved for the end. It panics on a catalog that
// has a circle or a loose reference, which catalog_rules.stet doesn't let anyone save.
pub fn plan(
  sources: Sources,
  wanted: [DocumentId],
  in_hand: [DocumentId],
  correctable: [DocumentId] = [],
) -> List<Step> {
  claim lists_each_once(result)
  claim every id in wanted {
    any step in result { step.id == id }
  }

  claim every step in result { is_from_catalog(sources, correctable, step) }
  claim is_in_order(sources.documents, correctable, result)

  // Nobody is turned away from a counter on the way, or sent for something that's of no use.
  claim can_be_followed(result, in_hand)
  claim every step in result {
    wanted.has(step.id)
      or (not in_hand.has(step.id) and any other in result { other.document.requires.has(step.id) })
  }

  claim ends_at_office(sources.documents, sources.office, correctable, result.map(step => step.id))

  // `ends_at_office` goes by `where_got`, and that's the place which each step names.
  claim every step in result {
    where_got(sources.documents, correctable, step.id) == step.document.place
  }

  // The choice of office adds no document and drops none. Nor does it move one, as each step is
  // from the catalog.
  claim every id: DocumentId {
    (any step in result { step.id == id })
      == requirements.needed(sources.documents, :correcting(correctable), wanted, in_hand).has(id)
  }

  (documents, way) = (sources.documents, Way.correcting(correctable))
  needed = requirements.needed(documents, way, wanted, in_hand)

  // Each `proof` and `prove` line in this file is a hint to the prover, and promises nothing.
  proof needs_only_listed(documents, way, wanted, needed)
  ids = in_order(documents, sources.office, correctable, needed)
  proof needs_only_listed(documents, way, wanted, ids)
  steps = steps_for(sources, correctable, ids)
  prove steps.map(step => step.id) == ids
  proof meets_each_counter(sources, correctable, wanted, in_hand, ids, steps)
  steps
}

pub spec fn is_from_catalog(sources: Sources, correctable: [DocumentId], step: Step) -> Bool {
  sources.documents.get(step.id) is some(listed)
    and (if correctable.has(step.id) and listed.correction is some(correction) {
      step.method == :correct
        and step.document == Document {
          ..listed,
          place: correction.place,
          requires: correction.requires,
          advice: correction.advice,
          correction: none,
        }
    } else {
      step.method == :issue and step.document == Document { ..listed, correction: none }
    })
    and sources.places.get(step.document.place) == step.place
    and step.show.map(shown => shown.id) == step.document.requires
    and every shown in step.show {
      sources.documents.get(shown.id) is some(other)
        and shown.details == Document { ..other, correction: none }
    }
}

// No document comes before one that it or its correction rests on, directly or through others, even
// if those are in hand. `order_covers_what_is_shown` draws out what that means at each counter.
pub spec fn is_in_order(documents: Documents, correctable: [DocumentId], steps: [Step]) -> Bool {
  every i in 0..steps.size {
    every j in i..steps.size {
      not follows(documents, correctable, steps[i].id, steps[j].id)
    }
  }
}

// The steps from some point on are all at this office. Any earlier one there has to be followed by
// another before that point, and so in the end by one elsewhere.
pub spec fn ends_at_office(
  documents: Documents,
  office: PlaceId?,
  correctable: [DocumentId],
  ids: [DocumentId],
) -> Bool {
  opaque
  any last_stop in 0..=ids.size {
    (every i in last_stop..ids.size { where_got(documents, correctable, ids[i]) == office })
      and every i in 0..last_stop {
        if where_got(documents, correctable, ids[i]) == office {
          any j in i + 1..last_stop { follows(documents, correctable, ids[j], ids[i]) }
        }
      }
  }
}

// Of the documents that wait for no other, this repeatedly takes the one that costs least walking.
// So a poor choice there can lengthen the journey, but can't put it out of order. The last stop's
// documents aren't considered until the rest are done, so they can't split another place's.
fn in_order(
  documents: Documents,
  office: PlaceId?,
  correctable: [DocumentId],
  needed: [DocumentId],
) -> List<DocumentId> {
  claim every id in needed { result.has(id) }
  claim every id in result { needed.has(id) }
  claim every i in 0..result.size {
    every j in 0..i { result[i] != result[j] }
  }

  claim every i in 0..result.size {
    every j in i..result.size { not follows(documents, correctable, result[i], result[j]) }
  }

  claim ends_at_office(documents, office, correctable, result)

  errands = Errands(documents, correctable, needed)
  last = errands.for_last_stop(needed, office)
  var left: List<DocumentId> = needed, ordered = List<DocumentId>()
  spec var last_stop: Size = 0
  while not left.is_empty() {
    invariant every id in needed { ordered.has(id) or left.has(id) }
    invariant every id in left { needed.has(id) }
    invariant every id in ordered { needed.has(id) and not left.has(id) }
    invariant every id in ordered {
      every later in left { not follows(documents, correctable, id, later) }
    }

    invariant every i in 0..ordered.size {
      every j in 0..i { ordered[i] != ordered[j] }
    }

    invariant every i in 0..ordered.size {
      every j in i..ordered.size { not follows(documents, correctable, ordered[i], ordered[j]) }
    }

    invariant last_stop <= ordered.size
    invariant every i in 0..ordered.size { last.has(ordered[i]) == (i >= last_stop) }
    invariant last_stop == ordered.size or every id in left { last.has(id) }

    due = due_next(left, last)
    prove not due.is_empty() and every id in due { left.has(id) and needed.has(id) }
    prove every id in due {
      every other in left {
        due.has(other) or not follows(documents, correctable, id, other)
      }
    }

    nearest = errands.nearest(due, ordered)
    prove if has_no_circle(documents) { nearest is not none } by {
      requirements.one_is_ready(documents, correctable, due)
    }

    next = nearest else panic("the catalog has a circle")
    prove due.has(next) and not errands.is_too_early(next, due)
    prove every later in left { not follows(documents, correctable, next, later) }
    left.retain(id => id != next)
    ordered.push(next)
    spec last_stop = if last.has(next) { last_stop } else { ordered.size }
  }

  ordered
}

// Those to choose from: the last stop's documents only if no others are left.
fn due_next(left: [DocumentId], last: [DocumentId]) -> List<DocumentId> {
  claim never panics
  claim every id: DocumentId {
    result.has(id)
      == (left.has(id) and (not last.has(id) or every other in left { last.has(other) }))
  }

  earlier = left.filter(id => not last.has(id))
  if earlier.is_empty() { left } else { earlier }
}

fn steps_for(sources: Sources, correctable: [DocumentId], ids: [DocumentId]) -> List<Step> {
  claim result.size == ids.size
  claim every i in 0..ids.size {
    result[i].id == ids[i] and is_from_catalog(sources, correctable, result[i])
  }

  var steps = List<Step>()
  for id in ids { steps.push(step_for(sources, correctable, id)) }
  steps
}

fn step_for(sources: Sources, correctable: [DocumentId], id: Str) -> Step {
  claim result.id == id and is_from_catalog(sources, correctable, result)

  documents = sources.documents
  correction = correction_for(documents, correctable, id)
  document = if correction is some(it) {
    Document { ..copy_of(documents, id), place: it.place, requires: it.requires, advice: it.advice }
  } else {
    copy_of(documents, id)
  }

  Step {
    id,
    document,
    place: sources.places.get(document.place) else panic("a document's place is listed"),
    show: document.requires.map(required => Entry {
      id: required,
      details: copy_of(documents, required),
    }),
    method: if correction is none { :issue } else { :correct },
  }
}

// A slip has many of these copies and has to fit in a request, so they leave out the correction.
pub fn copy_of(documents: Documents, id: Str) -> Document {
  listed = documents.get(id) else panic("a document that's referred to is listed")
  Document { ..listed, correction: none }
}

spec fn has_no_circle(documents: Documents) -> Bool {
  opaque
  every id: DocumentId { not rests_on(documents, :either, id, id) }
}

// `plan`'s claims say nothing of a call that panics. This proves that none does, on a catalog that
// has no circle and no loose reference. Nothing calls it.
pub fn always_has_a_plan(
  sources: Sources,
  wanted: [DocumentId],
  in_hand: [DocumentId],
  correctable: [DocumentId],
) {
  spec documents = sources.documents
  proved require every id in wanted { documents.has(id) }
  proved require every id: DocumentId {
    if documents.get(id) is some(document) {
      sources.places.has(document.place)
        and not rests_on(documents, :either, id, id)
        and (every required in direct(documents, :either, id) { documents.has(required) })
        and if document.correction is some(correction) { sources.places.has(correction.place) }
    }
  }

  claim never panics

  prove requirements.is_enough(documents, :correcting(correctable), documents.keys(), wanted)
  prove has_no_circle(documents)
  _ = plan(sources, wanted, in_hand, correctable: correctable)
}
