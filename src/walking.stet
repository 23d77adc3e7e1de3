// Chooses which document to fetch next, so that a journey has few stops.
import /share/entries { DocumentId, PlaceId }
import ./requirements { Documents, correction_for, follows }

// `follows` has all that the document has to come after, even through one that's already in hand.
data Errand { name: Text, place: PlaceId, follows: List<DocumentId> }

pub type Errands { by_id: Map<DocumentId, Errand> }

pub fn Errands.new(
  documents: Documents,
  correctable: [DocumentId],
  needed: [DocumentId],
) -> Errands {
  claim every id in needed {
    result.by_id.get(id) is some(errand)
      and where_got(documents, correctable, id) == errand.place
      and every other: DocumentId {
        errand.follows.has(other) == follows(documents, correctable, id, other)
      }
  }

  by_id = Map.of(needed, id => {
    document = documents.get(id) else panic("a document that's referred to is listed")
    (
      copy id,
      Errand {
        name: document.name,
        place: correction_for(documents, correctable, id)?.place else document.place,
        follows: requirements.all_before(documents, correctable, id),
      },
    )
  })

  Errands { by_id }
}

pub spec fn where_got(documents: Documents, correctable: [DocumentId], id: Str) -> PlaceId? {
  document = try documents.get(id)
  if correctable.has(id) and document.correction is some(it) { it.place } else { document.place }
}

pub fn Errands.is_too_early(self, id: Str, left: [DocumentId]) -> Bool {
  require @by_id.has(id)

  @get(id).follows.any(earlier => left.has(earlier))
}

// Of those `left` that wait for no other, the one that costs least walking.
pub fn Errands.nearest(self, left: [DocumentId], done: [DocumentId]) -> DocumentId? {
  proved require @covers(done) and @covers(left)
  claim never panics
  claim if result is some(next) {
    left.has(next) and not @is_too_early(next, left)
  } else {
    every id in left { @is_too_early(id, left) }
  }

  left.filter(id => not @is_too_early(id, left)).min_by(id => @cost(id, done, left))
}

// The documents to get at `office` at the end. That's all of those got there, except any that an
// earlier stop has to follow. A correction that's brought forward can bring others with it.
pub fn Errands.for_last_stop(self, needed: [DocumentId], office: PlaceId?) -> List<DocumentId> {
  claim never panics
  claim every id: DocumentId {
    result.has(id)
      == (needed.has(id)
        and @is_at(id, office)
        and every other in needed { result.has(other) or not @comes_after(other, id) })
  }

  var last = needed.filter(id => @is_at(id, office))
  loop {
    invariant every id in last { needed.has(id) and @is_at(id, office) }
    invariant every id in needed {
      if @is_at(id, office) and not last.has(id) {
        any other in needed { not last.has(other) and @comes_after(other, id) }
      }
    }

    earlier = needed.filter(id => not last.has(id))
    awaited = last.filter(id => earlier.any(other => @comes_after(other, id)))
    if awaited.is_empty() { return last }
    last.retain(id => not awaited.has(id))
  }
}

fn Errands.is_at(self, id: Str, place: PlaceId?) -> Bool {
  @by_id.get(id) is some(errand) and errand.place == place
}

fn Errands.comes_after(self, id: Str, other: Str) -> Bool {
  @by_id.get(id) is some(errand) and errand.follows.has(other)
}

// The reasons not to fetch a document next, with the weightiest first. The name settles a tie.
data Cost { is_elsewhere: Bool, needs_second_visit: Bool, name: Text }

Cost is Ordered

fn Errands.cost(self, id: Str, done: [DocumentId], left: [DocumentId]) -> Cost {
  proved require left.has(id) and @covers(done) and @covers(left)
  claim never panics

  errand = @get(id)
  Cost {
    is_elsewhere: done.last() is some(last) and @get(last).place != errand.place,
    needs_second_visit: @waits_for_elsewhere(errand.place, left),
    name: errand.name,
  }
}

// Whether something that's left to fetch at this place has to follow something from another.
fn Errands.waits_for_elsewhere(self, place: Str, left: [DocumentId]) -> Bool {
  proved require @covers(left)
  claim never panics

  left.any(id => {
    errand = @get(id)
    errand.place == place
      and errand.follows.any(earlier => left.has(earlier) and @get(earlier).place != place)
  })
}

spec fn Errands.covers(self, ids: [DocumentId]) -> Bool {
  every id in ids { @by_id.has(id) }
}

fn Errands.get(self, id: Str) -> read Errand {
  proved require @by_id.has(id)
  claim never panics

  @by_id.get(id) else panic("each needed document has an errand")
}
