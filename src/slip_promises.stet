// What `CaseFile.draft_slip` promises of a slip. Only claims use this. slip_rules.stet says much
// the same of every slip that's saved, and is written apart on purpose.
import /share/entries { Document, DocumentId }
import /share/objections { Slip }
import ./case_file { CaseFile }
import ./itinerary { Sources }
import ./requirements { Documents }

// Every objection on it was made by one of the file's desks.
pub spec fn comes_from_the_desks(file: CaseFile, slip: Slip) -> Bool {
  every objection in slip.objections {
    any desk in file.service.desks {
      file.answers.get(desk) is some(answer) and answer.objections.has(objection)
    }
  }
}

// Nobody is told to rely on a paper that they don't have, or on one that's been found faulty.
pub spec fn has_sound_papers_in_hand(file: CaseFile, slip: Slip) -> Bool {
  every id in slip.in_hand {
    (file.old_papers.has(id) or file.new_papers.has(id)) and not objects_to(slip, id)
  }
}

// Unless there's an objection to it, nobody is sent for a paper that they have or can't use.
pub spec fn fetches_nothing_needless(file: CaseFile, slip: Slip) -> Bool {
  every step in slip.steps {
    if not objects_to(slip, step.id) {
      not file.old_papers.has(step.id)
        and not file.new_papers.has(step.id)
        and any other in slip.steps { other.document.requires.has(step.id) }
    }
  }
}

// What's at home is never fetched, and is counted on unless the file's own copy is sound.
pub spec fn counts_on_what_is_at_home(file: CaseFile, slip: Slip) -> Bool {
  (every step in slip.steps { not file.at_home.has(step.id) }) and every id: DocumentId {
    slip.at_home.has(id) == (file.at_home.has(id) and (not file.holds(id) or objects_to(slip, id)))
  }
}

// What's to be brought from home is marked and objected to, and is named as in the catalog.
pub spec fn brings_only_what_is_asked(documents: Documents, file: CaseFile, slip: Slip) -> Bool {
  every entry in slip.from_home {
    file.at_home.has(entry.id)
      and objects_to(slip, entry.id)
      and documents.get(entry.id) is some(listed)
      and entry.details == Document { ..listed, correction: none }
  }
}

// Its steps say what the catalog does, are in order, and end at this office.
pub spec fn has_a_proper_journey(sources: Sources, file: CaseFile, slip: Slip) -> Bool {
  correctable = file.correctable(slip.objections)
  ids = slip.steps.map(step => step.id)
  (every step in slip.steps { itinerary.is_from_catalog(sources, correctable, step) })
    and itinerary.is_in_order(sources.documents, correctable, slip.steps)
    and itinerary.ends_at_office(sources.documents, sources.office, correctable, ids)
}

spec fn objects_to(slip: Slip, id: Str) -> Bool {
  any objection in slip.objections { objection.document == id }
}
