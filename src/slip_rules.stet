// The rules that tie a slip to its file and to the catalog, as they were when it was issued. The
// Slip type's own rules trust its `in_hand` and its copies of the catalog, so they rest on these.
import /share/entries { Document }
import /share/objections { Slip }
import /share/steps { Step }
import ./case_file { CaseFile }
import ./file_rules { each_change, holds }
import ./requirements { Documents }
import ./state { State }

// Tests each slip that a change issues, with its file as it was just before.
pub fn each_new_slip(before: State, after: State, rule: fn(CaseFile, Slip) -> Bool) -> Bool {
  each_change(before, after, (was, now) => {
    issued = now.slips.get(was.slips.size) else return true
    rule(was, issued.slip)
  })
}

pub fn invents_no_objection(file: CaseFile, slip: Slip) -> Bool {
  slip.objections.all(objection => {
    file.service.desks.any(desk => {
      file.answers.get(desk) is some(answer) and answer.objections.has(objection)
    })
  })
}

pub fn relies_on_sound_papers(file: CaseFile, slip: Slip) -> Bool {
  slip.in_hand.all(id => holds(file, id) and not is_objected_to(slip, id))
}

pub fn lists_only_what_is_needed(file: CaseFile, slip: Slip) -> Bool {
  slip.steps.all(step => {
    is_objected_to(slip, step.id)
      or (not holds(file, step.id) and slip.steps.any(it => it.document.requires.has(step.id)))
  })
}

// A slip counts on the copy at home, unless the file's own is sound.
pub fn follows_the_marks(db: State, file: CaseFile, slip: Slip) -> Bool {
  slip.at_home.all(id => file.at_home.has(id))
    and file.at_home.all(
      id => slip.at_home.has(id) == (not holds(file, id) or is_objected_to(slip, id))
    )
    and slip.steps.all(step => not file.at_home.has(step.id))
    and slip.from_home.all(entry => {
      file.at_home.has(entry.id)
        and is_objected_to(slip, entry.id)
        and as_issued(db, entry.id) == entry.details
    })
}

// A document is corrected just when the catalog and every objection allow it. The applicant then
// has the faulty copy to show.
pub fn corrects_what_it_may(db: State, file: CaseFile, slip: Slip) -> Bool {
  slip.steps.all(step => {
    may_be_corrected = db.documents.get(step.id)?.correction is not none
      and holds(file, step.id)
      and is_objected_to(slip, step.id)
      and slip.objections.all(
        it => it.document != step.id or (it.fault is :faulty and not it.needs_new)
      )
    step.method == if may_be_corrected { :correct } else { :issue }
  })
}

pub fn matches_catalog(db: State, slip: Slip) -> Bool {
  slip.steps.all(step => {
    listed_for(db, step) == step.document
      and db.places.get(step.document.place) == step.place
      and step.show.map(shown => shown.id) == step.document.requires
      and step.show.all(shown => as_issued(db, shown.id) == shown.details)
  })
}

fn listed_for(db: State, step: Step) -> Document? {
  issued = try as_issued(db, step.id)
  if step.method != :correct { return issued }

  correction = try db.documents.get(step.id)?.correction
  Document {
    ..issued,
    place: correction.place,
    requires: correction.requires,
    advice: correction.advice,
  }
}

fn as_issued(db: State, id: Str) -> Document? {
  db.documents.get(id).map(listed => Document { ..listed, correction: none })
}

pub fn has_corrections_in_order(db: State, slip: Slip) -> Bool {
  documents = db.documents.all().to_map()
  every i in 0..slip.steps.size {
    slip.steps[i].method != :correct or is_after_all_it_needs(documents, slip.steps, i)
  }
}

fn is_after_all_it_needs(documents: Documents, steps: [Step], position: Int) -> Bool {
  earlier = requirements.all_it_takes(documents, :either, steps[position].document.requires)
  every j in position..steps.size { not earlier.has(steps[j].id) }
}

pub fn is_in_order(db: State, slip: Slip) -> Bool {
  documents = db.documents.all().to_map()
  every i in 0..slip.steps.size {
    earlier = requirements.all_for(documents, :issuing, slip.steps[i].id)
    every j in i..slip.steps.size { not earlier.has(slip.steps[j].id) }
  }
}

// What the rules are for: whoever follows a slip is served at each counter, and ends with all
// that's objected to. This goes by the catalog and the file, and not by the slip's copies of them.
// Its claim proves it of any slip that passes those rules, so the server needn't call it.
pub fn wastes_no_journey(db: State, file: CaseFile, slip: Slip) -> Bool {
  claim if relies_on_sound_papers(file, slip)
      and follows_the_marks(db, file, slip)
      and corrects_what_it_may(db, file, slip)
      and matches_catalog(db, slip) {
    result
  }

  (every i in 0..slip.steps.size {
    db.documents.get(slip.steps[i].id) is some(listed) and is_served(listed, file, slip, i)
  })
    and slip.objections.all(objection => {
      slip.steps.any(step => step.id == objection.document)
        or (file.at_home.has(objection.document)
          and slip.from_home.any(it => it.id == objection.document))
    })
}

// Whether the applicant has all that's asked for at the counter of this step.
fn is_served(listed: Document, file: CaseFile, slip: Slip, position: Int) -> Bool {
  step = slip.steps[position]
  if step.method != :correct {
    return listed.requires.all(id => has_by_then(file, slip, position, id))
  }

  correction = listed.correction else return false
  holds(file, step.id) and correction.requires.all(id => has_by_then(file, slip, position, id))
}

fn has_by_then(file: CaseFile, slip: Slip, position: Int, id: Str) -> Bool {
  (holds(file, id) and not is_objected_to(slip, id))
    or file.at_home.has(id)
    or any j in 0..position { slip.steps[j].id == id }
}

fn is_objected_to(slip: Slip, document: Str) -> Bool {
  slip.objections.any(objection => objection.document == document)
}
