// The rules that tie a slip to its file and to the catalog, as they were when it was issued. The
// Slip type's own rules trust its `in_hand` and its copies of the catalog, so they rest on these.
import /share/objections { Slip }
import ./case_file { CaseFile }
import ./file_rules { each_change, holds }
import ./requirements
import ./state { State }

// Tests each slip that a change issues, with its file as it was just before.
pub fn each_new_slip(before: State, after: State, rule: fn(CaseFile, Slip) -> Bool) -> Bool {
  each_change(before, after, (was, now) => {
    issued = now.slips.get(was.slips.size) else return true
    rule(was, issued.slip)
  })
}

pub fn invents_no_objection(file: CaseFile, slip: Slip) -> Bool {
  slip.objections.all(objection => {
    file.service.desks.any(desk => {
      file.answers.get(desk) is some(answer) and answer.objections.has(objection)
    })
  })
}

pub fn relies_on_sound_papers(file: CaseFile, slip: Slip) -> Bool {
  slip.in_hand.all(id => holds(file, id) and not is_objected_to(slip, id))
}

pub fn lists_only_what_is_needed(file: CaseFile, slip: Slip) -> Bool {
  slip.steps.all(step => {
    is_objected_to(slip, step.id)
      or (not holds(file, step.id) and slip.steps.any(it => it.document.requires.has(step.id)))
  })
}

pub fn matches_catalog(db: State, slip: Slip) -> Bool {
  slip.steps.all(step => {
    db.documents.get(step.id) == step.document
      and db.places.get(step.document.place) == step.place
      and step.show.map(shown => shown.id) == step.document.requires
      and step.show.all(shown => db.documents.get(shown.id) == shown.details)
  })
}

pub fn is_in_order(db: State, slip: Slip) -> Bool {
  documents = db.documents.all().to_map()
  every i in 0..slip.steps.size {
    earlier = requirements.all_for(documents, :issuing, slip.steps[i].id)
    every j in i..slip.steps.size { not earlier.has(slip.steps[j].id) }
  }
}

fn is_objected_to(slip: Slip, document: Str) -> Bool {
  slip.objections.any(objection => objection.document == document)
}
