// The store's checks of "The slip" in NOTES.md. They tie a slip to its file and to the catalog, as
// they were when it was issued. These of its rules have no check here:
// - That it lists each document once, and every one that it objects to: the Slip type's `where`
//   tests that. It trusts the slip's `in_hand` and copies of the catalog, so it rests on these.
// - That it can be followed: `wastes_no_journey` shows that from the rest.
// - That it ends at this office: `itinerary.plan` has the claims.
// - "Take these with you": the page works that out, and it's only tested, in journey.tests.
import server/saved_state { Tx }
import /share/entries { Document }
import /share/objections { Slip }
import /share/steps { Step }
import ./case_file { CaseFile }
import ./file_rules { each_change, holds }
import ./requirements { Documents }
import ./state { State }

// What a slip asks for, and what it counts on the applicant to have.
pub fn check_needs(before: State, after: State, edit tx: Tx) {
  kept_sources = tx.keeps_rule(
    "every objection on a slip was made by one of the file's desks",
    each_new_slip(before, after, invents_no_objection),
  )
  proved require kept_sources

  kept_in_hand = tx.keeps_rule(
    "a slip relies only on sound papers that are in the file",
    each_new_slip(before, after, relies_on_sound_papers),
  )
  proved require kept_in_hand

  kept_needs = tx.keeps_rule(
    "nobody is sent for a document that they don't need",
    each_new_slip(before, after, lists_only_what_is_needed),
  )
  proved require kept_needs

  kept_at_home = tx.keeps_rule(
    "a slip sends nobody for what's at home, and relies on nothing else being there",
    each_new_slip(before, after, (file, slip) => follows_the_marks(before, file, slip)),
  )
  proved require kept_at_home
}

// What its steps say, and their order.
pub fn check_steps(before: State, after: State, edit tx: Tx) {
  kept_methods = tx.keeps_rule(
    "a paper is corrected just when the catalog and every objection to it allow that",
    each_new_slip(before, after, (file, slip) => corrects_what_it_may(before, file, slip)),
  )
  proved require kept_methods

  kept_copies = tx.keeps_rule(
    "a slip says what the catalog does",
    each_new_slip(before, after, (_, slip) => matches_catalog(before, slip)),
  )
  proved require kept_copies

  kept_order = tx.keeps_rule(
    "a slip lists no document before one that it takes to obtain it",
    each_new_slip(before, after, (_, slip) => is_in_order(before, slip)),
  )
  proved require kept_order

  kept_correction_order = tx.keeps_rule(
    "a slip lists no correction before a document that it needs",
    each_new_slip(before, after, (_, slip) => has_corrections_in_order(before, slip)),
  )
  proved require kept_correction_order
}

// Tests each slip that a change issues, with its file as it was just before.
fn each_new_slip(before: State, after: State, rule: fn(CaseFile, Slip) -> Bool) -> Bool {
  each_change(before, after, (was, now) => {
    issued = now.slips.get(was.slips.size) else return true
    rule(was, issued.slip)
  })
}

fn invents_no_objection(file: CaseFile, slip: Slip) -> Bool {
  slip.objections.all(objection => {
    file.service.desks.any(desk => {
      file.answers.get(desk) is some(answer) and answer.objections.has(objection)
    })
  })
}

fn relies_on_sound_papers(file: CaseFile, slip: Slip) -> Bool {
  slip.in_hand.all(id => holds(file, id) and not is_objected_to(slip, id))
}

fn lists_only_what_is_needed(file: CaseFile, slip: Slip) -> Bool {
  slip.steps.all(step => {
    is_objected_to(slip, step.id)
      or (not holds(file, step.id) and slip.steps.any(it => it.document.requires.has(step.id)))
  })
}

// A slip counts on the copy at home, unless the file's own is sound.
fn follows_the_marks(db: State, file: CaseFile, slip: Slip) -> Bool {
  slip.at_home.all(id => file.at_home.has(id))
    and file.at_home.all(
      id => slip.at_home.has(id) == (not holds(file, id) or is_objected_to(slip, id))
    )
    and slip.steps.all(step => not file.at_home.has(step.id))
    and slip.from_home.all(entry => {
      file.at_home.has(entry.id)
        and is_objected_to(slip, entry.id)
        and as_issued(db, entry.id) == entry.details
    })
}

// A document is corrected just when the catalog and every objection allow it. The applicant then
// has the faulty copy to show.
fn corrects_what_it_may(db: State, file: CaseFile, slip: Slip) -> Bool {
  slip.steps.all(step => {
    may_be_corrected = db.documents.get(step.id)?.correction is not none
      and holds(file, step.id)
      and is_objected_to(slip, step.id)
      and slip.objections.all(
        it => it.document != step.id or (it.fault is :faulty and not it.needs_new)
      )
    step.method == if may_be_corrected { :correct } else { :issue }
  })
}

fn matches_catalog(db: State, slip: Slip) -> Bool {
  slip.steps.all(step => {
    listed_for(db, step) == step.document
      and db.places.get(step.document.place) == step.place
      and step.show.map(shown => shown.id) == step.document.requires
      and step.show.all(shown => as_issued(db, shown.id) == shown.details)
  })
}

fn listed_for(db: State, step: Step) -> Document? {
  issued = try as_issued(db, step.id)
  if step.method != :correct { return issued }

  correction = try db.documents.get(step.id)?.correction
  Document {
    ..issued,
    place: correction.place,
    requires: correction.requires,
    advice: correction.advice,
  }
}

fn as_issued(db: State, id: Str) -> Document? {
  db.documents.get(id).map(listed => Document { ..listed, correction: none })
}

fn has_corrections_in_order(db: State, slip: Slip) -> Bool {
  documents = db.documents.all().to_map()
  every i in 0..slip.steps.size {
    slip.steps[i].method != :correct or is_after_all_it_needs(documents, slip.steps, i)
  }
}

fn is_after_all_it_needs(documents: Documents, steps: [Step], position: Int) -> Bool {
  earlier = requirements.all_it_takes(documents, :either, steps[position].document.requires)
  every j in position..steps.size { not earlier.has(steps[j].id) }
}

fn is_in_order(db: State, slip: Slip) -> Bool {
  documents = db.documents.all().to_map()
  every i in 0..slip.steps.size {
    earlier = requirements.all_for(documents, :issuing, slip.steps[i].id)
    every j in i..slip.steps.size { not earlier.has(slip.steps[j].id) }
  }
}

// What the rules are for: whoever follows a slip is served at each counter, and ends with all
// that's objected to. This goes by the catalog and the file, and not by the slip's copies of them.
// Its claim proves it of any slip that passes those rules, so the server needn't call it.
pub fn wastes_no_journey(db: State, file: CaseFile, slip: Slip) -> Bool {
  claim if relies_on_sound_papers(file, slip)
      and follows_the_marks(db, file, slip)
      and corrects_what_it_may(db, file, slip)
      and matches_catalog(db, slip) {
    result
  }

  (every i in 0..slip.steps.size {
    db.documents.get(slip.steps[i].id) is some(listed) and is_served(listed, file, slip, i)
  })
    and slip.objections.all(objection => {
      slip.steps.any(step => step.id == objection.document)
        or (file.at_home.has(objection.document)
          and slip.from_home.any(it => it.id == objection.document))
    })
}

// Whether the applicant has all that's asked for at the counter of this step.
fn is_served(listed: Document, file: CaseFile, slip: Slip, position: Int) -> Bool {
  step = slip.steps[position]
  if step.method != :correct {
    return listed.requires.all(id => has_by_then(file, slip, position, id))
  }

  correction = listed.correction else return false
  holds(file, step.id) and correction.requires.all(id => has_by_then(file, slip, position, id))
}

fn has_by_then(file: CaseFile, slip: Slip, position: Int, id: Str) -> Bool {
  (holds(file, id) and not is_objected_to(slip, id))
    or file.at_home.has(id)
    or any j in 0..position { slip.steps[j].id == id }
}

fn is_objected_to(slip: Slip, document: Str) -> Bool {
  slip.objections.any(objection => objection.document == document)
}
