// What a desk can find wrong with a file, and the slip that gathers it.
import unicode
import ./entries { DocumentId }
import ./steps { Step, can_be_followed, lists_each_once }
import ./words { Note }

pub type Fault = missing | faulty

// A desk ticks `needs_new` if correcting a faulty paper won't do.
pub data Objection {
  document: DocumentId,
  fault: Fault,
  reason: Note = "",
  needs_new: Bool = false,
}
  where if fault is :missing { not needs_new } else { not unicode.trim(reason).is_empty() },
    "Say what's wrong with a faulty document. A missing one can't need a new copy."

// What's wrong, in words for the staff.
pub fn finding(fault: Fault, needs_new: Bool) -> Text {
  if needs_new { "{fault.name} and needs a new one" } else { fault.name }
}

// `stands` is for an objection that needs no consent.
pub type Standing = stands | awaits_consent | has_consent | refused

// `in_hand` has the sound papers that the file held, which the applicant needn't fetch.
pub data Slip { objections: List<Objection>, in_hand: List<DocumentId>, steps: List<Step> }
  where lists_each_once(steps) and can_be_followed(steps, in_hand) and meets_all(steps, objections)

fn meets_all(steps: [Step], objections: [Objection]) -> Bool {
  objections.all(objection => steps.any(step => step.id == objection.document))
}
