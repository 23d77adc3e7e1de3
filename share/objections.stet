// What a desk can find wrong with a file, and the slip that gathers it.
import unicode
import ./entries { Document, DocumentId, Entry }
import ./steps { Step, can_be_followed, lists_each_once }
import ./words { Note }

pub type Fault = missing | faulty

// A desk ticks `needs_new` if correcting a faulty paper won't do.
pub data Objection {
  document: DocumentId,
  fault: Fault,
  reason: Note = "",
  needs_new: Bool = false,
}
  where if fault is :missing { not needs_new } else { not unicode.trim(reason).is_empty() },
    "Say what's wrong with a faulty document. A missing one can't need a new copy."

// What's wrong, in words for the staff.
pub fn finding(fault: Fault, needs_new: Bool) -> Text {
  if needs_new { "{fault.name} and needs a new one" } else { fault.name }
}

// `stands` is for an objection that needs no consent.
pub type Standing = stands | awaits_consent | has_consent | refused

pub data Slip {
  objections: List<Objection>,
  in_hand: List<DocumentId>,  // the sound papers that the file held
  steps: List<Step>,
  at_home: List<DocumentId> = [],         // those that were marked, and aren't in hand
  from_home: List<Entry<Document>> = [],  // those of them that are objected to
}
  where lists_each_once(steps)
    and can_be_followed(steps, in_hand + at_home)
    and meets_all(steps, from_home, objections)
    and from_home.all(entry => from_home.count(it => it.id == entry.id) == 1)

// The documents that the applicant is told to fetch, or to bring from home.
pub fn Slip.listed(self) -> List<DocumentId> {
  @steps.map(step => step.id) + @from_home.map(entry => entry.id)
}

fn meets_all(steps: [Step], from_home: [Entry<Document>], objections: [Objection]) -> Bool {
  objections.all(objection => {
    steps.any(step => step.id == objection.document)
      or from_home.any(entry => entry.id == objection.document)
  })
}
