// The steps of a journey to fetch documents, and what makes a list of them right.
import ./entries { Document, DocumentId, Entry, Place }

pub type Method = issue | correct

// One document to fetch, and the others to `show` for it. A step has its own copy of what the
// catalog says, so that a slip stays as it was issued.
pub data Step {
  key id: DocumentId,
  document: Document,  // To correct it, this has its correction's place, requirements and advice.
  place: Place,
  show: List<Entry<Document>>,
  method: Method? = none,  // This is none on a slip from before there were corrections.
}

pub fn lists_each_once(steps: [Step]) -> Bool {
  every i in 0..steps.size {
    every j in 0..i { steps[i].id != steps[j].id }
  }
}

// Whether someone who sets out with `in_hand` has all that's required at each step.
pub fn can_be_followed(steps: [Step], in_hand: [DocumentId]) -> Bool {
  every i in 0..steps.size {
    steps[i].document.requires.all(required => {
      in_hand.has(required) or is_listed_before(steps, i, required)
    })
  }
}

fn is_listed_before(steps: [Step], position: Int, id: Str) -> Bool {
  any j in 0..position { steps[j].id == id }
}
