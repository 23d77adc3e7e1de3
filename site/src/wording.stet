import messages

// The words that applicants read, which can be translated.
pub table Say              | text: Literal? {
  stop(number: Int)        | `Stop {number}`
  missing                  | `Missing`
  faulty                   | `Get it corrected`
  needed_for(names: Text)  | `Needed to get: {names}`
  show(names: Text)        | `Show there: {names}`
  take_along(names: Text)  | `Take these with you: {names}`
  file(number: Text)       | `File {number}`
  receipt                  | `Receipt`
  received                 | `The office has received these papers`
  received_nothing         | `The office has received no papers yet`
  return_slip(number: Int) | `Return slip {number}`
  old_slip                 | `This slip is no longer current.`
  fetch(count: Int)        | `{count, plural, one {Fetch this document} other {Fetch these # documents, in this order}}`
  promise                  | `Every desk has seen your file, and this is all that they ask for. A new objection to an unchanged document needs the consent of the chief officer.`
  issued_by(name: Text)    | `Issued by {name}`
  check_first              | `Before you travel, check your file on our website with this code.`
  phone(number: Text)      | `Phone: {number}`
}

pub Say is translated
