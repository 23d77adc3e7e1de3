import messages

// The words that applicants read, which can be translated.
pub table Say             | text: Literal? {
  stop(number: Int)       | `Stop {number}`
  missing                 | `Missing`
  faulty                  | `Get it corrected`
  needed_for(names: Text) | `Needed to get: {names}`
  show(names: Text)       | `Show there: {names}`
  take_along(names: Text) | `Take these with you: {names}`
}

pub Say is translated
