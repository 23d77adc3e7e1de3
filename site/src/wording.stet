import messages

// The words that applicants read, which site/catalogs/ne.json has in Nepali.
import icons { Icon }
import locale
import /share/words { in_nepali }

pub table Say                              | text: Literal? {
  stop(number: Int)                        | `Stop {number}`
  missing                                  | `Missing`
  get_corrected                            | `Get it corrected`
  get_new                                  | `Get a new one`
  faulty_in_file                           | `The copy in your file is faulty`
  faulty_copy(name: Text)                  | `{name} (faulty copy)`
  at_home(name: Text)                      | `{name} (at home)`
  from_home                                | `Bring from home`
  only_from_home                           | `There's nothing to fetch, only papers to bring from home`
  needed_for(names: Text)                  | `Needed to get: {names}`
  show(names: Text)                        | `Show there: {names}`
  take_along(names: Text)                  | `Take these with you: {names}`
  file(number: Text)                       | `File {number}`
  receipt                                  | `Receipt`
  received                                 | `The office has received these papers`
  received_nothing                         | `The office has received no papers yet`
  return_slip(number: Int)                 | `Return slip {number}`
  old_slip                                 | `This slip is no longer current.`
  fetch(count: Int)                        | `{count, plural, one {Fetch this document} other {Fetch these # documents, in this order}}`
  promise                                  | `Every desk has seen your file, and this is all that they ask for. A new objection to an unchanged document needs the consent of the chief officer.`
  issued_by(name: Text)                    | `Issued by {name}`
  check_first                              | `Before you travel, check your file on our website with this code.`
  phone(number: Text)                      | `Phone: {number}`
  motto                                    | `One slip. Fewer journeys.`
  introduction                             | `Every desk looks at your file before it comes back to you. You get one list of what to fetch, from where and in what order.`
  check_file                               | `Check your file`
  code                                     | `The code on your receipt or slip`
  check                                    | `Check`
  being_checked(answered: Int, desks: Int) | `Your file is being checked. Desks that have answered: {answered} of {desks}.`
  being_decided                            | `Every desk has answered. The result will be here soon.`
  completed                                | `Your file is complete. There's nothing more to fetch.`
  withdrawn                                | `This file has been withdrawn.`
  what_to_bring                            | `What to bring`
  which_service                            | `What are you applying for?`
  no_services                              | `The office hasn't listed its services yet.`
  tick_what_you_have                       | `Tick what you already have.`
  to_bring                                 | `Bring to the office`
  on_the_way                               | `Needed to get those`
  have_everything                          | `You have everything that this service asks for.`
}

pub Say is translated

fn is_nepali() -> Bool { locale.language().starts_with("ne") }

// Chooses between the two names that the chief officer gave something.
pub fn named(name: Str, nepali_name: Str) -> Text {
  if is_nepali() { in_nepali(name, nepali_name) } else { name }
}

// The heading of a slip, which may have no steps.
pub fn errand(step_count: Int) -> Text {
  say(if step_count == 0 { :only_from_home } else { :fetch(step_count) })
}

pub view LanguageLink() {
  <a class="button ghost" href={if is_nepali() { "?lang=en" } else { "?lang=ne" }}>
    <Icon name={icons.languages}/>
    if is_nepali() { "English" } else { "Nepali" }
  </a>
}
