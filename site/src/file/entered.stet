// What an officer enters in a desk's form, and what will become of it when it's sent.
import calls
import unicode
import /share/objections { Fault, Objection, Standing }
import /share/words { Note }
import /src/answers { Sheet }
import /src/files { Paper }

// What the officer has entered for one document so far. With no fault, it isn't an objection.
pub data Entered { fault: Fault? = none, reason: Text = "", needs_new: Bool = false }

pub fn Entered.new(objection: Objection) -> Entered {
  Entered { fault: objection.fault, reason: objection.reason, needs_new: objection.needs_new }
}

// The tick is kept while it's hidden, in case the officer goes back to Faulty.
pub fn Entered.without_hidden_tick(self) -> Entered {
  Entered { ..self, needs_new: @needs_new and @fault is some(:faulty) }
}

// As it would be sent.
fn Entered.tidied(self) -> Entered {
  Entered { ..@without_hidden_tick(), reason: unicode.trim(@reason) }
}

pub fn objection_for(paper: Paper, entered: Entered) -> Objection? {
  tidy = entered.tidied()
  fault = try tidy.fault
  reason = Note.of(tidy.reason)
    else fail calls.invalid("Keep the note on “{paper.name}” to 300 characters.")
  if fault is :faulty and reason.is_empty() {
    fail calls.invalid("Say what's wrong with “{paper.name}”.")
  }

  Objection { document: paper.id, fault, reason, needs_new: tidy.needs_new }
}

// What the form says will become of an objection. The form sends its `standing` too, and the server
// refuses an answer for which that's no longer so.
pub table Forecast       | standing: Standing {
  free                   | :stands
  repeated               | :stands
  needs_consent          | :awaits_consent
  has_consent            | :has_consent
  refused                | :refused
  refused_and_ends_unmet | :refused
}

pub fn forecast_for(sheet: Sheet, paper: Paper, entered: Entered) -> Forecast {
  if not paper.is_unchanged { return :free }

  tidy = entered.tidied()
  if sheet.on_last_slip.any(it => has_words(it, paper, tidy)) { return :repeated }

  ruling =
    sheet.rulings.first_where(it => has_words(it.objection, paper, tidy)) else return :needs_consent
  if ruling.has_consent { return :has_consent }
  if sheet.basis.refused.has(ruling.objection) { :refused_and_ends_unmet } else { :refused }
}

fn has_words(objection: Objection, paper: Paper, tidy: Entered) -> Bool {
  objection.document == paper.id and Entered(objection) == tidy
}

// Any desk's objections to this paper on the last slip, if it hasn't come since. Words that several
// desks used are listed once.
pub fn unmet_for(sheet: Sheet, paper: Paper) -> List<Entered> {
  var unmet = List<Entered>()
  for objection in sheet.on_last_slip {
    if objection.document == paper.id and paper.is_unchanged {
      unmet.push_unique(Entered(objection))
    }
  }

  unmet
}
