// A desk's answer: it clears a file, or names the documents that are missing or faulty.
import calls { Seen }
import json { Json }
import unicode
import server/backend { Tx, User }
import /share/entries { DeskId }
import /share/objections { Objection, Standing, finding }
import ./access
import ./account { name_of }
import ./case_file { CaseFile, Ruling }
import ./desks
import ./documents
import ./files { Paper, Visit }
import ./history
import ./procedure
import ./state { State, documents_named }
import ./unmet

// What an answer depends on, so a change to any of it stops the next press. Other desks' answers
// aren't in it, so desks can work at the same time. The form starts with the objections in
// `earlier` and `carried`.
pub data Basis {
  visit: Visit,
  desk: DeskId,
  earlier: List<Objection>?,
  carried: List<Objection>,

  // The refused words for papers to which this desk has an unmet objection. Sending them would end
  // that objection, and the form warns of it. `Sheet.rulings` has them too, but doesn't say whose
  // objection they'd end, and stops no press.
  refused: List<Objection>,
}

pub Basis is Json { visit as "round" }  // as `Visit` explains

// An earlier objection is left out if a clerk has since corrected whether its paper came.
fn Basis.new(number: Int, file: CaseFile, desk: Str) -> Basis {
  earlier = file.answers.get(desk).map(answer => {
    answer.objections.filter(
      it => answer.new_papers.has(it.document) == file.new_papers.has(it.document)
    )
  })

  unmet_documents = unmet.of_desk(file, desk).map(it => it.document)
  refused = file.rulings
    .filter(ruling => not ruling.has_consent and unmet_documents.has(ruling.objection.document))
    .map(ruling => ruling.objection)
  Basis { visit: Visit(number, file), desk, earlier, carried: unmet.carried(file, desk), refused }
}

// All that a desk needs in order to answer.
pub data Sheet {
  basis: Basis,
  applicant: Text,
  service: Text,
  desk_name: Text,
  papers: List<Paper>,
  other_documents: List<Paper>,
  on_last_slip: List<Objection>,

  // Every decision on this visit, from which the form says what will become of any objection. They
  // aren't in the basis, where one on some other desk's objection would stop this desk too.
  rulings: List<Ruling>,
}

export query sheet(user: User, db: State, number: Int, desk: DeskId) -> Sheet {
  file = access.file_at_desk(db, user, number, desk)
  procedure.check_in_office(file)
  named = documents_named(file)
  others = db.documents.all().keys().filter(id => not named.has(id))
  Sheet {
    basis: Basis(number, file, desk),
    applicant: access.cover(db, user, number).applicant.name,
    service: file.service.name,
    desk_name: desks.find(db, desk).name,
    papers: named.map(id => Paper(db, file, id)),
    other_documents: others.map(id => Paper(db, file, id)).sorted_by(paper => paper.name),
    on_last_slip: file.slips.last()?.slip.objections else [],
    rulings: file.rulings,
  }
}

// `told` is what the form said about consent for each objection. A page that's still open from
// before forms sent that leaves it out, and its answer is taken without the check.
export mutation give(
  user: User,
  edit db: State,
  edit tx: Tx,
  seen: Seen<Basis>,
  objections: List<Objection>,
  told: List<Standing>? = none,
) {
  // The store's rules follow an objection from the saved answer to the slip. This gets it that far.
  claim if succeeds {
    db.files.row(seen.value.visit.number) is some(now)
      and now.answers.get(seen.value.desk) is some(answer)
      and says_the_same(answer.objections, objections)
  }

  // What the form said about consent is what happens.
  claim if succeeds and told is some(standings) {
    db.files.row(seen.value.visit.number) is some(now)
      and now.answers.get(seen.value.desk) is some(answer)
      and answer.objections.map(it => now.standing(it)) == standings
  }

  (number, desk) = (seen.value.visit.number, seen.value.desk)
  var file = access.file_at_desk(db, user, number, desk)
  procedure.check_in_office(file)
  seen.check_unchanged(Basis(number, file, desk))

  tidy = tidied(objections)
  changes = changes_to_unmet(db, file, desk, tidy)
  procedure.answer(edit file, desk, tidy, user.id, name_of(db, user.id), tx.now)
  if told is some(standings) { check_told_rightly(file, tidy, standings) }

  verdict = if tidy.is_empty() { "cleared the file" } else { "objected" }
  summary = "{desks.find(db, desk).name} {verdict}"
  details = tidy.map(objection => describe(db, objection)) + changes
  history.save(edit db, tx, number, file, summary, details)
}

spec fn says_the_same(saved: [Objection], sent: [Objection]) -> Bool {
  saved.size == sent.size and every i in 0..sent.size {
    saved[i].document == sent[i].document
      and saved[i].fault == sent[i].fault
      and saved[i].needs_new == sent[i].needs_new
      and saved[i].reason == unicode.trim(sent[i].reason)
  }
}

// Refuses an answer whose form has missed a decision. Going through `Seen` gives the same refusal
// as a basis that's out of date, so the page asks the officer to look again in the same way.
fn check_told_rightly(file: CaseFile, objections: [Objection], told: List<Standing>) {
  Seen.of(told).check_unchanged(objections.map(it => file.standing(it)))
}

// A stray space mustn't make a repeated objection count as a new one.
fn tidied(objections: [Objection]) -> List<Objection> {
  if Set.of(objections.map(it => it.document)).size < objections.size {
    fail calls.invalid("Name each document only once.")
  }

  objections.map(it => Objection { ..it, reason: unicode.trim(it.reason) })
}

// Says which of its unmet objections a desk drops or rewords by giving this answer.
fn changes_to_unmet(db: State, file: CaseFile, desk: Str, answer: [Objection]) -> List<Text> {
  unmet.of_desk(file, desk).filter_map(asked => {
    given = answer.first_where(it => it.document == asked.document)
    if given == asked or given == unmet.as_it_is_now(file, desk, asked) { return none }

    change = match given.map(it => file.standing(it)) {
      none => "dropped its objection on the last slip"
      some(:refused) => "dropped its objection on the last slip, for words that had been refused"
      some(_) => "reworded its objection on the last slip"
    }

    "{desks.find(db, desk).name} {change}. {describe(db, asked)}"
  })
}

// Describes an objection for the history. It refuses a document that isn't in the catalog.
pub fn describe(db: State, objection: Objection) -> Text {
  name = documents.find(db, objection.document).name
  words = "{name}: {finding(objection.fault, objection.needs_new)}"
  if objection.reason.is_empty() { words } else { "{words} ({objection.reason})" }
}
