// What a clerk does to a file.
import calls { Edit, Seen }
import json { Json }
import unicode
import server/backend { After, Tx, User }
import server/private_rows { Private }
import /share/applicant { Applicant }
import /share/entries { DocumentId, Ids }
import /share/objections { Slip }
import /share/words { Note }
import ./access
import ./account { name_of }
import ./case_file { CaseFile }
import ./codes
import ./documents
import ./files { Visit }
import ./history
import ./procedure
import ./services
import ./state { Cover, State, the_office }

// Gives the new file's number. A transaction can't draw a random code, so this does that first,
// and NewFile's `save` is the transaction.
// allow(mass-assignment): the clerk types every field of the applicant.
export mutation open(
  user: User,
  applicant: Applicant,
  service: Text,
  papers: Ids,
) -> After<NewFile, Int> {
  claim if succeeds { result.value.papers == papers }

  access.permit(user, :work_counter)
  After(NewFile { cover: Cover { applicant, code: codes.new() }, service, papers })
}

data NewFile { cover: Cover, service: Text, papers: List<DocumentId> }

NewFile is backend.Change {
  fn save(self, user: User, edit db: State, edit tx: Tx) -> Int {
    claim if succeeds { has_new_papers(db, result, @papers) }

    access.permit(user, :work_counter)
    number = db.files.size() + 1
    if db.files.has(number) { panic("files are numbered from 1, and never deleted") }

    file = CaseFile {
      service: services.find(db, @service),
      since: tx.now,
      new_papers: @papers.sorted(),
    }

    details = handed_in(db, @papers)
    db.applicants.insert(number, Private(the_office, @cover))
    history.save(edit db, tx, number, file, history.opened, details)
    number
  }
}

// allow(mass-assignment): the clerk types every field of the applicant.
export mutation correct_applicant(
  user: User,
  edit db: State,
  edit tx: Tx,
  number: Int,
  change: Edit<Applicant>,
) -> Applicant {
  procedure.check_open(access.file_to(db, user, :work_counter, number))
  cover = access.cover(db, user, number)
  applicant = change.over(cover.applicant)
  if applicant != cover.applicant {
    db.applicants.put(number, Private(the_office, Cover { ..cover, applicant }))
    changes = Private(the_office, changes_between(cover.applicant, applicant))
    history.record(
      edit db,
      tx,
      number,
      "Corrected the applicant's details",
      private_details: changes,
    )
  }

  applicant
}

fn changes_between(before: Applicant, after: Applicant) -> List<Text> {
  Applicant { name, address, phone } = before  // A new detail won't compile until it's listed here.
  details: List<(Text, Text, Text)> = [
    ("Name", name, after.name),
    ("Address", address, after.address),
    ("Phone", phone, after.phone),
  ]
  details
    .filter(((_, was, now)) => was != now)
    .map(((label, was, now)) => "{label} changed from {quoted(was)} to {quoted(now)}")
}

fn quoted(detail: Str) -> Text {
  if detail.is_empty() { "nothing" } else { "“{detail}”" }
}

export mutation correct_papers(
  user: User,
  edit db: State,
  edit tx: Tx,
  seen: Seen<Visit>,
  papers: Ids,
) {
  claim if succeeds { has_new_papers(db, seen.value.number, papers) }

  var file = seen_file(db, user, seen)
  was_at_home = file.at_home
  procedure.correct_papers(edit file, papers)
  if file.new_papers == seen.value.new_papers { return }

  details = handed_in(db, papers) + no_longer_at_home(db, was_at_home, file)
  history.save(edit db, tx, seen.value.number, file, "Corrected the papers", details)
}

// This changes one mark, so clerks who work at the same time don't undo each other's.
export mutation set_at_home(
  user: User,
  edit db: State,
  edit tx: Tx,
  number: Int,
  document: DocumentId,
  is_at_home: Bool,
) {
  claim if succeeds {
    (old db).files.row(number) is some(was)
      and db.files.row(number) is some(now)
      and every id: DocumentId {
        now.at_home.has(id) == if id == document { is_at_home } else { was.at_home.has(id) }
      }
  }

  var file = access.file_to(db, user, :work_counter, number)
  was_at_home = file.at_home.has(document)
  procedure.mark(edit file, document, is_at_home)
  if is_at_home == was_at_home { return }

  summary = if is_at_home { "Marked as at home" } else { "No longer marked as at home" }
  history.save(edit db, tx, number, file, summary, details: [documents.find(db, document).name])
}

// What a clerk is looking at when they return a file.
pub data Returning { visit: Visit, slip: Slip }

pub Returning is Json { visit as "round" }  // as `Visit` explains

// allow(mass-assignment): it's only compared.
export mutation send_back(user: User, edit db: State, edit tx: Tx, seen: Seen<Returning>) {
  number = seen.value.visit.number
  var file = access.file_to(db, user, :work_counter, number)
  visit = Visit(number, file)
  slip = procedure.send_back(edit file, db.sources(), user.id, name_of(db, user.id), tx.now)
  seen.check_unchanged(Returning { visit, slip })

  details = line_of("To fetch", slip.steps.map(step => step.document.name))
    + line_of("To bring from home", slip.from_home.map(entry => entry.details.name))
  history.save(edit db, tx, number, file, "Returned with slip {file.slips.size}", details)
}

export mutation take_in(user: User, edit db: State, edit tx: Tx, seen: Seen<Visit>, papers: Ids) {
  claim if succeeds { has_new_papers(db, seen.value.number, papers) }

  var file = seen_file(db, user, seen)
  was_at_home = file.at_home
  procedure.take_in(edit file, papers, tx.now)
  details = handed_in(db, papers) + no_longer_at_home(db, was_at_home, file)
  history.save(edit db, tx, seen.value.number, file, history.came_back, details)
}

export mutation complete(user: User, edit db: State, edit tx: Tx, seen: Seen<Visit>) {
  var file = seen_file(db, user, seen)
  procedure.complete(edit file, tx.now)
  history.save(edit db, tx, seen.value.number, file, "Completed the file")
}

export mutation withdraw(user: User, edit db: State, edit tx: Tx, seen: Seen<Visit>, reason: Note) {
  var file = seen_file(db, user, seen)
  if unicode.trim(reason).is_empty() {
    fail calls.invalid("Say why it's being withdrawn.", field: "reason")
  }

  procedure.withdraw(edit file, tx.now)
  history.save(edit db, tx, seen.value.number, file, "Withdrew the file", details: [reason])
}

// Whether just these papers are saved as handed in on this visit. Any other counts as unchanged, so
// the rule on consent rests on this.
spec fn has_new_papers(db: State, number: Int, papers: [DocumentId]) -> Bool {
  db.files.row(number) is some(file) and is_permutation(file.new_papers, papers)
}

// Returns an open file, if the user is a clerk whose screen wasn't out of date.
fn seen_file(db: State, user: User, seen: Seen<Visit>) -> CaseFile {
  file = access.file_to(db, user, :work_counter, seen.value.number)
  procedure.check_open(file)
  seen.check_unchanged(Visit(seen.value.number, file))
  file
}

// Describes the papers for the history. It refuses any that isn't in the catalog.
fn handed_in(db: State, papers: [DocumentId]) -> List<Text> {
  names = papers.map(id => documents.find(db, id).name).sorted()
  [if names.is_empty() { "Nothing was handed in." } else { "Handed in: {names.join(", ")}" }]
}

// Says, for the history, which of these marks the file has lost.
fn no_longer_at_home(db: State, marks: [DocumentId], file: CaseFile) -> List<Text> {
  lost = marks.filter(id => not file.at_home.has(id))
  line_of("No longer marked as at home", lost.map(id => documents.find(db, id).name).sorted())
}

fn line_of(label: Str, names: [Text]) -> List<Text> {
  if names.is_empty() { [] } else { ["{label}: {names.join(", ")}"] }
}
