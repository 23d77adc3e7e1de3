// One file, as the staff see it.
import json { Json }
import server/backend { User }
import /share/applicant { Applicant }
import /share/entries { DeskId, DocumentId }
import /share/objections { Objection, Slip, Standing }
import /share/stages { Stage }
import ./access
import ./account { name_at_the_time, name_of }
import ./case_file { CaseFile }
import ./desks
import ./documents
import ./readiness { is_ready_to_return }
import ./state { State, documents_named }
import ./unmet

pub data FileView {
  number: Int,
  applicant: Applicant,
  service: Text,
  stage: Stage,
  since: Moment,
  visit: Visit,
  slip: Slip?,
  papers: List<Paper>,
  at_home: List<Paper>,
  desks: List<DeskView>,
  rewordings: List<Rewording>,
  history: List<EventView>,  // newest first
  may_work_counter: Bool,
}

pub FileView is Json { visit as "round" }  // as `Visit` explains

// A document that the file has or should have. One that's both old and new has been replaced.
pub data Paper { key id: DocumentId, name: Text, is_old: Bool, is_new: Bool, is_unchanged: Bool }

pub fn Paper.new(db: State, file: CaseFile, id: Str) -> Paper {
  Paper {
    id,
    name: documents.find(db, id).name,
    is_old: file.old_papers.has(id),
    is_new: file.new_papers.has(id),
    is_unchanged: file.is_unchanged(id),
  }
}

// Which visit, and which papers, someone was looking at when they acted. A call's JSON names this
// "round", as earlier builds did, so that a page which is open during an upgrade goes on working.
// `corrections` is the file's count of that name, and has nothing to do with the catalog's.
pub data Visit { number: Int, slip_count: Int, new_papers: List<DocumentId>, corrections: Int }

pub fn Visit.new(number: Int, file: CaseFile) -> Visit {
  Visit {
    number,
    slip_count: file.slips.size,
    new_papers: file.new_papers,
    corrections: file.corrections,
  }
}

pub data DeskView {
  key id: DeskId,
  name: Text,
  officers: List<Text>,
  answer: Signature?,
  objections: List<ObjectionView>,
  is_awaited: Bool,
  may_answer: Bool,
}

pub data Signature { by: Text, at: Moment }

pub data ObjectionView {
  objection: Objection,
  document_name: Text,
  standing: Standing,
  may_decide: Bool,
}

// A desk's unmet objection, which ends if the chief officer refuses its new words.
pub data Rewording { desk_name: Text, was: Objection, now: Objection }

pub fn rewordings(db: State, file: CaseFile) -> List<Rewording> {
  claim if names_only_listed(db, file) { succeeds }

  if file.status != :in_office { return [] }

  file.service.desks.flat_map(desk => {
    desk_name = desks.find(db, desk).name
    unmet.reworded(file, desk).map(((was, now)) => Rewording { desk_name, was, now })
  })
}

pub data EventView { key position: Int, summary: Text, details: List<Text>, by: Text, at: Moment }

export query get(user: User, db: State, number: Int) -> FileView {
  claim if access.is_open_to(db, user, number) and db.files.row(number) is some(saved) {
    if names_only_listed(db, saved) { succeeds }
  }

  claim if succeeds and db.files.row(number) is some(saved) and is_ready_to_return(saved) {
    result.stage is :ready_to_return
      and result.visit.number == number
      and result.slip is some(slip)
      and is_up_to_date(db, saved, result.visit, slip)
  }

  file = access.file(db, user, number)
  FileView {
    number,
    applicant: access.cover(db, user, number).applicant,
    service: file.service.name,
    stage: file.stage(),
    since: file.since,
    visit: Visit(number, file),
    slip: current_slip(db, file),
    papers: documents_named(file).map(id => Paper(db, file, id)),
    at_home: file.at_home.map(id => Paper(db, file, id)),
    desks: file.service.desks.map(id => desk_view(db, user, file, id)),
    rewordings: rewordings(db, file),
    history: events(db, user, number),
    may_work_counter: access.may(user, :work_counter),
  }
}

// Whether a screen that shows this visit and this draft of a slip is up to date.
pub spec fn is_up_to_date(db: State, file: CaseFile, visit: Visit, slip: Slip) -> Bool {
  visit == Visit(visit.number, file) and slip == file.draft_slip(db.sources())
}

// `State.invariants` checks this of every saved file.
pub spec fn names_only_listed(db: State, file: CaseFile) -> Bool {
  (every id in documents_named(file) { db.documents.row(id) is not none })
    and (every id in file.at_home { db.documents.row(id) is not none })
    and every id in file.service.desks { db.desks.row(id) is not none }
}

// The slip that the applicant holds, or the one that the answers add up to so far.
fn current_slip(db: State, file: CaseFile) -> Slip? {
  if file.status is :returned { return file.slips.last()?.slip }
  if file.is_closed() { return none }

  draft = file.draft_slip(db.sources())
  if draft.objections.is_empty() { none } else { draft }
}

fn desk_view(db: State, user: User, file: CaseFile, id: Str) -> DeskView {
  claim if names_only_listed(db, file) and file.service.desks.has(id) { succeeds }

  desk = desks.find(db, id)
  signature = file.answers.get(id)
    .map(answer => Signature { by: name_at_the_time(db, answer.by, answer.by_name), at: answer.at })
  DeskView {
    id,
    name: desk.name,
    officers: desk.officers.map(officer => name_of(db, officer)),
    answer: if file.has_answered(id) { signature } else { none },
    objections: file.objections_of(id).map(objection => ObjectionView {
      objection,
      document_name: documents.find(db, objection.document).name,
      standing: file.standing(objection),
      may_decide: file.status is :in_office and access.may(user, :give_consent),
    }),
    is_awaited: file.status is :in_office and not file.has_answered(id),
    may_answer: file.status is :in_office and access.sits_at(db, user, id),
  }
}

fn events(db: State, user: User, number: Int) -> List<EventView> {
  claim if access.is_open_to(db, user, number) { succeeds }

  db.history.all().under(number).reversed().to_list().map((((_, position), event)) => {
    state.Event { summary, details, private_details, by, by_name, at } = event
    quoted = if private_details is none {
      []
    } else {
      access.private_details(db, user, number, position)
    }

    EventView {
      position,
      summary,
      details: details + quoted,
      by: name_at_the_time(db, by, by_name),
      at,
    }
  })
}
