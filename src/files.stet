// One file, as the staff see it.
import server/backend { User }
import /share/applicant { Applicant }
import /share/entries { DeskId, DocumentId }
import /share/stages { Stage }
import ./access
import ./account { name_of }
import ./case_file { CaseFile }
import ./desks
import ./documents
import ./state { State, documents_named }

pub data FileView {
  number: Int,
  applicant: Applicant,
  service: Text,
  stage: Stage,
  since: Moment,
  papers: List<Paper>,
  desks: List<DeskView>,
  history: List<EventView>,  // newest first
  may_work_counter: Bool,
}

// A document that the file has or should have. One that's both old and new has been replaced.
pub data Paper { key id: DocumentId, name: Text, is_old: Bool, is_new: Bool }

pub data DeskView { key id: DeskId, name: Text, officers: List<Text> }

pub data EventView { key position: Int, summary: Text, details: List<Text>, by: Text, at: Moment }

export query get(user: User, db: State, number: Int) -> FileView {
  file = access.file(db, user, number)
  FileView {
    number,
    applicant: access.cover(db, user, number).applicant,
    service: file.service.name,
    stage: file.stage(),
    since: file.since,
    papers: documents_named(file).map(id => paper(db, file, id)),
    desks: file.service.desks.map(id => desk_view(db, id)),
    history: events(db, number),
    may_work_counter: access.may(user, :work_counter),
  }
}

fn paper(db: State, file: CaseFile, id: Str) -> Paper {
  name = documents.find(db, id).name
  Paper { id, name, is_old: file.old_papers.has(id), is_new: file.new_papers.has(id) }
}

fn desk_view(db: State, id: Str) -> DeskView {
  desk = desks.find(db, id)
  DeskView { id, name: desk.name, officers: desk.officers.map(officer => name_of(db, officer)) }
}

fn events(db: State, number: Int) -> List<EventView> {
  db.history.all().under(number).reversed().map(row => {
    state.Event { summary, details, by, at } = row.value()
    EventView { position: row.key().1, summary, details, by: name_of(db, by), at }
  })
}
