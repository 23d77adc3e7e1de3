// What the server saves, and the rules that it follows. Rows are held in memory, and each change is
// synced to a log on disk before the reply is sent.
import sha256
import server/members
import server/private_rows { Private }
import server/saved_state
import server/store
import /share/applicant { Applicant }
import /share/entries { Desk, DeskId, Document, DocumentId, Office, Place, PlaceId, Service }
import /share/words { Name }
import /share/roles { Role }
import ./access_rules
import ./case_file { CaseFile }
import ./catalog_rules
import ./file_rules
import ./history_rules
import ./itinerary { Sources }
import ./slip_rules

pub type State {
  // By user id. Show these to others, and not email addresses.
  pub names: store.Table<Text, Name> = store.Table(),

  // The catalog.
  pub office: Office = Office {},
  pub places: store.Table<PlaceId, Place> = store.Table(),
  pub documents: store.Table<DocumentId, Document> = store.Table(),
  pub desks: store.Table<DeskId, Desk> = store.Table(),
  pub services: store.Table<Text, Service> = store.Table(),

  // These are by a file's number, and its events are then numbered in order.
  pub files: store.Table<Int, CaseFile, store.InMemory, FileIndexes> = store.Table(),
  pub applicants: store.Table<Int, Private<Cover>, store.InMemory, CoverIndexes> = store.Table(),
  pub history: store.Table<(Int, Int), Event> = store.Table(),
}

pub State is store.Tables

// The parts of the catalog that a journey is planned from.
pub fn State.sources(self) -> Sources {
  Sources {
    documents: @documents.all().to_map(),
    places: @places.all().to_map(),
    office: @office.place,
  }
}

// The private part of a file: who it's for, and the code with which they can follow it.
pub data Cover { applicant: Applicant, code: Text }

// The owner of everything private. access.stet says who may read on its behalf.
pub const the_office = "office"

pub data CoverIndexes { code_hash: store.Index<[u8; 32]> }

pub CoverIndexes is store.Indexes<Int, Private<Cover>> {
  fn add_keys(edit self, _number: Int, cover: Private<Cover>) {
    hash = sha256.sha256(cover.read_for_index(@code_hash).code)
    @code_hash.add_unique(hash)
  }
}

pub data FileIndexes {
  status: store.Index<Text>,
  desk: store.Index<DeskId>,
  document: store.Index<DocumentId>,
  returned_for: store.Index<DocumentId>,
  completed_after: store.Index<Int>,  // how many returns, where 2 stands for any more too
}

pub FileIndexes is store.Indexes<Int, CaseFile> {
  fn add_keys(edit self, _number: Int, file: CaseFile) {
    @status.add(file.status.name)
    for desk in file.service.desks { @desk.add(desk) }
    for document in documents_named(file) + file.at_home { @document.add(document) }
    for objection in file.slips.flat_map(it => it.slip.objections) {
      @returned_for.add(objection.document)
    }

    if file.status is :completed { @completed_after.add(min(file.slips.size, 2)) }
  }
}

// The documents whose names are looked up to show this file, with its service's first.
pub fn documents_named(file: CaseFile) -> List<DocumentId> {
  claim every _, answer in file.answers {
    every objection in answer.objections { result.has(objection.document) }
  }

  objections = file.slips.flat_map(it => it.slip.objections)
    + file.answers.values().flat_map(it => it.objections)
  var named: List<DocumentId> = file.service.documents
  for id in file.old_papers + file.new_papers + objections.map(it => it.document) {
    named.push_unique(id)
  }

  prove every objection in objections { named.has(objection.document) }

  named
}

// A line of a file's history. It's kept as words, so that it outlasts changes to the catalog.
pub data Event {
  summary: Text,
  details: List<Text>,
  private_details: Private<List<Text>>? = none,  // any that quote the applicant's own
  by: Text,
  by_name: Text? = none,
  at: Moment,
}

pub const database = saved_state.Database<State>.new()

// Users sign in with an email address that they've shown is theirs. Their session is in a cookie.
pub const store_options: saved_state.Options = saved_state.Options {
  members: members.Options {
    token_transport: :cookie,
    names: :confirmed_emails,
    // So that a chief officer who leaves can be removed by another.
    top_role: Role.chief.rank(),
  },
}

pub State is saved_state.Stored {
  keeps_members = true
  keeps_jobs = true
  staff_role = Role.chief.rank()  // The lowest rank for an export that takes `Staff`.

  // This runs after every change, whichever mutation made it. If a rule is broken, nothing is
  // saved. Each of these modules has the checks for one heading in NOTES.md, and begins by saying
  // which rules there have none. A `proved require` shows that no mutation ever breaks that rule.
  fn rules(before: State, after: State, edit tx: saved_state.Tx) {
    // A new table won't compile until it's listed here, as a reminder to give it a rule.
    State {
      names: _,
      office: _,
      places: _,
      documents: _,
      desks: _,
      services: _,
      files: _,
      applicants: _,
      history: _,
    } = after

    access_rules.check_roles(before, after, edit tx)
    access_rules.check_seats(before, after, edit tx)
    file_rules.check_contents(before, after, edit tx)
    file_rules.check_visits(before, after, edit tx)
    file_rules.check_objections(before, after, edit tx)
    slip_rules.check_needs(before, after, edit tx)
    slip_rules.check_steps(before, after, edit tx)
    history_rules.check(before, after, edit tx)

    // One rule has to stay here. Without a `proved require` of its own, this function would have to
    // prove those above of any two States, in place of passing them on to each mutation.
    kept_history = tx.keeps_rule(
      "the history is never rewritten, or written in another's name",
      history_rules.only_gains_own_lines(before, after, tx.user_id),
    )
    proved require kept_history
  }

  // These check "The catalog" in NOTES.md. They also run on all the rows when a new release starts.
  fn invariants(before: State, after: State, edit checks: saved_state.Checks) {
    catalog_rules.check_whole(before, after, edit checks)
    checks.guard_rule(
      "whatever a file refers to exists",
      file_rules.references_exist(before, after),
    )
  }
}
