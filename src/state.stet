// What the server saves, and the rules that it follows. Rows are held in memory, and each change is
// synced to a log on disk before the reply is sent.
import sha256
import server/members
import server/private_rows { Private }
import server/saved_state
import server/store
import /share/applicant { Applicant }
import /share/entries { Desk, DeskId, Document, DocumentId, Office, Place, PlaceId, Service }
import /share/words { Name }
import /share/roles { Role }
import ./account { name_of }
import ./case_file { CaseFile }
import ./catalog_rules
import ./file_rules { each_change }
import ./itinerary { Sources }
import ./slip_rules { each_new_slip }

pub type State {
  // By user id. Show these to others, and not email addresses.
  pub names: store.Table<Text, Name> = store.Table(),

  // The catalog.
  pub office: Office = Office {},
  pub places: store.Table<PlaceId, Place> = store.Table(),
  pub documents: store.Table<DocumentId, Document> = store.Table(),
  pub desks: store.Table<DeskId, Desk> = store.Table(),
  pub services: store.Table<Text, Service> = store.Table(),

  // These are by a file's number, and its events are then numbered in order.
  pub files: store.Table<Int, CaseFile, store.InMemory, FileIndexes> = store.Table(),
  pub applicants: store.Table<Int, Private<Cover>, store.InMemory, CoverIndexes> = store.Table(),
  pub history: store.Table<(Int, Int), Event> = store.Table(),
}

pub State is store.Tables

// The parts of the catalog that a journey is planned from.
pub fn State.sources(self) -> Sources {
  Sources {
    documents: @documents.all().to_map(),
    places: @places.all().to_map(),
    office: @office.place,
  }
}

// The private part of a file: who it's for, and the code with which they can follow it.
pub data Cover { applicant: Applicant, code: Text }

// The owner of everything private. access.stet says who may read on its behalf.
pub const the_office = "office"

pub data CoverIndexes { code_hash: store.Index<[u8; 32]> }

pub CoverIndexes is store.Indexes<Int, Private<Cover>> {
  fn add_keys(edit self, _number: Int, cover: Private<Cover>) {
    hash = sha256.sha256(cover.read_for_index(@code_hash).code)
    @code_hash.add_unique(hash)
  }
}

pub data FileIndexes {
  status: store.Index<Text>,
  desk: store.Index<DeskId>,
  document: store.Index<DocumentId>,
  returned_for: store.Index<DocumentId>,
  completed_after: store.Index<Int>,  // how many returns, where 2 stands for any more too
}

pub FileIndexes is store.Indexes<Int, CaseFile> {
  fn add_keys(edit self, _number: Int, file: CaseFile) {
    @status.add(file.status.name)
    for desk in file.service.desks { @desk.add(desk) }
    for document in documents_named(file) + file.at_home { @document.add(document) }
    for objection in file.slips.flat_map(it => it.slip.objections) {
      @returned_for.add(objection.document)
    }

    if file.status is :completed { @completed_after.add(min(file.slips.size, 2)) }
  }
}

// The documents whose names are looked up to show this file, with its service's first.
pub fn documents_named(file: CaseFile) -> List<DocumentId> {
  claim every _, answer in file.answers {
    every objection in answer.objections { result.has(objection.document) }
  }

  objections = file.slips.flat_map(it => it.slip.objections)
    + file.answers.values().flat_map(it => it.objections)
  var named: List<DocumentId> = file.service.documents
  for id in file.old_papers + file.new_papers + objections.map(it => it.document) {
    named.push_unique(id)
  }

  prove every objection in objections { named.has(objection.document) }
  prove every _, answer in file.answers {
    every objection in answer.objections { objections.has(objection) }
  }

  named
}

// A line of a file's history. It's kept as words, so that it outlasts changes to the catalog.
pub data Event {
  summary: Text,
  details: List<Text>,
  private_details: Private<List<Text>>? = none,  // any that quote the applicant's own
  by: Text,
  by_name: Text? = none,
  at: Moment,
}

pub const database = saved_state.Database<State>.new()

// Users sign in with an email address that they've shown is theirs. Their session is in a cookie.
pub const store_options: saved_state.Options = saved_state.Options {
  members: members.Options {
    token_transport: :cookie,
    names: :confirmed_emails,
    // So that a chief officer who leaves can be removed by another.
    top_role: Role.chief.rank(),
  },
}

pub State is saved_state.Stored {
  keeps_members = true
  keeps_jobs = true
  staff_role = Role.chief.rank()  // The lowest rank for an export that takes `Staff`.

  // This runs after every change, whichever mutation made it. If a rule is broken, nothing is
  // saved. Each `proved require` shows that no mutation ever breaks that rule.
  fn rules(before: State, after: State, edit tx: saved_state.Tx) {
    // A new table won't compile until it's listed here, as a reminder to give it a rule.
    State {
      names,
      office: _,
      places: _,
      documents: _,
      desks: _,
      services: _,
      files: _,
      applicants: _,
      history,
    } = after

    is_chief = tx.role >= Role.chief.rank()
    name = name_of(before, tx.user_id)

    only_own_name = names.all_changes(before.names, (member_id, _, _) => member_id == tx.user_id)
    tx.guard_rule("only the chief officer can set someone else's name", only_own_name or is_chief)

    kept_catalog = tx.keeps_rule(
      "only the chief officer changes the catalog",
      is_chief or catalog_rules.is_unchanged(before, after),
    )
    proved require kept_catalog

    kept_rulings = tx.keeps_rule(
      "only the chief officer gives or refuses consent",
      is_chief or each_change(before, after, file_rules.has_same_rulings),
    )
    proved require kept_rulings

    kept_counter = tx.keeps_rule(
      "only a clerk does the counter's work",
      tx.role >= Role.clerk.rank() or file_rules.has_no_counter_work(before, after),
    )
    proved require kept_counter

    kept_seats = tx.keeps_rule(
      "nobody answers for a desk unless they sit at it",
      each_change(
        before,
        after,
        (was, now) => file_rules.has_only_own_answers(before, tx.user_id, was, now),
      ),
    )
    proved require kept_seats

    kept_answers = tx.keeps_rule(
      "a desk answers in the caller's name, about the present papers of a file in the office",
      each_change(
        before,
        after,
        (was, now) => file_rules.has_fresh_answers(tx.user_id, name, was, now),
      ),
    )
    proved require kept_answers

    kept_opening = tx.keeps_rule(
      "a file is opened for an applicant, with a listed service and all of its desks",
      file_rules.opens_with_its_service(before, after),
    )
    proved require kept_opening

    kept_past = tx.keeps_rule(
      "a file's desks and slips never change, and nor does a closed file",
      each_change(before, after, file_rules.keeps_the_past),
    )
    proved require kept_past

    kept_applicants = tx.keeps_rule(
      "an applicant's details are never removed, or changed once their file is closed",
      file_rules.keeps_applicants(before, after),
    )
    proved require kept_applicants

    kept_desks = tx.keeps_rule(
      "a file isn't returned or completed until every desk has answered",
      each_change(before, after, file_rules.waits_for_every_desk),
    )
    proved require kept_desks

    kept_corrections = tx.keeps_rule(
      "every desk answers again once the papers have changed",
      each_change(before, after, file_rules.revives_no_answer),
    )
    proved require kept_corrections

    kept_rounds = tx.keeps_rule(
      "a file that comes back needs new answers and new consent",
      each_change(before, after, file_rules.starts_each_round_afresh),
    )
    proved require kept_rounds

    kept_papers = tx.keeps_rule(
      "a file keeps the papers of earlier visits, and gains no others",
      each_change(before, after, file_rules.keeps_its_papers),
    )
    proved require kept_papers

    kept_marks = tx.keeps_rule(
      "a mark changes only by itself in the office, or when its paper is handed in",
      each_change(before, after, file_rules.keeps_marks_apart),
    )
    proved require kept_marks

    kept_consent = tx.keeps_rule(
      "a new objection to an unchanged document needs consent",
      each_change(before, after, file_rules.has_consent_for_new_objections),
    )
    proved require kept_consent

    kept_objections = tx.keeps_rule(
      "every objection reaches the slip, unless the chief officer refuses it",
      each_change(before, after, file_rules.loses_no_objection),
    )
    proved require kept_objections

    kept_askers = tx.keeps_rule(
      "a file that comes back keeps each desk's objections on its last slip",
      each_change(before, after, file_rules.remembers_who_asked),
    )
    proved require kept_askers

    kept_sources = tx.keeps_rule(
      "every objection on a slip was made by one of the file's desks",
      each_new_slip(before, after, slip_rules.invents_no_objection),
    )
    proved require kept_sources

    kept_in_hand = tx.keeps_rule(
      "a slip relies only on sound papers that are in the file",
      each_new_slip(before, after, slip_rules.relies_on_sound_papers),
    )
    proved require kept_in_hand

    kept_needs = tx.keeps_rule(
      "nobody is sent for a document that they don't need",
      each_new_slip(before, after, slip_rules.lists_only_what_is_needed),
    )
    proved require kept_needs

    kept_at_home = tx.keeps_rule(
      "a slip sends nobody for what's at home, and relies on nothing else being there",
      each_new_slip(
        before,
        after,
        (file, slip) => slip_rules.follows_the_marks(before, file, slip),
      ),
    )
    proved require kept_at_home

    kept_methods = tx.keeps_rule(
      "a paper is corrected just when the catalog and every objection to it allow that",
      each_new_slip(
        before,
        after,
        (file, slip) => slip_rules.corrects_what_it_may(before, file, slip),
      ),
    )
    proved require kept_methods

    kept_copies = tx.keeps_rule(
      "a slip says what the catalog does",
      each_new_slip(before, after, (_, slip) => slip_rules.matches_catalog(before, slip)),
    )
    proved require kept_copies

    kept_order = tx.keeps_rule(
      "a slip lists no document before one that it takes to obtain it",
      each_new_slip(before, after, (_, slip) => slip_rules.is_in_order(before, slip)),
    )
    proved require kept_order

    kept_correction_order = tx.keeps_rule(
      "a slip lists no correction before a document that it needs",
      each_new_slip(before, after, (_, slip) => slip_rules.has_corrections_in_order(before, slip)),
    )
    proved require kept_correction_order

    kept_issuers = tx.keeps_rule(
      "a slip is issued in the caller's name",
      each_change(before, after, (was, now) => file_rules.has_own_slip(tx.user_id, name, was, now)),
    )
    proved require kept_issuers

    kept_record = tx.keeps_rule(
      "every change to a file is in its history",
      file_rules.is_recorded(before, after),
    )
    proved require kept_record

    kept_history = tx.keeps_rule(
      "the history is never rewritten, or written in another's name",
      history.all_changes(
        before.history,
        (_, was, now) => was is none
          and now is some(line)
          and line.by == tx.user_id
          and line.by_name == name,
      ),
    )
    proved require kept_history
  }

  // This also runs on all the rows when a new release starts.
  fn invariants(before: State, after: State, edit checks: saved_state.Checks) {
    catalog_rules.check_whole(before, after, edit checks)
    checks.guard_rule(
      "whatever a file refers to exists",
      file_rules.references_exist(before, after),
    )
  }
}
