// Who may see and do what. Queries and mutations ask here, and don't test the user themselves.
import calls
import sha256
import server/backend { User }
import server/private_rows
import /share/roles { Role }
import ./case_file { CaseFile, Status }
import ./codes
import ./state { Cover, State, the_office }

pub type Action = work_counter | give_consent | edit_catalog | manage_people | read_report

table least_role(action: Action) -> Role {
  :work_counter => :clerk
  else          => :chief
}

table refusal(action: Action) -> Str {
  :work_counter  => "Only a clerk can do that."
  :give_consent  => "Only the chief officer can give or refuse consent."
  :edit_catalog  => "Only the chief officer can change the catalog."
  :manage_people => "Only the chief officer can manage accounts."
  :read_report   => "Only the chief officer can read the report."
}

pub fn may(user: User, action: Action) -> Bool { user.role >= least_role(action).rank() }

pub fn permit(user: User, action: Action) {
  if not may(user, action) { fail calls.forbidden(refusal(action)) }
}

pub fn sits_at(db: State, user: User, desk: Str) -> Bool {
  db.desks.get(desk) is some(found) and found.officers.has(user.id)
}

fn may_see(db: State, user: User, saved: CaseFile) -> Bool {
  may(user, :work_counter) or saved.service.desks.any(desk => sits_at(db, user, desk))
}

// Who may read a file, stated apart from the code above.
pub spec fn is_open_to(db: State, user: User, number: Int) -> Bool {
  db.files.row(number) is some(saved)
    and (user.role >= Role.clerk.rank() or any id in saved.service.desks {
      db.desks.row(id) is some(desk) and desk.officers.has(user.id)
    })
}

// A file that the user may not see is refused in the same words as one that doesn't exist.
pub fn file(db: State, user: User, number: Int) -> CaseFile {
  claim succeeds == is_open_to(db, user, number)
  claim if succeeds { identical(db.files.row(number), some(result)) }

  if db.files.get(number) is some(saved) and may_see(db, user, saved) { return saved }
  fail calls.not_found("There's no such file, or it doesn't go to your desk.")
}

pub fn file_numbers(db: State, user: User, status: Status) -> List<Int> {
  claim every number in result { is_open_to(db, user, number) }

  var numbers = List<Int>()
  for row in db.files.all_with_key(it => it.status, status.name) {
    if row.read(saved => may_see(db, user, saved)) { numbers.push(row.key()) }
  }

  numbers
}

pub fn file_to(db: State, user: User, action: Action, number: Int) -> CaseFile {
  permit(user, action)
  file(db, user, number)
}

pub fn file_at_desk(db: State, user: User, number: Int, desk: Str) -> CaseFile {
  saved = file(db, user, number)
  if not saved.service.desks.has(desk) {
    fail calls.not_found("This file doesn't go to that desk.")
  }

  if not sits_at(db, user, desk) { fail calls.forbidden("You don't sit at that desk.") }
  saved
}

// An applicant has no account, so the code on their receipt is what lets them in.
pub fn file_with_code(db: State, typed: Str) -> (Int, CaseFile) {
  unknown = calls.invalid("No file has that code. Check all 16 digits.", field: "code")
  code = codes.parse(typed) else fail unknown
  (number, _) = db.applicants.find(it => it.code_hash, sha256.sha256(code)) else fail unknown
  (number, db.files.get(number) else panic("a cover is saved with its file"))
}

// This and `private_details` are the only ways to an applicant's name, address, phone number or
// code, as main.stet claims.
pub fn cover(db: State, user: User, number: Int) -> Cover {
  claim if succeeds { is_open_to(db, user, number) }

  _ = file(db, user, number)
  stored = db.applicants.get(number) else panic("a file is opened with its cover")
  stored.read(private_rows.read_as(the_office)) else panic("the office owns every cover")
}

// What one line of a file's history quotes of its applicant's details.
pub fn private_details(db: State, user: User, number: Int, position: Int) -> List<Text> {
  claim succeeds == is_open_to(db, user, number)

  _ = file(db, user, number)
  stored = db.history.get((number, position))?.private_details else return []
  stored.read(private_rows.read_as(the_office)) else panic("the office owns every history")
}
