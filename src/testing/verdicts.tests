// Asks the store's rules about a change that no mutation would make.
import server/private_rows { Private }
import server/saved_state
import /share/applicant { Applicant }
import /share/roles { Role }
import ../case_file { CaseFile }
import ../state { Cover, Event, State, the_office }
import ./small_office { at, small_office }

// Returns the name of the first rule that this edit breaks. The users "chief" and "clerk" have
// those roles, and anyone else is a desk officer.
pub fn broken_rule(before: State, user_id: Str, make_edit: fn(edit State)) -> Text? {
  role = Role.from_name(user_id) else Role.officer
  var after = copy before, tx = saved_state.fake_tx(user_id, Moment.epoch(), role.rank())
  make_edit(edit after)
  saved_state.run_rules(before, after, edit tx)
  tx.broken_rule.map(rule => "{rule.text()}")
}

// The same, starting from the small office.
pub fn broken_by(user_id: Str, make_edit: fn(edit State)) -> Text? {
  broken_rule(small_office(), user_id, make_edit)
}

pub fn event_by(by: Str) -> Event {
  Event { summary: "Changed it", details: [], by, by_name: small_office().names.get(by), at }
}

pub fn cover_for(name: Str) -> Private<Cover> {
  Private(the_office, Cover { applicant: Applicant { name }, code: "1111 2222 3333 4444" })
}

pub fn office_with(file: CaseFile) -> State {
  var db = small_office()
  db.files.put(1, file)
  db.applicants.put(1, cover_for("Sita"))
  db.history.put((1, 0), event_by("clerk"))
  db
}

// Returns the name of the rule that's broken if this user replaces the file, or "" if none is.
pub fn verdict(user_id: Str, was: CaseFile, now: CaseFile) -> Text {
  broken = broken_rule(office_with(was), user_id, db => {
    db.files.put(1, now)
    db.history.put((1, 1), event_by(user_id))
  })

  broken else ""
}
