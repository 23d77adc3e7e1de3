// The store's checks of "The history" in NOTES.md. The name on a desk's answer is checked with its
// seat, in access_rules.stet.
import server/saved_state { Tx }
import ./account { name_of }
import ./case_file { CaseFile }
import ./file_rules { each_change }
import ./state { State }

pub fn check(before: State, after: State, edit tx: Tx) {
  name = name_of(before, tx.user_id)

  kept_issuers = tx.keeps_rule(
    "a slip is issued in the caller's name",
    each_change(before, after, (was, now) => has_own_slip(tx.user_id, name, was, now)),
  )
  proved require kept_issuers

  kept_record =
    tx.keeps_rule("every change to a file is in its history", is_recorded(before, after))
  proved require kept_record
}

// `State.rules` applies this one itself.
pub fn only_gains_own_lines(before: State, after: State, user_id: Str) -> Bool {
  name = name_of(before, user_id)
  after.history.all_changes(before.history, (_, was, now) => {
    was is none and now is some(line) and line.by == user_id and line.by_name == name
  })
}

fn has_own_slip(user_id: Str, name: Str, was: CaseFile, now: CaseFile) -> Bool {
  issued = now.slips.get(was.slips.size) else return true
  issued.by == user_id and issued.by_name == name
}

fn is_recorded(before: State, after: State) -> Bool {
  after.files.all_changes(before.files, (number, _, _) => has_new_event(before, after, number))
    and after.applicants.all_changes(
      before.applicants,
      (number, _, _) => has_new_event(before, after, number),
    )
}

fn has_new_event(before: State, after: State, number: Int) -> Bool {
  after.history.count_under(number) > before.history.count_under(number)
}
