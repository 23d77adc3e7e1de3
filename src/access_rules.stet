// The store's checks of "Who may see and do what" in NOTES.md. They see only changes to the tables,
// so these of its rules have none here:
// - Who may read a file, a code's news or the report: access.stet, privacy.stet, tracking.stet and
//   report.stet have the claims.
// - Who manages accounts: people.stet takes `Staff`, and is only tested.
import server/saved_state { Tx }
import /share/roles { Role }
import ./account { name_of }
import ./case_file { CaseFile }
import ./catalog_rules
import ./file_rules { each_change, is_about_papers_of, is_coming_back, stays_in_office }
import ./state { State }

pub fn check_roles(before: State, after: State, edit tx: Tx) {
  is_chief = tx.role >= Role.chief.rank()

  only_own_name =
    after.names.all_changes(before.names, (member_id, _, _) => member_id == tx.user_id)
  tx.guard_rule("only the chief officer can set someone else's name", only_own_name or is_chief)

  kept_catalog = tx.keeps_rule(
    "only the chief officer changes the catalog",
    is_chief or catalog_rules.is_unchanged(before, after),
  )
  proved require kept_catalog

  kept_rulings = tx.keeps_rule(
    "only the chief officer gives or refuses consent",
    is_chief or each_change(before, after, has_same_rulings),
  )
  proved require kept_rulings

  kept_counter = tx.keeps_rule(
    "only a clerk does the counter's work",
    tx.role >= Role.clerk.rank() or has_no_counter_work(before, after),
  )
  proved require kept_counter
}

pub fn check_seats(before: State, after: State, edit tx: Tx) {
  name = name_of(before, tx.user_id)

  kept_seats = tx.keeps_rule(
    "nobody answers for a desk unless they sit at it",
    each_change(before, after, (was, now) => has_only_own_answers(before, tx.user_id, was, now)),
  )
  proved require kept_seats

  kept_answers = tx.keeps_rule(
    "a desk answers in the caller's name, about the present papers of a file in the office",
    each_change(before, after, (was, now) => has_fresh_answers(tx.user_id, name, was, now)),
  )
  proved require kept_answers
}

fn has_same_rulings(was: CaseFile, now: CaseFile) -> Bool {
  is_coming_back(was, now) or now.rulings == was.rulings
}

// Opening a file, moving it on, and recording its papers, marks or applicant are the counter's
// work.
fn has_no_counter_work(before: State, after: State) -> Bool {
  after.applicants.all_changes(before.applicants, (_, _, _) => false)
    and after.files.all_changes(before.files, (_, old_file, new_file) => {
      (some(was), some(now)) = (old_file, new_file) else return false
      now.status == was.status
        and now.old_papers == was.old_papers
        and now.new_papers == was.new_papers
        and now.at_home == was.at_home
    })
}

fn has_only_own_answers(db: State, user_id: Str, was: CaseFile, now: CaseFile) -> Bool {
  is_coming_back(was, now) or now.service.desks.all(desk => {
    now.answers.get(desk) == was.answers.get(desk)
      or (db.desks.get(desk) is some(seats) and seats.officers.has(user_id))
  })
}

fn has_fresh_answers(user_id: Str, name: Str, was: CaseFile, now: CaseFile) -> Bool {
  is_coming_back(was, now) or now.service.desks.all(desk => {
    now.answers.get(desk) == was.answers.get(desk)
      or (stays_in_office(was, now)
        and now.answers.get(desk) is some(answer)
        and is_about_papers_of(answer, now)
        and answer.by == user_id
        and answer.by_name == name)
  })
}
