// The store's checks of "The file" in NOTES.md. They call none of CaseFile's methods, so that a
// mistake in one of those isn't made here too. These of its rules have no check here:
// - That a file is returned only if an objection stands: `CaseFile.stage` and progress.stet have
//   the claims.
// - What a desk's form says about consent: `answers.give` has the claim.
// - That the history says who ended an objection: this is only tested, in unmet.tests.
// - That a mark isn't on the receipt: this is only tested, in scenes/marks.tests.
import server/saved_state { Tx }
import /share/objections { Objection }
import ./case_file { Answer, CaseFile, Ruling }
import ./state { State }

// What a file starts with, and what it never loses.
pub fn check_contents(before: State, after: State, edit tx: Tx) {
  kept_opening = tx.keeps_rule(
    "a file is opened for an applicant, with a listed service and all of its desks",
    opens_with_its_service(before, after),
  )
  proved require kept_opening

  kept_past = tx.keeps_rule(
    "a file's desks and slips never change, and nor does a closed file",
    each_change(before, after, keeps_the_past),
  )
  proved require kept_past

  kept_applicants = tx.keeps_rule(
    "an applicant's details are never removed, or changed once their file is closed",
    keeps_applicants(before, after),
  )
  proved require kept_applicants
}

// When it may move on, and what becomes of its answers, papers and marks.
pub fn check_visits(before: State, after: State, edit tx: Tx) {
  kept_desks = tx.keeps_rule(
    "a file isn't returned or completed until every desk has answered",
    each_change(before, after, waits_for_every_desk),
  )
  proved require kept_desks

  kept_fresh_answers = tx.keeps_rule(
    "every desk answers again once the papers have changed",
    each_change(before, after, revives_no_answer),
  )
  proved require kept_fresh_answers

  kept_visits = tx.keeps_rule(
    "a file that comes back needs new answers and new consent",
    each_change(before, after, starts_each_visit_afresh),
  )
  proved require kept_visits

  kept_papers = tx.keeps_rule(
    "a file keeps the papers of earlier visits, and gains no others",
    each_change(before, after, keeps_its_papers),
  )
  proved require kept_papers

  kept_marks = tx.keeps_rule(
    "a mark changes only by itself in the office, or when its paper is handed in",
    each_change(before, after, keeps_marks_apart),
  )
  proved require kept_marks
}

// Which objections reach a slip, and are remembered after it.
pub fn check_objections(before: State, after: State, edit tx: Tx) {
  kept_consent = tx.keeps_rule(
    "a new objection to an unchanged document needs consent",
    each_change(before, after, has_consent_for_new_objections),
  )
  proved require kept_consent

  kept_objections = tx.keeps_rule(
    "every objection reaches the slip, unless the chief officer refuses it",
    each_change(before, after, loses_no_objection),
  )
  proved require kept_objections

  kept_askers = tx.keeps_rule(
    "a file that comes back keeps each desk's objections on its last slip",
    each_change(before, after, remembers_who_asked),
  )
  proved require kept_askers
}

// Tests each file that has changed. A new one is compared with an empty file.
pub fn each_change(before: State, after: State, rule: fn(CaseFile, CaseFile) -> Bool) -> Bool {
  after.files.all_changes(before.files, (_, old_file, new_file) => {
    now = new_file else return false
    rule(old_file else CaseFile { service: now.service, since: now.since }, now)
  })
}

// Otherwise a file could skip a desk by being opened without it.
fn opens_with_its_service(before: State, after: State) -> Bool {
  after.files.all_changes(before.files, (number, old_file, new_file) => {
    (none, some(now)) = (old_file, new_file) else return true
    after.applicants.has(number) and before.services.all().values().has(now.service)
  })
}

fn keeps_the_past(was: CaseFile, now: CaseFile) -> Bool {
  was.status is :in_office | :returned
    and now.service == was.service
    and now.slips.size == was.slips.size + (if is_return(was, now) { 1 } else { 0 })
    and every i in 0..was.slips.size { now.slips[i] == was.slips[i] }
}

fn waits_for_every_desk(was: CaseFile, now: CaseFile) -> Bool {
  if not is_return(was, now) and now.status != :completed { return true }

  was.status == :in_office and was.service.desks.all(desk => {
    was.answers.get(desk) is some(answer) and is_about_papers_of(answer, now)
  })
}

// A change of papers ends every answer, and nothing but a new one makes a desk count again.
fn revives_no_answer(was: CaseFile, now: CaseFile) -> Bool {
  now.service.desks.all(desk => {
    answer = now.answers.get(desk) else return true
    not is_about_papers_of(answer, now)
      or (now.new_papers == was.new_papers
        and (was.answers.get(desk) != answer or is_about_papers_of(answer, was)))
  })
}

fn starts_each_visit_afresh(was: CaseFile, now: CaseFile) -> Bool {
  not is_coming_back(was, now) or (now.answers.size == 0 and now.rulings.is_empty())
}

// Only this visit's papers can be corrected, and only while the file is in the office.
fn keeps_its_papers(was: CaseFile, now: CaseFile) -> Bool {
  if is_coming_back(was, now) {
    return now.old_papers.all(id => holds(was, id))
      and was.old_papers.all(id => now.old_papers.has(id))
      and was.new_papers.all(id => now.old_papers.has(id))
  }

  now.old_papers == was.old_papers
    and (now.new_papers == was.new_papers or stays_in_office(was, now))
}

// A change to the marks leaves all else alone, so it can't hand in a paper, or end an answer or a
// consent. Any other change keeps just the marks whose papers it doesn't hand in.
fn keeps_marks_apart(was: CaseFile, now: CaseFile) -> Bool {
  if stays_in_office(was, now)
      and CaseFile { ..now, at_home: [] } == CaseFile { ..was, at_home: [] } {
    return true
  }

  now.at_home.all(id => was.at_home.has(id))
    and was.at_home.all(id => now.at_home.has(id) != hands_in(was, now, id))
}

// A paper that was ticked already on this visit isn't handed in again by a correction.
fn hands_in(was: CaseFile, now: CaseFile, document: Str) -> Bool {
  now.new_papers.has(document) and (is_coming_back(was, now) or not was.new_papers.has(document))
}

fn has_consent_for_new_objections(was: CaseFile, now: CaseFile) -> Bool {
  on_new_slip(was, now).all(objection => {
    not is_late(was, objection) or was.rulings.has(Ruling { objection, has_consent: true })
  })
}

// An objection that's lost on the way to the slip would cost the applicant another journey.
fn loses_no_objection(was: CaseFile, now: CaseFile) -> Bool {
  if not is_return(was, now) and now.status != :completed { return true }

  was.service.desks.all(desk => {
    answer = was.answers.get(desk) else return true
    answer.objections.all(objection => {
      on_new_slip(was, now).has(objection)
        or (is_late(was, objection) and was.rulings.has(Ruling { objection, has_consent: false }))
    })
  })
}

// Otherwise a desk's form could start without an objection that the applicant hasn't met.
fn remembers_who_asked(was: CaseFile, now: CaseFile) -> Bool {
  if not is_coming_back(was, now) { return now.last_asked == was.last_asked }

  last = was.slips.last() else return true
  was.service.desks.all(desk => {
    answer = was.answers.get(desk) else return true
    now.last_asked.get(desk) is some(asked)
      and answer.objections.all(it => asked.has(it) == last.slip.objections.has(it))
      and asked.all(it => answer.objections.has(it))
  })
}

fn keeps_applicants(before: State, after: State) -> Bool {
  after.applicants.all_changes(before.applicants, (number, _, now) => {
    now is not none and before.files.get(number)?.status is none | some(:in_office | :returned)
  })
}

// A reference can be broken by saving a file, or by removing what one refers to.
pub fn references_exist(before: State, after: State) -> Bool {
  State { files, documents, desks, .. } = after
  files.all_new_values(before.files, state.documents_named, ids => ids.all(id => documents.has(id)))
    and files.all_new_values(
      before.files,
      file => file.at_home,
      ids => ids.all(id => documents.has(id)),
    )
    and files.all_new_values(
      before.files,
      file => file.service.desks,
      ids => ids.all(id => desks.has(id)),
    )
    and documents.all_changes(
      before.documents,
      (id, _, _) => documents.has(id) or files.count_by(it => it.document, id) == 0,
    )
    and desks.all_changes(
      before.desks,
      (id, _, _) => desks.has(id) or files.count_by(it => it.desk, id) == 0,
    )
}

// Whether it's a new objection to an unchanged document.
pub fn is_late(file: CaseFile, objection: Objection) -> Bool {
  file.slips.last() is some(last)
    and not last.slip.objections.has(objection)
    and not file.new_papers.has(objection.document)
}

pub fn holds(file: CaseFile, document: Str) -> Bool {
  file.old_papers.has(document) or file.new_papers.has(document)
}

// Whether the desk saw the papers that the file has now, with no change to them since.
pub fn is_about_papers_of(answer: Answer, file: CaseFile) -> Bool {
  answer.new_papers == file.new_papers and answer.corrections == file.corrections
}

pub fn stays_in_office(was: CaseFile, now: CaseFile) -> Bool {
  was.status == :in_office and now.status == :in_office
}

fn is_return(was: CaseFile, now: CaseFile) -> Bool {
  was.status != :returned and now.status == :returned
}

pub fn is_coming_back(was: CaseFile, now: CaseFile) -> Bool {
  was.status == :returned and now.status == :in_office
}

// The objections on the slip that this change issues, if it issues one.
fn on_new_slip(was: CaseFile, now: CaseFile) -> List<Objection> {
  now.slips.get(was.slips.size)?.slip.objections else []
}
