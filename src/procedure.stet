// The steps that a file goes through. Each refuses, in words for the staff, if it's out of turn.
import calls
import /share/entries { DocumentId }
import /share/objections { Objection, Slip }
import /share/stages { Stage }
import ./case_file { Answer, CaseFile, IssuedSlip, Ruling }
import ./file_rules { is_late }
import ./itinerary { Sources }

table why_not(stage: Stage) -> Str {
  :with_desks        => "Not every desk has answered yet."
  :awaiting_consent  => "An objection is waiting for the chief officer's decision."
  :ready_to_return   => "An objection stands, so this file has to be returned."
  :ready_to_complete => "No objection stands, so there's nothing to fetch."
  :with_applicant    => "This file has been returned to the applicant."
  :completed         => "This file has been completed."
  :withdrawn         => "This file has been withdrawn."
}

pub fn check_in_office(file: CaseFile) {
  if file.status != :in_office { fail calls.invalid(why_not(file.stage())) }
}

pub fn check_open(file: CaseFile) {
  if file.is_closed() { fail calls.invalid(why_not(file.stage())) }
}

fn check_stage(file: CaseFile, wanted: Stage) {
  if file.stage() != wanted { fail calls.invalid(why_not(file.stage())) }
}

pub fn correct_papers(edit file: CaseFile, papers: [DocumentId]) {
  check_in_office(file)
  if papers.sorted() == file.new_papers { return }

  // Only a paper that's newly ticked is being handed in.
  file.at_home = file.at_home.filter(id => not papers.has(id) or file.new_papers.has(id))
  file.new_papers = papers.sorted()
  file.corrections += 1
}

pub fn mark(edit file: CaseFile, document: DocumentId, is_at_home: Bool) {
  // Whatever the file holds, a clerk can say what's at home.
  claim succeeds == (old file.status == :in_office)

  check_in_office(file)
  if is_at_home {
    file.at_home.push_unique(document)
  } else {
    file.at_home.retain(id => id != document)
  }
}

pub fn answer(
  edit file: CaseFile,
  desk: Str,
  objections: [Objection],
  by: Str,
  by_name: Str,
  at: Moment,
) {
  check_in_office(file)
  if objections.any(it => it.fault is :faulty and not file.holds(it.document)) {
    fail calls.invalid("A document that isn't in the file can be missing, but not faulty.")
  }

  file.answers[desk] = Answer {
    objections,
    new_papers: file.new_papers,
    corrections: file.corrections,
    by,
    by_name,
    at,
  }
}

// This replaces any earlier decision on the objection.
pub fn decide(edit file: CaseFile, objection: Objection, has_consent: Bool) {
  claim if succeeds {
    file.standing(objection) == if has_consent { :has_consent } else { :refused }
  }

  check_in_office(file)
  if not file.objections().has(objection) or not file.needs_consent(objection) {
    fail calls.invalid("That objection has been changed, or no longer needs your consent.")
  }

  file.rulings.retain(ruling => ruling.objection != objection)
  file.rulings.push(Ruling { objection, has_consent })
}

pub fn send_back(edit file: CaseFile, sources: Sources, by: Str, by_name: Str, at: Moment) -> Slip {
  check_stage(file, :ready_to_return)
  slip = file.draft_slip(sources)

  // These hints are for the proofs of the store's rules on order, consent and lost objections.
  proof itinerary.order_covers_what_is_shown(sources, file.correctable(slip.objections), slip.steps)
  prove every objection in slip.objections {
    not is_late(file, objection) or file.rulings.has(Ruling { objection, has_consent: true })
  }

  prove every objection in file.objections() {
    slip.objections.has(objection)
      or (is_late(file, objection) and file.rulings.has(Ruling { objection, has_consent: false }))
  }

  file.slips.push(IssuedSlip { slip, by, by_name, at })
  file.status = :returned
  file.since = at
  slip
}

// Begins a new visit, with the papers that the applicant has brought.
pub fn take_in(edit file: CaseFile, papers: [DocumentId], at: Moment) {
  check_open(file)
  if file.status != :returned { fail calls.invalid("This file is already in the office.") }

  added = file.new_papers.filter(id => not file.old_papers.has(id))
  on_slip = file.slips.last()?.slip.objections else []
  last_asked = Map.of(file.service.desks, desk => {
    (desk, (file.answers.get(desk)?.objections else []).filter(it => on_slip.has(it)))
  })

  file = CaseFile {
    service: file.service,
    since: at,
    old_papers: file.old_papers + added,
    new_papers: papers.sorted(),
    slips: file.slips,
    last_asked,
    at_home: file.at_home.filter(id => not papers.has(id)),
  }

  // This hint is for the proof of the store's rule on marks.
  prove every id: DocumentId { file.new_papers.has(id) == papers.has(id) }
}

pub fn complete(edit file: CaseFile, at: Moment) {
  check_stage(file, :ready_to_complete)
  file.status = :completed
  file.since = at
}

pub fn withdraw(edit file: CaseFile, at: Moment) {
  check_open(file)
  file.status = :withdrawn
  file.since = at
}
