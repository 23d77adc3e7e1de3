// These tests break each rule on purpose. The mutations never do, so nothing else would notice if a
// rule were weakened.
import server/private_rows { Private }
import ./case_file { Ruling, Status }
import ./procedure
import ./state { Cover }
import ./testing/small_office {
  answered, at, new_file, objected, returned, second_visit, small_office,
}
import ./testing/values { faulty, ids, missing }
import ./testing/verdicts { broken_rule, cover_for, event_by, office_with, verdict }

test "a file isn't returned or completed until every desk has answered" {
  expect verdict("clerk", objected(), returned(objected())) == ""

  var was = objected(), now = returned(objected())
  _ = was.answers.swap_remove("accounts")
  _ = now.answers.swap_remove("accounts")
  expect verdict("clerk", was, now).contains("until every desk has answered")
  expect verdict("clerk", new_file(), CaseFile { ..new_file(), status: :completed })
    .contains("until every desk has answered")
}

test "answers about other papers don't count" {
  was = CaseFile { ..objected(), new_papers: [] }
  now = CaseFile { ..returned(objected()), new_papers: [] }
  expect verdict("clerk", was, now).contains("until every desk has answered")
}

test "no answer outlives a change of papers, or counts again when they're put back" {
  var unticked = objected()
  procedure.correct_papers(edit unticked, [])
  var put_back = copy unticked
  procedure.correct_papers(edit put_back, ["birth"])
  expect verdict("clerk", objected(), unticked) == "" and verdict("clerk", unticked, put_back) == ""

  expect verdict("clerk", each(copy unticked, copy put_back), objected()).contains("answers again")
  expect verdict("clerk", put_back, CaseFile { ..returned(objected()), corrections: 2 })
    .contains("until every desk has answered")
}

test "a new objection to an unchanged document needs consent, which only the chief officer gives" {
  waiting = answered(second_visit("letter"), [faulty("birth")])
  allowed = CaseFile {
    ..waiting,
    rulings: [Ruling { objection: faulty("birth"), has_consent: true }],
  }

  refused = CaseFile {
    ..waiting,
    rulings: [Ruling { objection: faulty("birth"), has_consent: false }],
  }

  expect verdict("chief", waiting, allowed) == ""
  expect verdict(each("clerk", "ram"), waiting, allowed).contains("only the chief officer gives")
  expect verdict("clerk", allowed, returned(allowed)) == ""
  for was in [copy waiting, refused] {
    now = CaseFile { ..returned(allowed), rulings: was.rulings }
    expect verdict("clerk", was, now) == "a new objection to an unchanged document needs consent"
  }
}

test "every objection reaches the slip" {
  was = answered(new_file(), [missing("letter"), faulty("birth")])
  short_slip = CaseFile { ..returned(objected()), answers: was.answers }
  expect verdict("clerk", was, short_slip).contains("every objection reaches the slip")
  expect verdict("clerk", was, CaseFile { ..was, status: :completed }).contains("every objection")
}

test "a refusal excuses only an objection that needs consent" {
  expect completed_despite(second_visit(""), faulty("birth")) == ""

  lost = "every objection reaches the slip"
  expect completed_despite(new_file(), missing("letter")).contains(lost)
  expect completed_despite(second_visit(""), missing("letter")).contains(lost)
  expect completed_despite(second_visit("birth"), faulty("birth")).contains(lost)
}

// The verdict on completing a file whose one objection has been refused.
fn completed_despite(file: CaseFile, objection: Objection) -> Text {
  refusal = Ruling { objection, has_consent: false }
  was = CaseFile { ..answered(file, [objection]), rulings: [refusal] }
  verdict("clerk", was, CaseFile { ..was, status: :completed })
}

test "a file is opened for an applicant, with a listed service and all of its desks" {
  expect opening_verdict(new_file(), cover_for("Sita")) == ""

  var fewer_desks = new_file()
  fewer_desks.service.desks = ["records"]
  expect opening_verdict(fewer_desks, cover_for("Sita")).contains("all of its desks")
  expect opening_verdict(new_file(), none).contains("opened for an applicant")
}

fn opening_verdict(file: CaseFile, cover: Private<Cover>?) -> Text {
  var office = small_office()
  office.services.put("card", new_file().service)
  broken = broken_rule(office, "clerk", db => {
    db.files.put(1, file)
    if cover is some(row) { db.applicants.put(1, row) }
    db.history.put((1, 0), event_by("clerk"))
  })

  broken else ""
}

test "a file that comes back needs new answers" {
  was = returned(objected())
  expect verdict("clerk", was, CaseFile { ..was, status: :in_office }).contains("needs new answers")
}

test "a file that comes back keeps each desk's objections on its last slip, and no others" {
  var away = answered(second_visit(""), [missing("letter"), missing("photo")])
  procedure.decide(edit away, missing("photo"), false)
  away = returned(away)
  var back = copy away
  procedure.take_in(edit back, [], at)
  expect verdict("clerk", away, back) == ""

  var wrong = List.filled(3, back)
  wrong[0].last_asked["records"] = []
  wrong[1].last_asked["records"] = [missing("letter"), missing("photo")]
  wrong[2].last_asked["accounts"] = [missing("letter")]
  for now in wrong {
    expect verdict("clerk", away, now).contains("keeps each desk's objections")
    expect verdict("clerk", back, now).contains("keeps each desk's objections")
  }
}

test "a file keeps the papers of earlier visits, and gains no others" {
  away = returned(answered(second_visit("letter"), [faulty("letter")]))
  var back = copy away
  procedure.take_in(edit back, [], at)
  expect back.old_papers == ids("birth letter") and verdict("clerk", away, back) == ""

  rule = "keeps the papers"
  wrong = CaseFile { ..back, old_papers: ids(each("birth", "letter", "birth letter photo")) }
  expect verdict("clerk", away, wrong).contains(rule)
  expect verdict("clerk", back, wrong).contains(rule)
  expect verdict("clerk", back, CaseFile { ..back, new_papers: ["birth"] }) == ""
  expect verdict("clerk", away, CaseFile { ..away, new_papers: ["birth"] }).contains(rule)
}

test "a mark changes only by itself in the office, or when its paper is handed in" {
  marked = CaseFile { ..objected(), at_home: ["photo"] }
  expect verdict("clerk", objected(), marked) == "" and verdict("clerk", marked, objected()) == ""
  expect verdict("ram", objected(), marked).contains("only a clerk")

  away = returned(marked)
  var back = copy away, handed_in = copy objected()
  procedure.take_in(edit back, [], at)
  procedure.correct_papers(edit handed_in, ["birth", "letter"])
  expect verdict("clerk", away, back) == ""

  rule = "a mark changes only by itself"
  for at_home in [ids(""), ids("photo permit")] {
    expect verdict("clerk", away, CaseFile { ..away, at_home }).contains(rule)
    expect verdict("clerk", away, CaseFile { ..back, at_home }).contains(rule)
    expect verdict("clerk", marked, CaseFile { ..handed_in, at_home }).contains(rule)
    expect verdict("clerk", marked, CaseFile { ..marked, at_home, corrections: 1 }).contains(rule)
  }
}

test "a mark on a paper in the file goes just when a copy is handed in" {
  marked = CaseFile { ..objected(), at_home: ["birth"] }
  expect verdict("clerk", objected(), marked) == ""

  away = returned(marked)
  var corrected = copy marked, unticked = copy marked, back = copy away
  procedure.correct_papers(edit corrected, ["birth", "letter"])
  procedure.correct_papers(edit unticked, [])
  var ticked_again = copy unticked
  procedure.correct_papers(edit ticked_again, ["birth"])
  procedure.take_in(edit back, ["birth"], at)

  rule = "a mark changes only by itself"
  for (was, now) in [(copy marked, corrected), (marked, copy unticked)] {
    expect verdict("clerk", was, now) == ""
    expect verdict("clerk", was, CaseFile { ..now, at_home: [] }).contains(rule)
  }

  for (was, now) in [(unticked, ticked_again), (away, back)] {
    expect verdict("clerk", was, now) == ""
    expect verdict("clerk", was, CaseFile { ..now, at_home: ["birth"] }).contains(rule)
  }
}

test "a mark refers to a document that exists" {
  rule = "whatever a file refers to exists"
  expect verdict("clerk", new_file(), CaseFile { ..new_file(), at_home: ["deed"] }) == rule
  db = office_with(CaseFile { ..new_file(), at_home: ["photo"] })
  expect broken_rule(db, "chief", it => it.documents.remove("photo")) == rule
}

test "a file's past is kept" {
  var fewer_desks = new_file(), other_slip = second_visit("")
  fewer_desks.service.desks = ["records"]
  other_slip.slips[0].by = "ram"
  closed = CaseFile { ..new_file(), status: each(Status.completed, Status.withdrawn) }
  expect verdict("chief", new_file(), fewer_desks).contains("never change")
  expect verdict("chief", second_visit(""), other_slip).contains("never change")
  expect verdict("chief", closed, new_file()).contains("never change")
  expect broken_rule(office_with(closed), "chief", db => db.files.remove(1)) is not none
}

// Like `verdict`, for replacing or removing the file's cover.
fn cover_verdict(user_id: Str, status: Status, cover: Private<Cover>?) -> Text {
  broken = broken_rule(office_with(CaseFile { ..new_file(), status }), user_id, db => {
    if cover is some(row) { db.applicants.put(1, row) } else { db.applicants.remove(1) }
    db.history.put((1, 1), event_by(user_id))
  })

  broken else ""
}

test "a clerk corrects an applicant's details until the file is closed, and nobody removes them" {
  gita = cover_for("Gita")
  for open in [Status.in_office, :returned] {
    expect cover_verdict("clerk", open, gita) == ""
    expect cover_verdict("ram", open, gita).contains("only a clerk")
    expect cover_verdict("chief", open, none).contains("never removed")
  }

  for closed in [Status.completed, :withdrawn] {
    expect cover_verdict("chief", closed, gita).contains("once their file is closed")
  }
}

test "whatever a file refers to exists" {
  removes_desk = each(true, false)
  broken = broken_rule(office_with(new_file()), "chief", db => {
    db.services.remove("card")
    for id in ["permit", "visa"] { db.documents.remove(id) }
    if removes_desk { db.desks.remove("records") } else { db.documents.remove("letter") }
  })

  expect broken == "whatever a file refers to exists"
}
