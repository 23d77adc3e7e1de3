// These tests break each rule on purpose. The mutations never do, so nothing else would notice if a
// rule were weakened.
import ./state { Event }
import ./testing/small_office { new_file, objected, returned }
import ./testing/verdicts { broken_rule, cover_for, event_by, office_with, verdict }

test "a slip is issued in the caller's name" {
  var wrong = List.filled(3, returned(objected()))
  wrong[0].slips[0].by = "chief"
  wrong[1].slips[0].by_name = "Chief"
  wrong[2].slips[0].by_name = none
  for now in wrong {
    expect verdict("clerk", objected(), now) == "a slip is issued in the caller's name"
  }
}

test "the history is complete and honest" {
  db = office_with(new_file())
  withdrawn = CaseFile { ..new_file(), status: :withdrawn }
  expect broken_rule(db, "clerk", it => it.files.put(1, withdrawn))
    == "every change to a file is in its history"
  expect broken_rule(db, "clerk", it => it.applicants.put(1, cover_for("Gita")))
    == "every change to a file is in its history"
  expect broken_rule(db, "chief", it => it.history.put((1, 1), event_by("chief"))) is none
  expect broken_rule(db, "chief", it => it.history.put((1, 0), event_by("chief"))) is not none
  expect broken_rule(db, "chief", it => it.history.put((1, 1), event_by("clerk"))) is not none
  misnamed = Event { ..event_by("chief"), by_name: each(none, some("Clerk")) }
  expect broken_rule(db, "chief", it => it.history.put((1, 1), misnamed)) is not none
}
