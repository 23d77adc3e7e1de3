// Each slip here is one that the Slip type allows, and is wrong only for its file or the catalog.
import /share/objections { Objection }
import /share/steps { Step }
import ./case_file { IssuedSlip }
import ./testing/small_office { answered, at, new_file, returned, small_office }
import ./testing/values { faulty, ids, missing, needs_new }
import ./testing/verdicts { verdict }

fn file_with(papers: Str, objections: [Objection]) -> CaseFile {
  answered(CaseFile { ..new_file(), new_papers: ids(papers) }, objections)
}

fn slip_for(file: CaseFile) -> Slip { returned(file).slips[0].slip }

fn step_for(id: Str) -> Step {
  slip_for(file_with("", [missing(id)])).steps.last() else never
}

fn verdict_on(file: CaseFile, slip: Slip) -> Text {
  issued = IssuedSlip { slip, by: "clerk", by_name: "Clerk", at }
  verdict("clerk", file, CaseFile { ..file, status: :returned, slips: [issued] })
}

test "every objection on a slip was made by one of the file's desks" {
  file = file_with("birth", [faulty("birth")])
  expect verdict_on(file, slip_for(file)) == ""

  added = each(missing("photo"), faulty("birth", "Forged"))
  slip = slip_for(file_with("birth", [faulty("birth"), added]))
  expect verdict_on(file, slip).contains("made by one of the file's desks")
}

test "a slip can't rely on a paper that the file lacks, or on a faulty one" {
  rule = "relies only on sound papers"
  slip = slip_for(file_with("birth", [missing("letter")]))
  expect verdict_on(file_with("", [missing("letter")]), slip).contains(rule)

  torn = file_with("birth", [missing("letter"), faulty("birth")])
  expect verdict_on(torn, Slip { ..slip_for(torn), in_hand: ["birth"] }).contains(rule)
}

test "nobody is sent for a paper that the file has, or for one that's of no use" {
  file = file_with("birth", [missing("letter")])
  slip = Slip { ..slip_for(file), steps: [step_for(each("birth", "photo")), step_for("letter")] }
  expect verdict_on(file, slip).contains("that they don't need")
}

test "a slip can't drop a requirement, or name another place or something else to show" {
  file = file_with("birth", [missing("letter")])
  letter = step_for("letter")
  var wrong = List.filled(4, letter)
  wrong[0].document.requires = []
  wrong[0].show = []
  wrong[1].place.name = "Bank"
  wrong[2].show = []
  wrong[3].show[0].details.name = "Photo"
  for step in wrong {
    expect verdict_on(file, Slip { ..slip_for(file), steps: [step] })
      == "a slip says what the catalog does"
  }
}

test "a document can't come before one that it rests on through a paper in the file" {
  file = file_with("letter", [missing("permit"), missing("birth")])
  slip = slip_for(file)
  expect verdict_on(file, slip) == ""
  expect verdict_on(file, Slip { ..slip, steps: slip.steps.reversed() })
    .contains("lists no document before")
}

test "a paper is corrected just when the catalog and every objection to it allow that" {
  rule = "is corrected just when"
  torn = file_with("letter visa", [faulty("visa")])
  corrected = slip_for(torn)
  expect verdict_on(torn, corrected) == ""
  expect verdict_on(torn, Slip { ..corrected, steps: [step_for("visa")] }).contains(rule)

  other = file_with("letter visa", [faulty("visa"), each(needs_new("visa"), missing("visa"))])
  expect verdict_on(other, Slip { ..slip_for(other), steps: corrected.steps }).contains(rule)

  // Nor can it be corrected without the faulty copy.
  var lacking = file_with("letter", [])
  if edit lacking.answers.get("records") is some(answer) { answer.objections = [faulty("visa")] }
  expect verdict_on(lacking, corrected).contains(rule)
}

test "a correction's step has what the catalog says of the correction" {
  file = file_with("letter visa", [faulty("visa")])
  var wrong = List.filled(2, slip_for(file).steps[0])
  wrong[0].document.advice = ""
  wrong[1].document.requires = []
  wrong[1].show = []
  for step in wrong {
    expect verdict_on(file, Slip { ..slip_for(file), steps: [step] })
      == "a slip says what the catalog does"
  }
}

test "a correction can't come before a document that it needs through a paper in the file" {
  file = file_with("letter visa", [faulty("visa"), missing("birth")])
  slip = slip_for(file)
  expect verdict_on(file, slip) == ""
  expect verdict_on(file, Slip { ..slip, steps: slip.steps.reversed() })
    .contains("lists no correction before")
}

fn marked(file: CaseFile, at_home: Str) -> CaseFile { CaseFile { ..file, at_home: ids(at_home) } }

test "a slip sends nobody for what's at home, and relies on nothing else being there" {
  rule = "sends nobody for what's at home"
  plain = file_with("", [missing("letter")])
  file = marked(plain, each("birth", "letter"))
  expect verdict_on(file, slip_for(file)) == ""
  expect verdict_on(plain, slip_for(file)).contains(rule)
  expect verdict_on(file, Slip { ..slip_for(plain), at_home: file.at_home }).contains(rule)
}

test "a slip counts on the copy at home just when the file's own is objected to" {
  rule = "sends nobody for what's at home"
  sound = marked(file_with("birth", [missing("letter")]), "birth")
  expect verdict_on(sound, slip_for(sound)) == ""
  expect verdict_on(sound, Slip { ..slip_for(sound), at_home: ["birth"] }).contains(rule)

  unmarked = file_with("birth", [missing("letter"), faulty("birth")])
  torn = marked(unmarked, "birth")
  expect verdict_on(torn, slip_for(torn)) == ""
  expect verdict_on(torn, Slip { ..slip_for(unmarked), at_home: ["birth"] }).contains(rule)
  expect verdict_on(torn, Slip { ..slip_for(torn), in_hand: ["birth"] })
    .contains("relies only on sound papers")
}

test "only what's marked and objected to is to be brought from home, under its own name" {
  plain = file_with("", [missing("letter")])
  file = marked(plain, "letter photo")
  var misnamed = slip_for(file)
  misnamed.from_home[0].details.name = "Photo"
  extra = slip_for(marked(file_with("", [missing("letter"), missing("photo")]), "letter photo"))
  for slip in [misnamed, Slip { ..extra, objections: [missing("letter")] }] {
    expect verdict_on(file, slip).contains("for what's at home")
  }

  expect verdict_on(plain, Slip { ..slip_for(file), at_home: [] }).contains("for what's at home")
}

// Its claim would hold of a function that accepted every slip.
test "a slip wastes a journey if a paper that it counts on is absent or faulty" {
  (db, asked) = (small_office(), [faulty("visa"), missing("photo")])
  file = marked(file_with("letter visa", asked), "photo")
  slip = slip_for(file)
  expect wastes_no_journey(db, file, slip)
  expect not wastes_no_journey(
    db,
    CaseFile { ..file, new_papers: ids(each("letter", "visa")) },
    slip,
  )
  expect not wastes_no_journey(db, marked(file, ""), slip)

  torn = file_with("birth letter visa", [faulty("visa"), faulty("letter")])
  backward = Slip {
    ..slip_for(torn),
    in_hand: ids("birth letter"),
    steps: slip_for(torn).steps.reversed(),
  }

  expect wastes_no_journey(db, torn, slip_for(torn)) and not wastes_no_journey(db, torn, backward)
}
