import /share/entries { Correction, Document, Place, PlaceId }
import /share/steps { Step }
import ./requirements { Documents }
import ./testing/small_office { answered, at, back_with, new_file, returned, second_visit }
import ./testing/values { faulty, ids, missing, needs_new }

fn to_fetch(file: CaseFile) -> List<Text> {
  (returned(file).slips.last() else never).slip.steps.map(step => step.id)
}

test "a file is neither returned nor completed until every desk has answered" {
  var file = if each(true, false) { new_file() } else { second_visit("") }
  answer(edit file, "records", [missing("letter")], "ram", "Ram", at)
  expect returned(file) fails e and e.message == "Not every desk has answered yet."
  answer(edit file, "records", [], "ram", "Ram", at)
  expect complete(edit file, at) fails e and e.message == "Not every desk has answered yet."
  answer(edit file, "accounts", [], "anu", "Anu", at)
  expect returned(file) fails e and e.message == "No objection stands, so there's nothing to fetch."
  complete(edit file, at)
}

test "correcting the papers sends the file to every desk again, but their order doesn't matter" {
  var file = answered(second_visit("letter photo"), [])
  correct_papers(edit file, ids("photo letter"))
  expect file.stage() is :ready_to_complete
  correct_papers(edit file, ids("photo"))
  expect file.waiting_desks() == ids("records accounts")
}

type Move = records_answers | accounts_answers | correct(Bool, Bool)

test "a desk is awaited just when it hasn't answered since the papers last changed" (
  moves: List<Move>,
) {
  var file = CaseFile { ..new_file(), new_papers: [] }
  var papers = (false, false), awaited = ids("records accounts")
  for move in moves {
    if move is :correct(birth, letter) {
      correct_papers(edit file, ids("birth letter")
        .filter(id => if id == "birth" { birth } else { letter }))
      if (birth, letter) != papers { awaited = ids("records accounts") }
      papers = (birth, letter)
    } else {
      desk = if move is :records_answers { "records" } else { "accounts" }
      answer(edit file, desk, [], "ram", "Ram", at)
      awaited.retain(other => other != desk)
    }

    expect file.waiting_desks() == awaited
    expect (file.stage() is :ready_to_complete) == awaited.is_empty()
  }
}

test "a faulty paper is replaced before it's used to get another" {
  expect to_fetch(answered(new_file(), [missing("letter")])) == ids("letter")
  expect to_fetch(answered(new_file(), [missing("letter"), faulty("birth")])) == ids("birth letter")
}

test "a document that isn't in the file can't be faulty" {
  expect answered(new_file(), [faulty("letter")]) fails e and e.message.contains("not faulty")
}

test "a repeated objection needs no consent, and nor does one to a paper that has just come" {
  expect second_visit("").standing(missing("letter")) is :stands
  expect second_visit("letter").standing(faulty("letter")) is :stands
  expect second_visit("birth").standing(faulty("birth")) is :stands
}

test "a new objection to an unchanged document waits for the chief officer" {
  late = each(faulty("birth"), missing("birth"), missing("photo"))
  var file = answered(second_visit("letter"), [late])
  expect returned(file) fails e and e.message.contains("waiting for the chief officer")
  expect complete(edit file, at) fails e and e.message.contains("waiting for the chief officer")
  decide(edit file, late, false)
  expect file.stage() is :ready_to_complete
  decide(edit file, late, true)
  expect to_fetch(file) == [late.document]
}

test "consent doesn't carry over to other words, and a refusal survives answering again" {
  var file = answered(second_visit("letter"), [faulty("birth"), missing("photo")])
  decide(edit file, faulty("birth"), true)
  decide(edit file, missing("photo"), false)
  expect to_fetch(answered(file, [missing("photo"), faulty("birth")])) == ids("birth")
  expect answered(file, [faulty("birth", "No seal")]).stage() is :awaiting_consent
}

test "a refusal lapses if it turns out that a new copy was handed in" {
  var file = answered(second_visit("letter"), [faulty("birth")])
  decide(edit file, faulty("birth"), false)
  correct_papers(edit file, ids("birth letter"))
  expect to_fetch(answered(file, [faulty("birth")])) == ids("birth")
}

test "a second fault in the same unchanged paper is new" {
  file = back_with(returned(answered(new_file(), [faulty("birth")])), "")
  expect file.standing(faulty("birth")) is :stands
  expect file.standing(faulty("birth", "No seal")) is :awaits_consent
}

test "putting the tick on or taking it off makes an objection new" {
  (was, now) = each((faulty("birth"), needs_new("birth")), (needs_new("birth"), faulty("birth")))
  file = back_with(returned(answered(new_file(), [was])), "")
  expect file.standing(was) is :stands and file.standing(now) is :awaits_consent
}

test "on a third visit, only the last slip and the latest papers count" {
  file = back_with(returned(answered(second_visit("birth photo"), [faulty("photo")])), "photo")
  expect file.standing(each(missing("letter"), faulty("birth"))) is :awaits_consent
  expect file.standing(faulty("photo", "Blurred")) is :stands
}

test "a file that's returned or closed takes no answers, and a closed one can't come back" {
  var file = returned(answered(new_file(), [missing("letter")]))
  expect answered(file, []) fails e and e.message == "This file has been returned to the applicant."
  withdraw(edit file, at)
  expect back_with(file, "") fails e and e.message == "This file has been withdrawn."
  expect back_with(new_file(), "") fails e and e.message == "This file is already in the office."
}

type Few = Int where 0 <= it <= 5
type Whereabouts = nowhere | at_home | in_file | both
type Finding = sound | absent | torn | ruined

// One of six documents. It needs only those before it, so there's never a circle.
data Drawn {
  place: Few,
  to_issue: [Bool; 5],
  correction: (Few, [Bool; 5])?,
  whereabouts: Whereabouts,
  findings: [Finding; 2],
}

fn earlier_ids(n: Int, picks: [Bool; 5]) -> List<Text> {
  List.filled_by(n, i => i).filter(i => picks[i]).map(i => "{i}")
}

fn catalog_of(drawn: [Drawn; 6]) -> Documents {
  var documents = Documents()
  for n, it in drawn {
    documents["{n}"] = Document {
      name: "{5 - n}",  // so that the order of names is the wrong one
      place: "{it.place % 3}",
      requires: earlier_ids(n, it.to_issue),
      correction: it.correction.map(((place, picks)) => Correction {
        place: "{place % 3}",
        requires: earlier_ids(n, picks),
      }),
    }
  }

  documents
}

fn sources_of(drawn: [Drawn; 6], office: PlaceId? = none) -> Sources {
  places = Map.of(ids("0 1 2"), id => (copy id, Place { name: id }))
  Sources { documents: catalog_of(drawn), places, office }
}

fn file_of(drawn: [Drawn; 6]) -> CaseFile {
  var file = CaseFile { ..new_file(), new_papers: [] }
  var said = [List<Objection>(), List<Objection>()]
  for n, it in drawn {
    if it.whereabouts is :in_file | :both { file.new_papers.push("{n}") }
    if it.whereabouts is :at_home | :both { mark(edit file, "{n}", true) }
    for desk, finding in it.findings {
      match (finding, it.whereabouts) {
        (:absent, _) => said[desk].push(missing("{n}"))
        (:torn, :in_file | :both) => said[desk].push(faulty("{n}"))
        (:ruined, :in_file | :both) => said[desk].push(needs_new("{n}"))
        else => {}
      }
    }
  }

  answer(edit file, "records", said[0], "ram", "Ram", at)
  answer(edit file, "accounts", said[1], "anu", "Anu", at)
  file
}

// These documents, and all that they need in turn.
fn all_behind(documents: Documents, shown: [Text], with_corrections: Bool) -> List<Text> {
  shown.flat_map(id => {
    document = documents.get(id) else never
    to_correct = if with_corrections { document.correction?.requires else [] } else { [] }
    all_behind(documents, document.requires + to_correct, with_corrections) + [copy id]
  })
}

test "whoever follows a slip is served at each counter, and ends with all that's objected to" (
  drawn: [Drawn; 6],
  office: Few?,
) {
  (documents, file) = (catalog_of(drawn), file_of(drawn))
  slip = file.draft_slip(sources_of(drawn, office: office.map(n => "{n % 3}")))
  objected = file.objections().map(it => it.document)

  var bag = file.new_papers.filter(id => not objected.has(id)) + file.at_home
  var of_use = copy objected
  for i, step in slip.steps {
    document = documents.get(step.id) else never
    objections = file.objections().filter(it => it.document == step.id)
    is_only_torn = not objections.is_empty() and objections.all(it => it == faulty(step.id))
    correction = if is_only_torn { document.correction } else { none }
    asked = correction?.requires else document.requires
    expect (step.method == :correct) == (correction is not none)
    expect step.place.name == (correction?.place else document.place)
    expect step.show.map(it => it.id) == asked and asked.all(id => bag.has(id))
    expect not bag.has(step.id)

    earlier = all_behind(documents, document.requires, false)
      + all_behind(documents, correction?.requires else [], true)
    expect slip.steps[i..].all(later => not earlier.has(later.id))
    bag.push(step.id)
    of_use += asked
  }

  expect objected.all(id => bag.has(id)) and slip.steps.all(step => of_use.has(step.id))
  expect slip.from_home.map(it => it.id) == file.at_home.filter(id => objected.has(id))
}

test "a marked paper counts as the file's own until it's objected to, and then as one at home" (
  drawn: [Drawn; 6],
) {
  var plain = copy drawn
  for edit it in plain {
    if it.whereabouts != :both { continue }
    if it.findings == [:sound, :sound] {
      it.whereabouts = :in_file
    } else {
      it.whereabouts = :at_home
      it.findings = [:absent, :absent]
    }
  }

  slip = file_of(drawn).draft_slip(sources_of(drawn))
  wanted = file_of(plain).draft_slip(sources_of(drawn))
  expect by_id(slip.steps) == by_id(wanted.steps)
  expect (slip.in_hand, slip.at_home, slip.from_home)
    == (wanted.in_hand, wanted.at_home, wanted.from_home)
}

fn must_follow(documents: Documents, step: Step, other: Step) -> Bool {
  to_issue = all_behind(documents, (documents.get(step.id) else never).requires, false)
  to_correct = if step.method == :correct {
    all_behind(documents, step.document.requires, true)
  } else {
    []
  }

  to_issue.has(other.id) or to_correct.has(other.id)
}

fn by_id(steps: [Step]) -> List<Step> { steps.sorted_by(step => step.id) }

// Whether one stop at each place would do, in some order.
fn needs_one_stop_each(documents: Documents, steps: [Step]) -> Bool {
  ["012", "021", "102", "120", "201", "210"].any(order => {
    ordered = steps.sorted_by(step => order.find_bytes(step.place.name) else never)
    every i in 0..ordered.size {
      ordered[i..].all(
        later => later.place == ordered[i].place or not must_follow(documents, ordered[i], later)
      )
    }
  })
}

test "choosing this office changes only the order, and leaves for the end all that can wait" (
  drawn: [Drawn; 6],
) {
  (documents, file, office) = (catalog_of(drawn), file_of(drawn), each(ids("0 1 2")))
  plain = file.draft_slip(sources_of(drawn))
  slip = file.draft_slip(sources_of(drawn, office: office))
  expect by_id(slip.steps) == by_id(plain.steps) and Slip { ..slip, steps: plain.steps } == plain

  var early = List<Step>()
  for step in reverse plain.steps {
    if step.place.name != office or early.any(later => must_follow(documents, later, step)) {
      early.push(step)
    }
  }

  on_the_way = slip.steps[..early.size]
  expect by_id(on_the_way) == by_id(early)
  if early.size == plain.steps.size { expect slip == plain }
  if needs_one_stop_each(documents, early) {
    for i in 1..on_the_way.size {
      place = on_the_way[i].place
      expect place == on_the_way[i - 1].place or on_the_way[..i].all(step => step.place != place)
    }
  }
}
