// Takes a file through generated visits, on the real server and on a plain model of NOTES.md. After
// each action it compares what isn't proved: the queues, the register, the report, the news
// and the record.
import calls { Seen }
import extra/data_table { Query }
import server/scenarios { anonymous, kill, start }
import /share/objections { Objection }
import /share/stages { Stage }
import ./consent { Question }
import ./files { EventView }
import ./main { play }
import ./testing/accounts { set_name }
import ./testing/office { Seat, Team, officer_at, staffed_office }
import ./testing/values { faulty, missing, needs_new }
import ./testing/visits { answer, code_of, complete, mark, open_file, returning, take_in, viewed }

// In the sample, each of these is required for the next, and the letter also takes photos. The last
// two can be corrected, and that takes a school certificate for the birth certificate.
type Paper = birth_report | birth | letter
type Finding = sound | absent | torn | ruined

type Action =
  | answer(Seat, [Finding; 3])
  | decide(Paper, Bool)
  | correct([Bool; 3])
  | mark(Paper, Bool)
  | send_back
  | take_in([Bool; 3])
  | complete
  | withdraw
  | crash
  | rename_everyone

fn ticked(ticks: [Bool; 3]) -> List<Text> {
  Paper.all.filter(paper => ticks[Int(paper)]).map(paper => Text(paper.name))
}

fn objections_for(findings: [Finding; 3]) -> List<Objection> {
  Paper.all.filter_map(paper => match findings[Int(paper)] {
    :sound => none
    :absent => missing(paper.name)
    :torn => faulty(paper.name)
    :ruined => needs_new(paper.name)
  })
}

data Model {
  away: Stage? = none,  // This is none while the file is in the office.
  kept: List<Text> = [],
  brought: List<Text>,
  at_home: List<Text> = [],
  said: Map<Text, List<Objection>> = Map(),  // by desk, since the papers last changed
  decided: List<(Objection, Bool)> = [],
  slips: List<List<Objection>> = [],
}

fn Model.awaits(self, seat: Seat) -> Bool { not @said.has(seat.name) }

fn Model.raised(self) -> List<Objection> { Seat.all.flat_map(seat => @said.get(seat.name) else []) }

fn Model.is_late(self, objection: Objection) -> Bool {
  @slips.last() is some(last) and not last.has(objection) and not @brought.has(objection.document)
}

fn Model.late_one(self, paper: Paper) -> Objection? {
  @raised().first_where(it => it.document == paper.name and @is_late(it))
}

// This is none while the objection awaits a decision.
fn Model.stands(self, objection: Objection) -> Bool? {
  if @is_late(objection) { @decided.last_where(it => it.0 == objection)?.1 } else { true }
}

fn Model.standing(self) -> List<Objection> { @raised().filter(it => @stands(it) == true) }

fn Model.stage(self) -> Stage {
  if @away is some(stage) { return stage }
  if @raised().any(it => @stands(it) is none) { return :awaiting_consent }
  if Seat.all.any(seat => @awaits(seat)) { return :with_desks }
  if @standing().is_empty() { :ready_to_complete } else { :ready_to_return }
}

fn Model.is_corrected(self, id: Str) -> Bool {
  objections = @standing().filter(it => it.document == id)
  id is "letter" | "birth" and not objections.is_empty() and objections.all(it => it == faulty(id))
}

fn Model.to_fetch(self) -> Set<Text> {
  var needed = Set.of(@standing().map(it => it.document).filter(id => not @at_home.has(id)))
  for (id, required) in [("letter", "photos"), ("letter", "birth"), ("birth", "birth_report")] {
    if @is_corrected(id) { continue }
    if needed.has(id) and not (@kept + @brought + @at_home).has(required) { needed.add(required) }
  }

  if needed.has("birth") and @is_corrected("birth") { needed.add("schooling") }
  needed
}

fn Model.allows(self, action: Action) -> Bool {
  match action {
    :answer(_, findings) => @away is none
      and objections_for(findings)
        .all(it => it.fault is :missing or (@kept + @brought).has(it.document))
    :decide(paper, _) => @away is none and @late_one(paper) is not none
    :correct(_) | :mark(_, _) => @away is none
    :send_back => @stage() is :ready_to_return
    :take_in(_) => @stage() is :with_applicant
    :complete => @stage() is :ready_to_complete
    :withdraw => @stage() is not :completed | :withdrawn
    :crash | :rename_everyone => true
  }
}

fn Model.apply(edit self, action: Action) {
  match action {
    :answer(seat, findings) => @said[seat.name] = objections_for(findings)
    :decide(paper, has_consent) => @decided.push((@late_one(paper) else never, has_consent))
    :correct(ticks) => if ticked(ticks) != @brought {
      @at_home = @at_home.filter(id => @brought.has(id) or not ticked(ticks).has(id))
      @brought = ticked(ticks)
      @said = Map()
    }
    :mark(paper, true) => @at_home.push_unique(paper.name)
    :mark(paper, false) => @at_home.retain(id => id != paper.name)
    :send_back => {
      @slips.push(@standing())
      @away = :with_applicant
    }
    :take_in(ticks) => self = Model {
      kept: @kept + @brought,
      brought: ticked(ticks),
      at_home: @at_home.filter(id => not ticked(ticks).has(id)),
      slips: @slips,
    }
    :complete => @away = :completed
    :withdraw => @away = :withdrawn
    :crash | :rename_everyone => {}
  }
}

fn send(team: Team, model: Model, action: Action) {
  shown = viewed(team.clerk, 1)
  seen = Seen.of(shown.visit)
  match action {
    :answer(seat, findings) =>
      answer(officer_at(team, seat), 1, seat.name, objections_for(findings))
    :decide(paper, has_consent) => {
      objection = model.late_one(paper) else missing(paper.name)
      raised = shown.desks.flat_map(desk => desk.objections)
      standing = raised.first_where(it => it.objection == objection)?.standing else :awaits_consent
      rewordings = shown.rewordings.filter(it => it.now == objection)
      question = Question { visit: shown.visit, objection, standing, rewordings }
      team.chief.send(Server.consent.decide(Seen.of(question), has_consent))
    }
    :correct(ticks) => team.clerk.send(Server.counter.correct_papers(seen, ticked(ticks)))
    :mark(paper, is_at_home) => mark(team.clerk, 1, paper.name, is_at_home)
    :send_back => team.clerk.send(returning(team.clerk, 1))
    :take_in(ticks) => take_in(team.clerk, 1, ticked(ticks).join(" "))
    :complete => complete(team.clerk, 1)
    :withdraw => team.clerk.send(Server.counter.withdraw(seen, "She moved away."))
    :crash => {
      kill()
      start([])
    }
    :rename_everyone => for login in ["chief", "kamala", "rita", "anu"] {
      set_name(team.chief, login, "{login} {shown.history.size}")
    }
  }
}

fn expect_same_file(team: Team, code: Str, model: Model) {
  (shown, stage) = (viewed(team.clerk, 1), model.stage())
  expect shown.stage == stage
  expect Set.of(shown.at_home.map(paper => paper.id)) == Set.of(model.at_home)
  expect team.clerk.send(Server.printouts.receipt(1)).papers.size
    == Set.of(model.kept + model.brought).size
  if stage is not :completed | :withdrawn {
    expect Set.of((shown.slip?.steps else []).map(step => step.id)) == model.to_fetch()
    expect Set.of((shown.slip?.from_home else []).map(entry => entry.id))
      == Set.of(model.standing().map(it => it.document).filter(id => model.at_home.has(id)))
    for step in shown.slip?.steps else [] {
      expect (step.method == :correct) == model.is_corrected(step.id)
    }
  }

  answered = Seat.all.count(seat => not model.awaits(seat))
  expect anonymous().send(Server.tracking.find(code)).news == match stage {
    :with_applicant => :returned(shown.slip else never)
    :completed => :completed
    :withdrawn => :withdrawn
    else => if answered < 2 { :being_checked(answered, 2) } else { :being_decided }
  }
}

fn expect_same_lists(team: Team, model: Model) {
  stage = model.stage()
  work = team.chief.send(Server.register.my_work())
  expect work.to_decide?.size == one_if(stage is :awaiting_consent)
  expect work.at_counter?.size == one_if(stage is :ready_to_return | :ready_to_complete)

  awaited = Seat.all.filter(seat => model.away is none and model.awaits(seat))
  for seat in Seat.all {
    queue = officer_at(team, seat).send(Server.register.my_work()).desks[0]
    expect queue.rows.size == one_if(awaited.has(seat))
  }

  listing =
    Server.register.list(if stage is :completed | :withdrawn { :closed } else { :open }, Query {})
  expect team.rita.send(listing).rows.map(row => (row.stage, row.returns))
    == [(stage, model.slips.size)]
  expect team.vinod.send(listing).rows.is_empty()

  figures = team.chief.send(Server.report.get())
  objected = Set.of(model.slips.flat_map(slip => slip.map(it => it.document)))
  expect figures.objected.map(tally => tally.files) == List.filled(objected.size, 1)
  expect figures.waiting.sum(tally => tally.files) == awaited.size
  for returns, count in figures.completed {
    expect count == one_if(stage is :completed and returns == min(model.slips.size, 2))
  }
}

// What has been written about the file, and in whose name.
data Record {
  lines: List<EventView>,
  answered_by: List<Text?>,
  issued_by: List<Text>,
  receipt_date: Moment,
}

fn record_of(team: Team) -> Record {
  shown = viewed(team.clerk, 1)
  Record {
    lines: shown.history.reversed(),
    answered_by: shown.desks.map(desk => desk.answer?.by),
    issued_by: List.filled_by(
      shown.visit.slip_count,
      i => team.clerk.send(Server.printouts.slip(1, u32(i + 1))).issued_by,
    ),
    receipt_date: team.clerk.send(Server.printouts.receipt(1)).heading.at,
  }
}

// An action only adds to the record, under the name that its author has now. Only taking the
// file back in moves its receipt's date.
fn expect_record_kept(team: Team, action: Action, before: Record) {
  author = match action {
    :answer(seat, _) => officer_at(team, seat)
    :decide(_, _) => team.chief
    else => team.clerk
  }

  (name, after) = (author.send(Server.account.me()).name, record_of(team))
  expect after.lines[..before.lines.size] == before.lines
  expect after.lines[before.lines.size..].all(line => line.by == name)
  expect after.issued_by
    == if action is :send_back { before.issued_by + [name] } else { before.issued_by }
  expect after.receipt_date
    == if action is :take_in(_) { viewed(team.clerk, 1).since } else { before.receipt_date }
  for i, by in after.answered_by {
    if action is :answer(seat, _) and Int(seat) == i {
      expect by == name
    } else {
      expect by is none or by == before.answered_by[i]
    }
  }
}

fn one_if(condition: Bool) -> Int {
  if condition { 1 } else { 0 }
}

// Actions in any order would seldom get a file returned, so a visit has the usual ones in their
// order, with a few others in the middle.
type Interruptions = List<Action> where it.size <= 3

data DrawnVisit {
  findings: [[Finding; 3]; 2],
  consents: [Bool; 3],
  mark: (Paper, Bool),
  others: Interruptions,
  fetched: [Bool; 3],
}

type Visits = List<DrawnVisit> where 1 <= it.size <= 3

fn DrawnVisit.actions(self) -> List<Action> {
  Seat.all.map(seat => Action.answer(seat, @findings[Int(seat)]))
    + Paper.all.map(paper => Action.decide(paper, @consents[Int(paper)]))
    + [:mark(@mark.0, @mark.1)]
    + @others
    + [:complete, :send_back, :rename_everyone, :take_in(@fetched)]
}

// Without this, hardly any file would be completed after being returned twice.
fn last_visit() -> List<Action> {
  Seat.all.map(seat => Action.answer(seat, [:sound; 3])) + [:complete]
}

test "the server agrees with a plain model of a file" (first: [Bool; 3], visits: Visits)
    with scenarios {
  set_time_limit(5m)
  play(() => {
    team = staffed_office()
    var model = Model { brought: ticked(first) }
    _ = open_file(team.clerk, "Sita", "duplicate", model.brought.join(" "))
    code = code_of(team.clerk, 1)
    for action in visits.flat_map(visit => visit.actions()) + last_visit() {
      if model.allows(action) {
        before = record_of(team)
        send(team, model, action)
        model.apply(action)
        expect_record_kept(team, action, before)
        expect_same_file(team, code, model)
        expect_same_lists(team, model)
      } else {
        expect send(team, model, action) fails e and e.kind is :invalid
      }
    }
  })
}
