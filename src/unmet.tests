// An objection on the last slip is unmet while its document hasn't been handed in on this visit.
import test_tabs { BrowserTab, css }
import server/scenarios
import /share/objections { Objection }
import ./answers
import ./consent
import ./main { play }
import ./printouts
import ./testing/office { Seat, Team, officer_at, staffed_office }
import ./testing/ready_files { all_four }
import ./testing/values { faulty, missing, needs_new }
import ./testing/visits {
  answer, correct_papers, first_question, open_file, question_about, returning, take_in, viewed,
}

with scenarios

const records_form = "/files/1/desks/records"
const no_seal = "Ward recommendation: faulty (No seal)"

// Sita was sent back because Records found no seal on her recommendation, and has brought these.
fn back_with(papers: Str) -> Team {
  team = staffed_office()
  number = open_file(team.clerk, "Sita", "duplicate", all_four)
  answer(team.rita, number, "records", [faulty("letter", "No seal")])
  answer(team.anu, number, "accounts")
  team.clerk.send(returning(team.clerk, number))
  take_in(team.clerk, number, papers)
  team
}

fn chosen(form: BrowserTab) -> List<Text> { form.texts(css(".objects[aria-pressed=true]")) }

fn expect_no_seal(form: BrowserTab) {
  expect chosen(form) == ["Faulty"] and form.value("Note on Ward recommendation") == "No seal"
}

test "an unmet objection is repeated by a form that's sent untouched" with test_tabs {
  play(() => {
    team = back_with("")
    first_slip = team.clerk.send(Server.printouts.slip(1, 1)).slip
    records = team.rita.open_tab(records_form)
    accounts = team.anu.open_tab("/files/1/desks/accounts")
    expect_no_seal(records)
    expect records.is_visible("Repeated from the last slip, since the document hasn't come.")
    expect chosen(accounts).is_empty() and accounts.is_visible("Ask again for Ward recommendation")

    accounts.click("Clear this file")
    expect viewed(team.clerk, 1).stage is :with_desks
    records.click("Send 1 objection")
    expect viewed(team.clerk, 1).stage is :ready_to_return
    team.clerk.send(returning(team.clerk, 1))
    second_slip = team.clerk.send(Server.printouts.slip(1, 2)).slip
    expect second_slip.objections == first_slip.objections and second_slip.steps == first_slip.steps
  })
}

test "a desk drops its unmet objection, and the history says so" with test_tabs {
  play(() => {
    team = back_with("")
    tab = team.rita.open_tab(records_form)
    tab.click("Ward recommendation: no objection")
    tab.click("Clear this file")
    tab.visit("/files/1")
    expect tab.texts(css(".history p"))[0]
      == "Records dropped its objection on the last slip. {no_seal}"
    expect tab.texts(css(".history small"))[0].starts_with("rita")

    tab.click("Answer for Records")
    expect chosen(tab).is_empty()
    answer(team.anu, 1, "accounts")
    expect viewed(team.clerk, 1).stage is :ready_to_complete
  })
}

test "a new copy meets an objection, until the clerk unticks it" with test_tabs {
  play(() => {
    team = back_with("letter")
    tab = team.rita.open_tab(records_form)
    expect chosen(tab).is_empty()
    tab.click("Clear this file")
    answer(team.anu, 1, "accounts")
    expect viewed(team.clerk, 1).history[..2].all(line => line.details.is_empty())

    correct_papers(team.clerk, 1, "")
    expect viewed(team.clerk, 1).desks.all(desk => desk.is_awaited)
    tab.visit(records_form)
    expect_no_seal(tab)
  })
}

test "the chief officer sees what a reworded objection replaces, and what refusing it does"
    with test_tabs {
  play(() => {
    team = back_with("")
    form = team.rita.open_tab(records_form)
    form.type("Note on Ward recommendation", "Still no seal")
    form.click("Send 1 objection")
    answer(team.anu, 1, "accounts")
    expect viewed(team.clerk, 1).stage is :awaiting_consent

    tab = team.chief.open_tab("/files/1")
    for words in ["Still no seal", "“No seal”", "Refusing ends that desk's objection altogether."] {
      expect tab.has_text(css(".objection"), words)
    }

    tab.click("Refuse")
    expect tab.has_text(css(".objection"), "That desk's objection has ended altogether.")
    file = viewed(team.clerk, 1)
    expect file.stage is :ready_to_complete and file.history[0].by == "Chief officer"
    expect file.history[0].details == [
      "Ward recommendation: faulty (Still no seal)",
      "This ends the objection that Records had on the last slip. {no_seal}",
    ]
  })
}

const tick = "Ward recommendation: needs a new one"

test "ticking that a paper needs a new one is a rewording, which is then repeated" with test_tabs {
  play(() => {
    team = back_with("")
    form = team.rita.open_tab(records_form)
    expect not form.is_checked(tick) and form.count(css("p.warning")) == 0
    form.click(tick)
    expect form.is_visible("This will need the chief officer's consent.")
    form.click("Send 1 objection")
    answer(team.anu, 1, "accounts")
    file = viewed(team.clerk, 1)
    expect file.stage is :awaiting_consent
      and file.history[1].details == [
        "Ward recommendation: faulty and needs a new one (No seal)",
        "Records reworded its objection on the last slip. {no_seal}",
      ]

    tab = team.chief.open_tab("/files/1")
    expect tab.texts(css(".objection strong"))
      == ["Ward recommendation: faulty and needs a new one"]
    expect tab.has_text(css(".rewording"), "Records said that it's faulty. “No seal”")
    tab.click("Consent")
    team.clerk.send(returning(team.clerk, 1))
    take_in(team.clerk, 1, "")
    form.visit(records_form)
    expect_no_seal(form)
    expect form.is_checked(tick) and form.count(css("p.warning")) == 0

    accounts = team.anu.open_tab("/files/1/desks/accounts")
    expect accounts.has_text(css("p.below"), "“No seal” It needs a new one.")
    accounts.click("Ask again for Ward recommendation")
    accounts.click("Send 1 objection")
    form.click(tick)
    form.click("Send 1 objection")
    tab.reload()
    expect tab.has_text(css(".rewording"), "said that it's faulty and needs a new one. “No seal”")
    expect upheld_for(team, :accounts) == needs_new("letter", "No seal")
  })
}

test "a tick isn't sent with a document that's then called missing" with test_tabs {
  play(() => {
    team = back_with("letter")
    form = team.rita.open_tab(records_form)
    form.click("Ward recommendation: faulty")
    form.click(tick)
    form.click("Ward recommendation: missing")
    expect not form.is_visible(tick)
    form.click("Send 1 objection")
    expect upheld_for(team, :records) == missing("letter")
  })
}

// Both desks use the same new words, though only Records had an objection on the last slip.
fn still_no_seal() -> List<Objection> { [faulty("letter", "Still no seal")] }

test "a desk is warned off words that were refused to another, and the history says if it goes on"
    with test_tabs {
  play(() => {
    team = back_with("")
    answer(team.anu, 1, "accounts", still_no_seal())
    team.chief.send(Server.consent.decide(first_question(team.chief, 1), false))
    form = team.rita.open_tab(records_form)
    form.type("Note on Ward recommendation", "Still no seal")
    expect form.has_text(css("p.warning"), "sending them ends your desk's objection")
    form.click("Send 1 objection")
    expect viewed(team.clerk, 1).history[0].details[1]
      == "Records dropped its objection on the last slip, for words that had been refused. {no_seal}"
  })
}

test "a refusal can't end another desk's objection without the chief officer's being told" {
  play(() => {
    team = back_with("")
    answer(team.anu, 1, "accounts", still_no_seal())
    stale = Server.consent.decide(first_question(team.chief, 1), false)
    answer(team.rita, 1, "records", still_no_seal())
    expect team.chief.send(stale) fails e and e.code == "changed_elsewhere"
    expect viewed(team.clerk, 1).history[0].details[1]
      == "Records reworded its objection on the last slip. {no_seal}"

    // Records has yet to answer again, but its form would start from the refused words.
    correct_papers(team.clerk, 1, "voucher")
    answer(team.anu, 1, "accounts", still_no_seal())
    question = first_question(team.chief, 1)
    expect question.value.rewordings.map(it => it.desk_name) == ["Records"]
    team.chief.send(Server.consent.decide(question, false))
    expect viewed(team.clerk, 1).history[0].details[1].ends_with(no_seal)
  })
}

// With so few, a desk often picks the other's words, or some that have been refused.
type Words = unsealed | unsigned | torn | torn_and_ticked

fn objection_in(words: Words) -> Objection {
  if words is :torn_and_ticked { needs_new("letter", "torn") } else { faulty("letter", words.name) }
}

type Step = send_untouched(Seat) | say(Seat, Words?) | tick([Bool; 2]) | decide(Seat, Bool)
type Steps = List<Step> where it.size <= 8
type Visits = List<Steps> where 1 <= it.size <= 3

fn form_starts_with(team: Team, seat: Seat) -> List<Objection> {
  basis = officer_at(team, seat).send(Server.answers.sheet(1, seat.name)).basis
  (basis.earlier else []) + basis.carried
}

fn perform(team: Team, step: Step) {
  match step {
    :send_untouched(seat) =>
      answer(officer_at(team, seat), 1, seat.name, form_starts_with(team, seat))
    :say(seat, none) => answer(officer_at(team, seat), 1, seat.name)
    :say(seat, some(words)) => answer(officer_at(team, seat), 1, seat.name, [objection_in(words)])
    :tick([letter, voucher]) => correct_papers(
      team.clerk,
      1,
      "{if letter { "letter" } else { "" }} {if voucher { "voucher" } else { "" }}",
    )
    :decide(seat, has_consent) => {
      file = viewed(team.chief, 1)
      for raised in file.desks[Int(seat)].objections {
        if raised.standing is :stands { continue }
        team.chief.send(Server.consent.decide(question_about(file, raised), has_consent))
      }
    }
  }
}

// The objection that this desk would now have on a slip.
fn upheld_for(team: Team, seat: Seat) -> Objection? {
  viewed(team.clerk, 1).desks[Int(seat)].objections
    .first_where(it => it.standing != :refused)?.objection
}

// What the history has said about the last slip's objections, newest first, and who said it.
fn remarks(team: Team) -> List<(Text, Text)> {
  history = viewed(team.clerk, 1).history
  came_back = history.find_where(line => line.summary == "The applicant came back") else never
  history[..came_back].flat_map(line => {
    line.details.filter(it => it.contains("last slip")).map(it => (line.by, it))
  })
}

fn expect_accounted_for(team: Team, seat: Seat, asked: Objection) {
  upheld = upheld_for(team, seat)
  if upheld == asked or viewed(team.clerk, 1).visit.new_papers.has("letter") { return }

  last_word = remarks(team).first_where(it => it.1.contains(seat.title))
  (by, remark) = last_word else ("nobody", "nothing")
  expect remark.ends_with("({asked.reason})")
  if upheld is none {
    expect (by == seat.officer and remark.contains("dropped"))
      or (by == "Chief officer" and remark.contains("ends"))
  }
}

test "an objection on the last slip ends only with a new copy, or a choice that's in the history" (
  at_first: (Words, Words?),
  visits: Visits,
) {
  set_time_limit(5m)
  play(() => {
    team = staffed_office()
    _ = open_file(team.clerk, "Sita", "duplicate", all_four)
    perform(team, :say(:records, at_first.0))
    perform(team, :say(:accounts, at_first.1))
    for steps in visits {
      if viewed(team.clerk, 1).stage is :ready_to_complete { return }
      asked = Seat.all.map(seat => upheld_for(team, seat))
      team.clerk.send(returning(team.clerk, 1))
      take_in(team.clerk, 1, "")
      for step in steps + Seat.all.map(seat => Step.send_untouched(seat)) {
        before = remarks(team)
        perform(team, step)

        // Nobody is said to have made a choice that they didn't.
        if step is :send_untouched(_) | :tick(_) | :decide(_, true) {
          expect remarks(team) == before
        }
      }

      for seat in Seat.all {
        if upheld_for(team, seat) is not none { perform(team, :decide(seat, true)) }
      }

      for seat in Seat.all {
        if asked[Int(seat)] is some(objection) { expect_accounted_for(team, seat, objection) }
      }
    }
  })
}
