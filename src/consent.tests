import test_tabs { BrowserTab, css }
import server/scenarios { becomes_true, kill, start, wait }
import ./main { play }
import ./testing/office { Team, staffed_office }
import ./testing/ready_files { all_four, answered_file, objected_file }
import ./testing/values { faulty, missing, needs_new }
import ./testing/visits {
  answer, complete, correct_papers, first_question, returning, take_in, viewed,
}

with scenarios

// Sita is back with all but her voucher. Her birth certificate has been in the file all along.
fn back_without_voucher() -> Team {
  team = staffed_office()
  team.clerk.send(returning(team.clerk, objected_file(team)))
  take_in(team.clerk, 1, "letter police_report photos")
  team
}

fn with_late_objection() -> Team {
  team = back_without_voucher()
  answer(team.rita, 1, "records", [faulty("birth")])
  answer(team.anu, 1, "accounts")
  team
}

test "a desk is told which objections will need consent, and can repeat one without it"
    with test_tabs {
  play(() => {
    team = back_without_voucher()
    (tab, warning) = (team.anu.open_tab("/files/1/desks/accounts"), css("p.warning"))
    tab.click("Fee voucher: no objection")
    tab.click("Ask again for Fee voucher")
    tab.click("Police report: faulty")
    tab.type("Note on Police report", "Unsigned")
    expect tab.count(warning) == 0
    tab.click("Birth certificate: faulty")
    tab.type("Note on Birth certificate", "Torn")
    expect tab.texts(warning) == ["This will need the chief officer's consent."]
    tab.click("Send 3 objections")

    raised = viewed(team.anu, 1).desks[1].objections
    expect raised.map(it => it.standing) == [:stands, :stands, :awaits_consent]
  })
}

test "a stray space doesn't make a repeated objection new" {
  play(() => {
    team = staffed_office()
    team.clerk.send(returning(team.clerk, objected_file(team)))
    take_in(team.clerk, 1, "")
    answer(team.rita, 1, "records", [needs_new("letter", " No seal ")])
    expect viewed(team.rita, 1).desks[0].objections.map(it => it.standing) == [:stands]
  })
}

test "a late objection reaches the slip only once the chief officer consents" with test_tabs {
  play(() => {
    team = with_late_objection()
    waiting = "An objection is waiting for the chief officer's decision."
    expect team.clerk.send(returning(team.clerk, 1)) fails e and e.message == waiting
    expect complete(team.clerk, 1) fails e and e.message == waiting

    tab = team.chief.open_tab("/files/1")
    expect tab.count(css(".step")) == 0
    tab.click("Refuse")
    expect tab.count(css(".step")) == 0 and tab.is_visible("Complete the file")
    tab.click("Consent after all")
    expect tab.texts(css(".step h4")) == ["School certificate", "Birth certificate"]

    kill()
    start([])
    team.clerk.send(returning(team.clerk, 1))
  })
}

test "only the chief officer decides" with test_tabs {
  play(() => {
    team = with_late_objection()
    for other in [copy team.rita, copy team.clerk] {
      expect not other.open_tab("/files/1").is_visible("Consent")
      expect other.send(Server.consent.decide(first_question(other, 1), true)) fails e
        and e.message == "Only the chief officer can give or refuse consent."
    }
  })
}

test "a decision is refused if the objection has been reworded, or decided by someone else" {
  play(() => {
    team = with_late_objection()
    stale = Server.consent.decide(first_question(team.chief, 1), true)
    answer(team.rita, 1, "records", [faulty("birth", "Forged")])
    expect team.chief.send(stale) fails e and e.message.contains("That objection has been changed")

    question = first_question(team.chief, 1)
    team.chief.send(Server.consent.decide(question, false))
    expect team.chief.send(Server.consent.decide(question, true)) fails e
      and e.code == "changed_elsewhere"
  })
}

const consent_needed = "This will need the chief officer's consent."
const consent_given = "This already has the chief officer's consent."
const consent_refused = "The chief officer has already refused this objection, so it won't count."

// Sita is back with new photos. Nobody asked for her voucher, until Records now does.
fn with_late_voucher(team: Team) -> Int {
  number =
    answered_file(team, "duplicate", "letter police_report photos", [faulty("photos", "Blurred")])
  team.clerk.send(returning(team.clerk, number))
  take_in(team.clerk, number, "photos")
  answer(team.rita, number, "records", [missing("voucher")])
  number
}

test "consent that's given and then refused takes an objection off the slip, and both are recorded"
    with test_tabs {
  play(() => {
    team = staffed_office()
    answer(team.anu, with_late_voucher(team), "accounts")
    (tab, badge) = (team.chief.open_tab("/files/1"), css(".objection .badge"))
    expect tab.texts(badge) == ["Needs consent"]

    tab.click("Consent")
    expect tab.texts(badge) == ["Consent given"] and tab.is_visible("Ready to return")
    expect tab.texts(css(".step h4")) == ["Fee voucher"]

    tab.click("Refuse after all")
    expect tab.texts(badge) == ["Consent refused"] and tab.is_visible("Ready to complete")
    expect viewed(team.chief, 1).slip is none and tab.count(css(".step")) == 0
    expect tab.texts(css(".history strong"))[..2].reversed()
      == ["Consented to a new objection", "Refused a new objection"]
  })
}

test "a desk is told that another's objection was refused, and that other words need consent"
    with test_tabs {
  play(() => {
    team = staffed_office()
    team.chief.send(
      Server.consent.decide(first_question(team.chief, with_late_voucher(team)), false)
    )
    form = team.anu.open_tab("/files/1/desks/accounts")
    form.click("Fee voucher: missing")
    expect form.texts(css("p.below")) == [consent_refused]
    form.type("Note on Fee voucher", "Not paid")
    expect form.texts(css("p.below")) == [consent_needed]
    form.click("Send 1 objection")
    expect viewed(team.clerk, 1).stage is :awaiting_consent
  })
}

test "an open form shows consent as it comes" with test_tabs {
  play(() => {
    team = staffed_office()
    question = first_question(team.chief, with_late_voucher(team))
    form = team.anu.open_tab("/files/1/desks/accounts")
    form.click("Fee voucher: missing")
    expect form.texts(css("p.below")) == [consent_needed]
    team.chief.send(Server.consent.decide(question, true))
    expect becomes_true(15s, () => form.texts(css("p.below")) == [consent_given])
    form.click("Send 1 objection")
    expect viewed(team.clerk, 1).stage is :ready_to_return
  })
}

// With so few, one desk often picks the other's words.
type Words = absent | torn | torn_and_ticked

fn objection_in(words: Words) -> Objection {
  match words {
    :absent => missing("letter")
    :torn => faulty("letter")
    :torn_and_ticked => needs_new("letter")
  }
}

type Decisions = List<(Words, Bool)> where it.size <= 3

// Records objects in these words, and the chief officer decides, if that's called for.
fn put_to_chief(team: Team, words: Words, has_consent: Bool) {
  answer(team.rita, 1, "records", [objection_in(words)])
  question = first_question(team.chief, 1)
  if question.value.standing != :stands {
    team.chief.send(Server.consent.decide(question, has_consent))
  }
}

fn forecast_on(form: BrowserTab) -> Standing {
  said = form.texts(css("p.below")).join(" ")
  if said.contains("already refused") and said.contains("won't count") { return :refused }
  if said.contains(consent_given) { return :has_consent }
  if said.contains(consent_needed) { return :awaits_consent }
  expect not said.contains("chief officer")
  :stands
}

test "what a desk's form says about consent is what happens when it's sent" (
  on_slip: [Words?; 2],
  earlier: Decisions,
  is_corrected: Bool,
  mine: Words,
  meanwhile: Decisions,
  hears_of_it: Bool,
) with test_tabs {
  set_time_limit(5m)
  play(() => {
    team = staffed_office()
    asked = on_slip.map(words => [words].filter_map(it => it.map(objection_in)))
    _ = answered_file(team, "duplicate", all_four, asked[0] + [faulty("photos")], asked[1])
    team.clerk.send(returning(team.clerk, 1))
    take_in(team.clerk, 1, "photos")
    for (words, has_consent) in earlier { put_to_chief(team, words, has_consent) }
    if is_corrected { correct_papers(team.clerk, 1, "letter photos") }

    form = team.anu.open_tab("/files/1/desks/accounts")
    objection = objection_in(mine)
    form.click("Ward recommendation: {objection.fault.name}")
    form.type("Note on Ward recommendation", " {objection.reason} ")
    tick = "Ward recommendation: needs a new one"
    if mine != :absent and form.is_checked(tick) != objection.needs_new { form.click(tick) }

    if not hears_of_it { form.set_network(:offline) }
    for (words, has_consent) in meanwhile { put_to_chief(team, words, has_consent) }
    wait(20s)
    form.set_network(:ok)
    var told = forecast_on(form)
    form.click("Send 1 objection")
    if form.address() != "/" {
      // Only a decision on these words, or on a paper that this desk has asked for, stops a press.
      expect meanwhile.any(it => it.0 == mine or on_slip[1] is not none)
      told = forecast_on(form)
      form.click("Send 1 objection")
    }

    expect form.address() == "/"
    expect viewed(team.anu, 1).desks[1].objections.map(it => (it.objection, it.standing))
      == [(objection, told)]
  })
}
