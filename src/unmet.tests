// An objection on the last slip is unmet while its document hasn't been handed in on this visit.
import test_tabs { BrowserTab, css }
import server/scenarios
import ./answers { answer }
import ./counter { open_file }
import ./files { all_four, correct_papers, returning, take_in, viewed }
import ./main { play }
import ./procedure { faulty }
import ./sample { Team, staffed_office }
import ./printouts

with scenarios

const records_form = "/files/1/desks/records"
const no_seal = "Ward recommendation: faulty (No seal)"

// Sita was sent back because Records found no seal on her recommendation, and has brought these.
fn back_with(papers: Str) -> Team {
  team = staffed_office()
  number = open_file(team.clerk, "Sita", "duplicate", all_four)
  answer(team.rita, number, "records", [faulty("letter", "No seal")])
  answer(team.anu, number, "accounts")
  team.clerk.send(returning(team.clerk, number))
  take_in(team.clerk, number, papers)
  team
}

fn chosen(form: BrowserTab) -> List<Text> { form.texts(css(".objects[aria-pressed=true]")) }

fn expect_no_seal(form: BrowserTab) {
  expect chosen(form) == ["Faulty"] and form.value("Note on Ward recommendation") == "No seal"
}

test "an unmet objection is repeated by a form that's sent untouched" with test_tabs {
  play(() => {
    team = back_with("")
    first_slip = team.clerk.send(Server.printouts.slip(1, 1)).slip
    records = team.rita.open_tab(records_form)
    accounts = team.anu.open_tab("/files/1/desks/accounts")
    expect_no_seal(records)
    expect chosen(accounts).is_empty() and accounts.is_visible("Ask again for Ward recommendation")

    accounts.click("Clear this file")
    expect viewed(team.clerk, 1).stage is :with_desks
    records.click("Send 1 objection")
    expect viewed(team.clerk, 1).stage is :ready_to_return
    team.clerk.send(returning(team.clerk, 1))
    second_slip = team.clerk.send(Server.printouts.slip(1, 2)).slip
    expect second_slip.objections == first_slip.objections and second_slip.steps == first_slip.steps
  })
}

test "a desk drops its unmet objection, and the history says so" with test_tabs {
  play(() => {
    team = back_with("")
    tab = team.rita.open_tab(records_form)
    tab.click("Ward recommendation: no objection")
    tab.click("Clear this file")
    tab.visit("/files/1")
    expect tab.texts(css(".history p"))[0]
      == "Records dropped its objection on the last slip. {no_seal}"
    expect tab.texts(css(".history small"))[0].starts_with("rita")

    tab.click("Answer for Records")
    expect chosen(tab).is_empty()
    answer(team.anu, 1, "accounts")
    expect viewed(team.clerk, 1).stage is :ready_to_complete
  })
}

test "a new copy meets an objection, until the clerk unticks it" with test_tabs {
  play(() => {
    team = back_with("letter")
    tab = team.rita.open_tab(records_form)
    expect chosen(tab).is_empty()
    tab.click("Clear this file")
    answer(team.anu, 1, "accounts")
    expect viewed(team.clerk, 1).history[..2].all(line => line.details.is_empty())

    correct_papers(team.clerk, 1, "")
    expect viewed(team.clerk, 1).desks.all(desk => desk.is_awaited)
    tab.visit(records_form)
    expect_no_seal(tab)
  })
}

test "the chief officer sees what a reworded objection replaces, and what refusing it does"
    with test_tabs {
  play(() => {
    team = back_with("")
    form = team.rita.open_tab(records_form)
    form.type("Note on Ward recommendation", "Still no seal")
    form.click("Send 1 objection")
    answer(team.anu, 1, "accounts")
    expect viewed(team.clerk, 1).stage is :awaiting_consent

    tab = team.chief.open_tab("/files/1")
    for words in ["Still no seal", "“No seal”", "Refusing ends that desk's objection altogether."] {
      expect tab.has_text(css(".objection"), words)
    }

    tab.click("Refuse")
    file = viewed(team.clerk, 1)
    expect file.stage is :ready_to_complete and file.history[0].by == "Chief officer"
    expect file.history[0].details == [
      "Ward recommendation: faulty (Still no seal)",
      "This ends the objection that Records had on the last slip. {no_seal}",
    ]
  })
}
