// Whether a slip says to have a faulty paper corrected or to get a new one, and how that reads.
import test_tabs { css }
import server/scenarios
import /share/entries { Correction, Place }
import /share/objections { Objection }
import ../main { play, play_on }
import ../places
import ../testing/accounts { earlier_chief }
import ../testing/office { earlier_data, set_correction, staffed_office }
import ../testing/ready_files { all_four, answered_file, misspelt_citizenship }
import ../testing/screens { draft_lines, slip_lines }
import ../testing/values { faulty, missing, needs_new }
import ../testing/visits { answer, returning, take_in, viewed }

with scenarios, test_tabs

fn no_seal() -> List<Objection> { [faulty("letter", "No seal")] }

test "a recommendation with no seal takes one step, with just the faulty copy" {
  play(() => {
    team = staffed_office()
    number = answered_file(team, "duplicate", all_four, no_seal())
    expect draft_lines(team, number) == [
      "Take these with you: Ward recommendation (faulty copy)",
      "Stop 1: Ward office",
      "Ward recommendation",
      "Get it corrected: No seal",
      "Show there: Ward recommendation (faulty copy)",
    ]
  })
}

test "a document is issued afresh if any desk wants a new one, or misses it" {
  (other, words) =
    each((needs_new("letter", "Expired"), "Get a new one: Expired"), (missing("letter"), "Missing"))
  play(() => {
    team = staffed_office()
    expect draft_lines(team, answered_file(team, "duplicate", all_four, no_seal(), [other])) == [
      "Take these with you: Passport photos",
      "Stop 1: Health post",
      "Birth report",
      "Needed to get: Birth certificate",
      "Stop 2: Ward office",
      "Birth certificate",
      "Needed to get: Ward recommendation",
      "Show there: Birth report",
      "Ward recommendation",
      "Get a new one: No seal",
      words,
      "Show there: Birth certificate, Passport photos",
      "Check that the ward chair has signed and sealed it.",
    ]
  })
}

test "two objections that differ only in the tick are read once" {
  play(() => {
    team = staffed_office()
    _ = answered_file(team, "duplicate", all_four, no_seal(), [needs_new("letter", "No seal")])
    expect team.clerk.open_tab("/files/1").texts(css(".why strong")) == ["Get a new one"]
  })
}

test "what a correction shows is fetched first, and what it takes to issue the document isn't" {
  play(() => {
    team = staffed_office()
    _ = misspelt_citizenship(team)
    expect (viewed(team.clerk, 1).slip else never).steps.map(step => step.id)
      == ["birth_report", "photos", "birth", "letter", "schooling", "citizenship"]
  })
}

test "corrections keep the order of issue, and a faulty copy serves only for its own" {
  play(() => {
    team = staffed_office()
    objections = [faulty("letter"), faulty("birth"), faulty("schooling")]
    number =
      answered_file(team, "new_citizenship", "letter birth kinship schooling photos", objections)
    expect draft_lines(team, number) == [
      "Take these with you: Birth certificate (faulty copy), Ward recommendation (faulty copy)",
      "Stop 1: Your school",
      "School certificate",
      "Get a new one: Torn",
      "Stop 2: Ward office",
      "Birth certificate",
      "Get it corrected: Torn",
      "Show there: Birth certificate (faulty copy), School certificate",
      "Ward recommendation",
      "Get it corrected: Torn",
      "Show there: Ward recommendation (faulty copy)",
    ]

    team.clerk.send(returning(team.clerk, number))
    tab = team.clerk.open_tab("/files/1/slips/1")
    tab.click("Nepali")
    expect tab.texts(css(".why strong"))[..2] == ["नयाँ बनाएर ल्याउनुहोस्", "सच्याएर ल्याउनुहोस्"]
    expect tab.has_text(css(".take-along"), "वडाको सिफारिस (त्रुटि भएको प्रति)")
  })
}

test "a draft follows a correction that's moved, and an issued slip doesn't" {
  play(() => {
    team = staffed_office()
    team.clerk.send(returning(team.clerk, answered_file(team, "duplicate", all_four, no_seal())))
    stale = returning(team.clerk, answered_file(team, "duplicate", all_four, no_seal()))
    place = team.chief.send(Server.places.add(Place { name: "Municipality" }))
    set_correction(team.chief, "letter", Correction { place, advice: "Ask at window 2." })

    expect draft_lines(team, 2)[1..] == [
      "Stop 1: Municipality",
      "Ward recommendation",
      "Get it corrected: No seal",
      "Show there: Ward recommendation (faulty copy)",
      "Ask at window 2.",
    ]
    expect team.clerk.send(stale) fails e and e.code == "changed_elsewhere"
    expect slip_lines(team.clerk.open_tab("/files/1/slips/1"))[1] == "Stop 1: Ward office"
  })
}

test "a slip from before there were corrections reads as it did, and its objection is repeated" {
  play_on(earlier_data, () => {
    chief = earlier_chief()
    lines: List<Text> = [
      "Take these with you: Passport photos",
      "Stop 1: Health post",
      "Birth report",
      "Needed to get: Birth certificate",
      "Stop 2: Ward office",
      "Birth certificate",
      "Needed to get: Ward recommendation",
      "Show there: Birth report",
      "Ward recommendation",
      "Get it corrected: No seal",
      "Show there: Birth certificate, Passport photos",
      "Check that the ward chair has signed and sealed it.",
    ]
    expect slip_lines(chief.open_tab("/files/1")) == lines

    take_in(chief, 1, "")
    chief.open_tab("/files/1/desks/records").click("Send 1 objection")
    answer(chief, 1, "accounts")
    chief.send(returning(chief, 1))
    expect slip_lines(chief.open_tab("/files/1/slips/1")) == lines
    expect slip_lines(chief.open_tab("/files/1/slips/2"))
      == lines.map(line => line.replace("Get it corrected", "Get a new one"))
  })
}
