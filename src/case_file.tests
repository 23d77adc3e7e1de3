// Scenes that read the slip which a file's answers add up to.
import test_tabs { css }
import server/scenarios
import /share/entries { Correction }
import ./main { play, play_on }
import ./places
import ./testing/accounts { earlier_chief }
import ./testing/office { Team, earlier_data, set_correction, staffed_office }
import ./testing/ready_files { all_four, answered_file, misspelt_citizenship }
import ./testing/screens { draft_lines, slip_lines, tracked }
import ./testing/values { faulty, missing, needs_new }
import ./testing/visits { answer, complete, mark, marks_on, returning, take_in, viewed }

with scenarios, test_tabs

fn no_seal() -> List<Objection> { [faulty("letter", "No seal")] }

test "a recommendation with no seal takes one step, with just the faulty copy" {
  play(() => {
    team = staffed_office()
    number = answered_file(team, "duplicate", all_four, no_seal())
    expect draft_lines(team, number) == [
      "Take these with you: Ward recommendation (faulty copy)",
      "Stop 1: Ward office",
      "Ward recommendation",
      "Get it corrected: No seal",
      "Show there: Ward recommendation (faulty copy)",
    ]
  })
}

test "a document is issued afresh if any desk wants a new one, or misses it" {
  (other, words) =
    each((needs_new("letter", "Expired"), "Get a new one: Expired"), (missing("letter"), "Missing"))
  play(() => {
    team = staffed_office()
    expect draft_lines(team, answered_file(team, "duplicate", all_four, no_seal(), [other])) == [
      "Take these with you: Passport photos",
      "Stop 1: Health post",
      "Birth report",
      "Needed to get: Birth certificate",
      "Stop 2: Ward office",
      "Birth certificate",
      "Needed to get: Ward recommendation",
      "Show there: Birth report",
      "Ward recommendation",
      "Get a new one: No seal",
      words,
      "Show there: Birth certificate, Passport photos",
      "Check that the ward chair has signed and sealed it.",
    ]
  })
}

test "two objections that differ only in the tick are read once" {
  play(() => {
    team = staffed_office()
    _ = answered_file(team, "duplicate", all_four, no_seal(), [needs_new("letter", "No seal")])
    expect team.clerk.open_tab("/files/1").texts(css(".why strong")) == ["Get a new one"]
  })
}

test "what a correction shows is fetched first, and what it takes to issue the document isn't" {
  play(() => {
    team = staffed_office()
    _ = misspelt_citizenship(team)
    expect (viewed(team.clerk, 1).slip else never).steps.map(step => step.id)
      == ["birth_report", "photos", "birth", "letter", "schooling", "citizenship"]
  })
}

test "corrections keep the order of issue, and a faulty copy serves only for its own" {
  play(() => {
    team = staffed_office()
    objections = [faulty("letter"), faulty("birth"), faulty("schooling")]
    number =
      answered_file(team, "new_citizenship", "letter birth kinship schooling photos", objections)
    expect draft_lines(team, number) == [
      "Take these with you: Birth certificate (faulty copy), Ward recommendation (faulty copy)",
      "Stop 1: Your school",
      "School certificate",
      "Get a new one: Torn",
      "Stop 2: Ward office",
      "Birth certificate",
      "Get it corrected: Torn",
      "Show there: Birth certificate (faulty copy), School certificate",
      "Ward recommendation",
      "Get it corrected: Torn",
      "Show there: Ward recommendation (faulty copy)",
    ]

    team.clerk.send(returning(team.clerk, number))
    tab = team.clerk.open_tab("/files/1/slips/1")
    tab.click("Nepali")
    expect tab.texts(css(".why strong"))[..2] == ["नयाँ बनाएर ल्याउनुहोस्", "सच्याएर ल्याउनुहोस्"]
    expect tab.has_text(css(".take-along"), "वडाको सिफारिस (त्रुटि भएको प्रति)")
  })
}

test "a draft follows a correction that's moved, and an issued slip doesn't" {
  play(() => {
    team = staffed_office()
    team.clerk.send(returning(team.clerk, answered_file(team, "duplicate", all_four, no_seal())))
    stale = returning(team.clerk, answered_file(team, "duplicate", all_four, no_seal()))
    place = team.chief.send(Server.places.add(Place { name: "Municipality" }))
    set_correction(team.chief, "letter", Correction { place, advice: "Ask at window 2." })

    expect draft_lines(team, 2)[1..] == [
      "Stop 1: Municipality",
      "Ward recommendation",
      "Get it corrected: No seal",
      "Show there: Ward recommendation (faulty copy)",
      "Ask at window 2.",
    ]
    expect team.clerk.send(stale) fails e and e.code == "changed_elsewhere"
    expect slip_lines(team.clerk.open_tab("/files/1/slips/1"))[1] == "Stop 1: Ward office"
  })
}

test "nothing is fetched for what's at home, and the applicant is told to take it along" {
  play(() => {
    team = staffed_office()
    number = misspelt_citizenship(team)
    stale = returning(team.clerk, number)
    tab = team.clerk.open_tab("/files/1")
    for name in ["Birth certificate", "Passport photos", "School certificate"] {
      tab.click("{name}: at home")
    }

    lines: List<Text> = [
      "Take these with you: Birth certificate (at home), Passport photos (at home), Citizenship certificate (faulty copy), School certificate (at home)",
      "Stop 1: Ward office",
      "Ward recommendation",
      "Needed to get: Citizenship certificate",
      "Show there: Birth certificate, Passport photos",
      "Check that the ward chair has signed and sealed it.",
      "Stop 2: District office",
      "Citizenship certificate",
      "Get it corrected: Name misspelt",
      "Show there: Citizenship certificate (faulty copy), Ward recommendation, School certificate",
    ]
    expect slip_lines(tab) == lines
    expect tab.texts(css(".history p"))[..3]
      == ["School certificate", "Passport photos", "Birth certificate"]
    expect tab.texts(css(".history small"))[..3].all(it => it.starts_with("kamala"))
    expect team.clerk.send(stale) fails e and e.code == "changed_elsewhere"

    tab.click("Return with slip")
    expect not tab.has_text(css("dialog"), "not being asked for")
    tab.click("Issue the slip")
    expect tab.address() == "/files/1/slips/1" and slip_lines(tab) == lines
    expect slip_lines(tracked(team, number)) == lines
    expect tracked(team, number, "/track?lang=ne")
      .has_text(css(".take-along"), "शैक्षिक प्रमाणपत्र (घरमा भएको)")
  })
}

fn without_two_papers(team: Team) -> Int {
  answered_file(team, "duplicate", "photos voucher", [missing("letter"), missing("police_report")])
}

test "what's objected to and at home is to be brought from there, and a slip may have no stops" {
  play(() => {
    team = staffed_office()
    tab = team.clerk.open_tab("/files/{without_two_papers(team)}")
    tab.click("Ward recommendation: at home")
    expect slip_lines(tab) == [
      "Take these with you: Ward recommendation (at home)",
      "Stop 1: Area police office",
      "Police report",
      "Missing",
      "Show there: Ward recommendation",
      "Bring from home",
      "Ward recommendation",
      "Missing",
    ]

    tab.click("Police report: at home")
    lines: List<Text> = [
      "Bring from home",
      "Ward recommendation",
      "Missing",
      "Police report",
      "Missing",
    ]
    expect slip_lines(tab) == lines
    expect complete(team.clerk, 1) fails e and e.message.contains("has to be returned")
    tab.click("Return with slip")
    expect not tab.has_text(css("dialog"), "not being asked for")
    tab.click("Issue the slip")

    heading = "There's nothing to fetch, only papers to bring from home"
    expect slip_lines(tab) == lines and tab.texts(css("h2")) == [heading]
    expect slip_lines(tracked(team, 1)) == lines and tracked(team, 1).is_visible(heading)
    expect tracked(team, 1, "/track?lang=ne").texts(css("h3")) == ["घरबाट ल्याउनुहोस्"]
    expect viewed(team.clerk, 1).history[0].details
      == ["To bring from home: Ward recommendation, Police report"]
    tab.visit("/files/1/receipt")
    expect tab.texts(css(".printout li")) == ["Passport photos", "Fee voucher"]
  })
}

test "a paper that doesn't come from home is still missing, and gets a step once it's unmarked" {
  play(() => {
    team = staffed_office()
    number = without_two_papers(team)
    for document in ["letter", "police_report"] { mark(team.clerk, number, document) }
    team.clerk.send(returning(team.clerk, number))
    first_slip = slip_lines(team.clerk.open_tab("/files/1/slips/1"))

    tab = team.clerk.open_tab("/files/1")
    tab.click("The applicant is back")
    expect tab.texts(css("dialog label")) == ["Ward recommendation", "Police report"]
    tab.click(css("dialog label", text: "Ward recommendation"))
    tab.click("Send to the desks")
    expect marks_on(team.clerk, number) == ["police_report"]
    expect answer(team.rita, number, "records", [faulty("police_report")]) fails e
      and e.message.contains("not faulty")

    records = team.rita.open_tab("/files/1/desks/records")
    expect records.attribute("Police report: missing", "aria-pressed") == "true"
    records.click("Send 1 objection")
    team.anu.open_tab("/files/1/desks/accounts").click("Clear this file")
    tab.click("Police report: at home")
    expect viewed(team.clerk, number).stage is :ready_to_return

    team.clerk.send(returning(team.clerk, number))
    expect slip_lines(team.clerk.open_tab("/files/1/slips/2")) == [
      "Take these with you: Ward recommendation",
      "Stop 1: Area police office",
      "Police report",
      "Missing",
      "Show there: Ward recommendation",
    ]
    expect slip_lines(team.clerk.open_tab("/files/1/slips/1")) == first_slip
  })
}

const all_five = "letter birth kinship schooling photos"

test "a new copy that was left at home is to be brought from there, and nobody is sent for it" {
  play(() => {
    team = staffed_office()
    number = answered_file(team, "new_citizenship", all_five, [needs_new("birth")])
    team.clerk.send(returning(team.clerk, number))
    take_in(team.clerk, number, "")
    tab = team.clerk.open_tab("/files/1")
    tab.click("Mark a document…")
    tab.click("Birth certificate (another, good copy)")
    expect tab.is_checked("Birth certificate (another, good copy): at home")
    expect team.rita.open_tab("/files/1").texts(css(".at-home li"))
      == ["Birth certificate (another, good copy)"]

    team.rita.open_tab("/files/1/desks/records").click("Send 1 objection")
    answer(team.vinod, number, "verification")
    expect viewed(team.clerk, number).stage is :ready_to_return
    expect complete(team.clerk, number) fails e and e.message.contains("has to be returned")
    team.clerk.send(returning(team.clerk, number))
    expect slip_lines(team.clerk.open_tab("/files/1/slips/2"))
      == ["Bring from home", "Birth certificate", "The copy in your file is faulty: Torn"]
    expect slip_lines(tracked(team, number, "/track?lang=ne"))
      == ["घरबाट ल्याउनुहोस्", "जन्म दर्ता प्रमाणपत्र", "तपाईंको फाइलमा भएको प्रतिमा त्रुटि छ: Torn"]

    take_in(team.clerk, number, "birth")
    expect marks_on(team.clerk, number).is_empty()
    expect viewed(team.clerk, number).history[0].details
      == ["Handed in: Birth certificate", "No longer marked as at home: Birth certificate"]
  })
}

// The file's birth certificate has the wrong date, and a good one is at home.
fn with_good_copy_at_home(team: Team) -> Int {
  number = answered_file(team, "new_citizenship", "birth kinship schooling photos", [
    missing("letter"),
    faulty("birth", "Wrong date"),
  ])
  mark(team.clerk, number, "birth")
  number
}

test "a step counts on the copy at home, until the objection to the file's own is taken back" {
  play(() => {
    team = staffed_office()
    number = with_good_copy_at_home(team)
    stop: List<Text> = [
      "Stop 1: Ward office",
      "Ward recommendation",
      "Missing",
      "Show there: Birth certificate, Passport photos",
      "Check that the ward chair has signed and sealed it.",
    ]
    expect draft_lines(team, number)
      == ["Take these with you: Birth certificate (at home), Passport photos"]
        + stop
        + ["Bring from home", "Birth certificate", "The copy in your file is faulty: Wrong date"]

    answer(team.rita, number, "records", [missing("letter")])
    expect marks_on(team.clerk, number) == ["birth"]
    expect draft_lines(team, number)
      == ["Take these with you: Birth certificate, Passport photos"] + stop
  })
}

test "a mark outlasts corrections of the papers, until one records that its own was handed in" {
  play(() => {
    team = staffed_office()
    number = with_good_copy_at_home(team)
    tab = team.clerk.open_tab("/files/1")
    for (paper, is_unmarked) in [
      ("School certificate", false),
      ("Birth certificate", false),
      ("Birth certificate", true),
    ] {
      tab.click("More")
      tab.click("Correct the papers")
      tab.click(css("dialog label", text: paper))
      tab.click("Save")
      line = viewed(team.clerk, number).history[0]
      expect line.summary == "Corrected the papers"
      expect line.details.has("No longer marked as at home: Birth certificate") == is_unmarked
      expect marks_on(team.clerk, number).is_empty() == is_unmarked
    }
  })
}

test "a slip from before there were corrections reads as it did, and its objection is repeated" {
  play_on(earlier_data, () => {
    chief = earlier_chief()
    lines: List<Text> = [
      "Take these with you: Passport photos",
      "Stop 1: Health post",
      "Birth report",
      "Needed to get: Birth certificate",
      "Stop 2: Ward office",
      "Birth certificate",
      "Needed to get: Ward recommendation",
      "Show there: Birth report",
      "Ward recommendation",
      "Get it corrected: No seal",
      "Show there: Birth certificate, Passport photos",
      "Check that the ward chair has signed and sealed it.",
    ]
    expect slip_lines(chief.open_tab("/files/1")) == lines

    take_in(chief, 1, "")
    chief.open_tab("/files/1/desks/records").click("Send 1 objection")
    answer(chief, 1, "accounts")
    chief.send(returning(chief, 1))
    expect slip_lines(chief.open_tab("/files/1/slips/1")) == lines
    expect slip_lines(chief.open_tab("/files/1/slips/2"))
      == lines.map(line => line.replace("Get it corrected", "Get a new one"))
  })
}
