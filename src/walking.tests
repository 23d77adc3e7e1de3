// Scenes that read the stops of a journey that ends at our own office.
import test_tabs { BrowserTab, css, open_tab }
import server/scenarios { becomes_true }
import /share/entries { Correction }
import /share/objections { Objection }
import ./catalog
import ./main { play, play_on }
import ./testing/accounts { earlier_chief }
import ./testing/office {
  Team, choose_office, earlier_data, edit_document, set_correction, staffed_office,
}
import ./testing/ready_files { answered_file }
import ./testing/screens { slip_lines, tracked }
import ./testing/values { faulty, missing }
import ./testing/visits { mark, returning, viewed }

with scenarios, test_tabs

fn journey(tab: BrowserTab) -> List<Text> { tab.texts(css(".stop h3, .from-home h3, .step h4")) }

// A passport file with no voucher, and a misspelt citizenship certificate. What it takes to correct
// that is at home.
fn misspelt_file(
  team: Team,
  papers: Str = "citizenship national_id",
  also: [Objection] = [],
) -> Int {
  objections = [faulty("citizenship", "Name misspelt")] + also
  number = answered_file(team, "passport", papers, objections, [missing("voucher")])
  for document in ["letter", "schooling"] { mark(team.clerk, number, document) }
  number
}

const bank_first: List<Text> = [
  "Stop 1: Rastriya Banijya Bank",
  "Fee voucher",
  "Stop 2: District office",
  "Citizenship certificate",
]

test "the bank comes before our own counter, on the draft, the slip and the applicant's page" {
  play(() => {
    team = staffed_office()
    tab = team.clerk.open_tab("/files/{misspelt_file(team)}")
    expect journey(tab) == bank_first
    draft = slip_lines(tab)
    expect draft.has("Get it corrected: Name misspelt")

    tab.click("Return with slip")
    tab.click("Issue the slip")
    expect tab.address() == "/files/1/slips/1" and slip_lines(tab) == draft
    expect slip_lines(tracked(team, 1)) == draft
  })
}

test "a correction and a new card share the last stop, in that order" {
  play(() => {
    team = staffed_office()
    number = misspelt_file(team, papers: "citizenship", also: [missing("national_id")])
    expect journey(team.clerk.open_tab("/files/{number}")) == bank_first + ["National ID card"]
  })
}

test "a correction that's moved to this office goes at the end" {
  play(() => {
    team = staffed_office()
    set_correction(team.chief, "birth", Correction { place: "district", requires: ["schooling"] })
    _ = answered_file(team, "new_citizenship", "letter birth kinship schooling photos", [
      faulty("birth", "Wrong date"),
      faulty("photos", "Blurred"),
    ])
    expect journey(team.clerk.open_tab("/files/1"))
      == ["Stop 1: Photo studio", "Passport photos", "Stop 2: District office", "Birth certificate"]
  })
}

test "no stop is added for handing the papers in" {
  play(() => {
    team = staffed_office()
    objections = [faulty("photos"), missing("letter"), missing("police_report")]
    mark(team.clerk, answered_file(team, "duplicate", "photos voucher", objections), "letter")
    expect journey(team.clerk.open_tab("/files/1")) == [
      "Stop 1: Photo studio",
      "Passport photos",
      "Stop 2: Area police office",
      "Police report",
      "Bring from home",
      "Ward recommendation",
    ]
  })
}

test "a draft follows a change of the choice at once, and an issued slip doesn't" {
  play(() => {
    team = staffed_office()
    team.clerk.send(returning(team.clerk, misspelt_file(team)))
    stale = returning(team.clerk, misspelt_file(team))
    tab = team.clerk.open_tab("/files/2")
    for other in [copy team.clerk, copy team.rita] {
      expect choose_office(other, none) fails e and e.kind is :forbidden
    }

    expect journey(tab) == bank_first
    tab.click("Return with slip")
    choose_office(team.chief, none)
    expect team.clerk.send(stale) fails e and e.code == "changed_elsewhere"
    expect becomes_true(
      15s,
      () => journey(tab) == [
        "Stop 1: District office",
        "Citizenship certificate",
        "Stop 2: Rastriya Banijya Bank",
        "Fee voucher",
      ],
    )

    tab.click("Issue the slip")
    expect viewed(team.clerk, 2).stage is :ready_to_return
    expect journey(tracked(team, 1)) == bank_first
    for address in ["/files/1", "/files/1/slips/1"] {
      expect journey(team.clerk.open_tab(address)) == bank_first
    }
  })
}

test "a slip that has to start at this office is still issued, and comes back for the rest" {
  play(() => {
    team = staffed_office()
    edit_document(team.chief, "photos", it => { it.place = "district" })
    objections = [missing("photos"), missing("letter"), faulty("citizenship")]
    number = answered_file(team, "passport", "citizenship birth schooling", objections)
    team.clerk.send(returning(team.clerk, number))
    expect journey(team.clerk.open_tab("/files/1/slips/1")) == [
      "Stop 1: District office",
      "Passport photos",
      "Stop 2: Ward office",
      "Ward recommendation",
      "Stop 3: District office",
      "Citizenship certificate",
    ]
  })
}

// For someone who has just the photos and the school certificate.
fn passport_guide(browser: Str) -> BrowserTab {
  tab = open_tab("/guide/passport", browser: browser)
  tab.click("Passport photos")
  tab.click("School certificate")
  tab
}

const guided: List<Text> = [
  "Stop 1: Health post",
  "Birth report",
  "Stop 2: Ward office",
  "Birth certificate",
  "Relationship certificate",
  "Ward recommendation",
  "Stop 3: Rastriya Banijya Bank",
  "Fee voucher",
  "Stop 4: District office",
  "Citizenship certificate",
  "National ID card",
]

test "the public guide ends at this office" {
  play(() => {
    _ = staffed_office()
    expect journey(passport_guide("phone")) == guided
  })
}

test "data from before there was a choice has none, until the chief officer makes it" {
  play_on(earlier_data, () => {
    expect passport_guide("phone").texts(css(".stop h3")) == [
      "Stop 1: Health post",
      "Stop 2: Ward office",
      "Stop 3: District office",
      "Stop 4: Rastriya Banijya Bank",
    ]

    chief = earlier_chief()
    expect chief.send(Server.catalog.all()).office.place is none
    choose_office(chief, "district")
    expect journey(passport_guide("laptop")) == guided
  })
}
