// Choosing which place is this office, and the journeys that then end there.
import calls { Seen }
import tasks
import test_tabs { BrowserTab, css, open_tab }
import server/scenarios { TestClient, becomes_true, wait }
import /share/entries { Correction, Entry, Office, Place }
import /share/objections { Objection }
import ../catalog
import ../main { play, play_on }
import ../places
import ../testing/accounts { earlier_chief, signed_in }
import ../testing/office {
  Team, chief_with_sample, choose_office, choosing, earlier_data, edit_document, set_correction,
  staffed_office,
}
import ../testing/ready_files { answered_file }
import ../testing/screens { slip_lines, tracked }
import ../testing/values { faulty, missing }
import ../testing/visits { mark, returning, viewed }

with scenarios, test_tabs

const choice = "Which place is this office"

fn choose_on_screen(tab: BrowserTab, name: Str) {
  tab.visit("/catalog/office")
  tab.type(choice, name)
  tab.click("Save")
  tab.click("Places")
}

fn shown_as_office(tab: BrowserTab) -> List<Text> {
  rows = tab.texts(css("li")).filter(row => row.ends_with("This office"))
  tab.texts(css("li strong")).filter(name => rows.any(row => row.starts_with(name)))
}

test "the chosen place is shown, keeps the choice when it's renamed, and can't be removed" {
  play(() => {
    chief = chief_with_sample()
    tab = chief.open_tab("/catalog/places")
    expect shown_as_office(tab) == ["District office"]
    tab.click("Add a place")
    tab.type("Name", "Area office")
    tab.click("Save")
    choose_on_screen(tab, "Area office")
    expect shown_as_office(tab) == ["Area office"]

    tab.click("Remove Area office")
    tab.click("Remove")
    expect tab.is_visible("It can't be removed, since it's chosen as this office.")
    tab.click("Edit Area office")
    tab.type("Name", "Area administration office")
    tab.click("Save")
    expect shown_as_office(tab) == ["Area administration office"]

    choose_on_screen(tab, "District office")
    tab.click("Remove Area administration office")
    tab.click("Remove")
    expect shown_as_office(tab) == ["District office"] and tab.count(css("li strong")) == 7

    choose_on_screen(tab, "None")
    expect shown_as_office(tab).is_empty() and chief.send(Server.catalog.all()).office.place is none
  })
}

test "other staff see which place is this office, and can't change it" {
  play(() => {
    team = staffed_office()
    for other in [copy team.clerk, copy team.rita] {
      tab = other.open_tab("/catalog/office")
      expect tab.value(choice) == "district" and tab.is_disabled(choice)
      tab.click("Places")
      expect shown_as_office(tab) == ["District office"]
      expect choose_office(other, "ward") fails e and e.kind is :forbidden
    }
  })
}

fn add_area_office(chief: TestClient) -> Entry<Place> {
  details = Place { name: "Area office" }
  Entry { id: chief.send(Server.places.add(details)), details }
}

test "a place that's removed while the office's form is open can't be chosen" {
  play(() => {
    chief = signed_in("chief")
    area = add_area_office(chief)
    tab = chief.open_tab("/catalog/office")
    tab.type(choice, "Area office")
    tab.type("Phone", "087-520012")
    chief.send(Server.places.remove(Seen.of(area)))
    expect choose_office(chief, area.id) fails e
      and e.message == "Choose a place that's on the list."

    wait(20s)
    tab.click("Save")
    expect tab.texts(css("option")) == ["None", "No longer listed"]
    expect tab.is_visible("Choose a place that's on the list.")
    tab.type(choice, "None")
    tab.click("Save")
    expect chief.send(Server.catalog.all()).office == Office { phone: "087-520012" }
  })
}

test "when a place is chosen and removed at once, just one of those gets through" {
  play(() => {
    chief = signed_in("chief")
    area = add_area_office(chief)
    (choose, remove) = (choosing(chief, area.id), Server.places.remove(Seen.of(area)))
    replies = simulate(only: [], () => tasks.map_index(2, i => {
      if i == 0 { chief.post_call(choose) } else { chief.post_call(remove) }
    }))

    listed = chief.send(Server.catalog.all())
    is_chosen = listed.office.place == area.id
    expect replies.map(reply => reply.status()) == if is_chosen { [200, 400] } else { [400, 200] }
    expect listed.places.has(area) == is_chosen
  })
}

fn journey(tab: BrowserTab) -> List<Text> { tab.texts(css(".stop h3, .from-home h3, .step h4")) }

// A passport file with no voucher, and a misspelt citizenship certificate. What it takes to correct
// that is at home.
fn misspelt_file(
  team: Team,
  papers: Str = "citizenship national_id",
  also: [Objection] = [],
) -> Int {
  objections = [faulty("citizenship", "Name misspelt")] + also
  number = answered_file(team, "passport", papers, objections, [missing("voucher")])
  for document in ["letter", "schooling"] { mark(team.clerk, number, document) }
  number
}

const bank_first: List<Text> = [
  "Stop 1: Rastriya Banijya Bank",
  "Fee voucher",
  "Stop 2: District office",
  "Citizenship certificate",
]

test "the bank comes before our own counter, on the draft, the slip and the applicant's page" {
  play(() => {
    team = staffed_office()
    tab = team.clerk.open_tab("/files/{misspelt_file(team)}")
    expect journey(tab) == bank_first
    draft = slip_lines(tab)
    expect draft.has("Get it corrected: Name misspelt")

    tab.click("Return with slip")
    tab.click("Issue the slip")
    expect tab.address() == "/files/1/slips/1" and slip_lines(tab) == draft
    expect slip_lines(tracked(team, 1)) == draft
  })
}

test "a correction and a new card share the last stop, in that order" {
  play(() => {
    team = staffed_office()
    number = misspelt_file(team, papers: "citizenship", also: [missing("national_id")])
    expect journey(team.clerk.open_tab("/files/{number}")) == bank_first + ["National ID card"]
  })
}

test "a correction that's moved to this office goes at the end" {
  play(() => {
    team = staffed_office()
    set_correction(team.chief, "birth", Correction { place: "district", requires: ["schooling"] })
    _ = answered_file(team, "new_citizenship", "letter birth kinship schooling photos", [
      faulty("birth", "Wrong date"),
      faulty("photos", "Blurred"),
    ])
    expect journey(team.clerk.open_tab("/files/1"))
      == ["Stop 1: Photo studio", "Passport photos", "Stop 2: District office", "Birth certificate"]
  })
}

test "no stop is added for handing the papers in" {
  play(() => {
    team = staffed_office()
    objections = [faulty("photos"), missing("letter"), missing("police_report")]
    mark(team.clerk, answered_file(team, "duplicate", "photos voucher", objections), "letter")
    expect journey(team.clerk.open_tab("/files/1")) == [
      "Stop 1: Photo studio",
      "Passport photos",
      "Stop 2: Area police office",
      "Police report",
      "Bring from home",
      "Ward recommendation",
    ]
  })
}

test "a draft follows a change of the choice at once, and an issued slip doesn't" {
  play(() => {
    team = staffed_office()
    team.clerk.send(returning(team.clerk, misspelt_file(team)))
    stale = returning(team.clerk, misspelt_file(team))
    tab = team.clerk.open_tab("/files/2")
    for other in [copy team.clerk, copy team.rita] {
      expect choose_office(other, none) fails e and e.kind is :forbidden
    }

    expect journey(tab) == bank_first
    tab.click("Return with slip")
    choose_office(team.chief, none)
    expect team.clerk.send(stale) fails e and e.code == "changed_elsewhere"
    expect becomes_true(
      15s,
      () => journey(tab) == [
        "Stop 1: District office",
        "Citizenship certificate",
        "Stop 2: Rastriya Banijya Bank",
        "Fee voucher",
      ],
    )

    tab.click("Issue the slip")
    expect viewed(team.clerk, 2).stage is :ready_to_return
    expect journey(tracked(team, 1)) == bank_first
    for address in ["/files/1", "/files/1/slips/1"] {
      expect journey(team.clerk.open_tab(address)) == bank_first
    }
  })
}

test "a slip that has to start at this office is still issued, and comes back for the rest" {
  play(() => {
    team = staffed_office()
    edit_document(team.chief, "photos", it => { it.place = "district" })
    objections = [missing("photos"), missing("letter"), faulty("citizenship")]
    number = answered_file(team, "passport", "citizenship birth schooling", objections)
    team.clerk.send(returning(team.clerk, number))
    expect journey(team.clerk.open_tab("/files/1/slips/1")) == [
      "Stop 1: District office",
      "Passport photos",
      "Stop 2: Ward office",
      "Ward recommendation",
      "Stop 3: District office",
      "Citizenship certificate",
    ]
  })
}

// For someone who has just the photos and the school certificate.
fn passport_guide(browser: Str) -> BrowserTab {
  tab = open_tab("/guide/passport", browser: browser)
  tab.click("Passport photos")
  tab.click("School certificate")
  tab
}

const guided: List<Text> = [
  "Stop 1: Health post",
  "Birth report",
  "Stop 2: Ward office",
  "Birth certificate",
  "Relationship certificate",
  "Ward recommendation",
  "Stop 3: Rastriya Banijya Bank",
  "Fee voucher",
  "Stop 4: District office",
  "Citizenship certificate",
  "National ID card",
]

test "the public guide ends at this office" {
  play(() => {
    _ = staffed_office()
    expect journey(passport_guide("phone")) == guided
  })
}

test "data from before there was a choice has none, until the chief officer makes it" {
  play_on(earlier_data, () => {
    expect passport_guide("phone").texts(css(".stop h3")) == [
      "Stop 1: Health post",
      "Stop 2: Ward office",
      "Stop 3: District office",
      "Stop 4: Rastriya Banijya Bank",
    ]

    chief = earlier_chief()
    expect chief.send(Server.catalog.all()).office.place is none
    choose_office(chief, "district")
    expect journey(passport_guide("laptop")) == guided
  })
}
