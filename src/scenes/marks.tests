// What an applicant has at home: marking it, what the slip then says, and the "At home" boxes.
import calls { Seen }
import tasks
import test_tabs { BrowserTab, css, role }
import server/scenarios { wait }
import /share/entries { Document, Entry }
import ../answers
import ../counter
import ../documents
import ../main { play }
import ../printouts
import ../testing/office { Team, staffed_office }
import ../testing/ready_files { answered_file, misspelt_citizenship, objected_file }
import ../testing/screens { draft_lines, slip_lines, tracked }
import ../testing/values { faulty, ids, missing, needs_new }
import ../testing/visits {
  answer, complete, correct_papers, mark, marks_on, returning, take_in, viewed,
}

with scenarios

test "a clerk marks and unmarks what's at home, and the history has each change" with test_tabs {
  play(() => {
    team = staffed_office()
    tab = team.clerk.open_tab("/files/{objected_file(team)}")
    expect tab.texts(css(".at-home label")) == [
      "Fee voucher",
      "Passport photos",
      "Police report",
      "Ward recommendation (another, good copy)",
    ]
    tab.click("Passport photos: at home")
    tab.click("Mark a document…")
    tab.click("School certificate")
    tab.click("Fee voucher: at home")
    tab.click("Passport photos: at home")
    mark(team.clerk, 1, "voucher")  // It's marked already, so this adds no line.

    expect tab.is_checked("School certificate: at home")
      and not tab.is_checked("Passport photos: at home")
    expect viewed(team.clerk, 1).history[..4]
        .map(it => "{it.by}. {it.summary}: {it.details.join("")}")
      == [
        "kamala. No longer marked as at home: Passport photos",
        "kamala. Marked as at home: Fee voucher",
        "kamala. Marked as at home: School certificate",
        "kamala. Marked as at home: Passport photos",
      ]

    officer = team.rita.open_tab("/files/1")
    expect officer.texts(css(".at-home li")) == ["Fee voucher", "School certificate"]
    expect officer.count(css(".at-home input")) == 0
  })
}

test "a mark isn't a paper, and doesn't disturb a desk that's answering" {
  play(() => {
    team = staffed_office()
    before = viewed(team.clerk, objected_file(team))
    sheet = team.anu.send(Server.answers.sheet(1, "accounts"))
    receipt = team.clerk.send(Server.printouts.receipt(1))
    for document in ids("voucher police_report schooling") { mark(team.clerk, 1, document) }

    after = viewed(team.clerk, 1)
    expect after.stage is :ready_to_return
      and after.desks == before.desks
      and after.papers == before.papers
    expect team.anu.send(Server.answers.sheet(1, "accounts")) == sheet
    expect team.clerk.send(Server.printouts.receipt(1)) == receipt
    expect answer(team.anu, 1, "accounts", [faulty("voucher")]) fails e
      and e.message.contains("not faulty")
  })
}

test "marks last from visit to visit, until their papers are handed in" {
  play(() => {
    team = staffed_office()
    number = objected_file(team)
    for document in ids("photos voucher schooling") { mark(team.clerk, number, document) }
    team.clerk.send(returning(team.clerk, number))
    take_in(team.clerk, number, "voucher")
    expect marks_on(team.clerk, number) == ids("photos schooling")
    expect viewed(team.clerk, number).history[0].details[1]
      == "No longer marked as at home: Fee voucher"

    correct_papers(team.clerk, number, "photos")
    expect marks_on(team.clerk, number) == ids("schooling")
    expect viewed(team.clerk, number).history[0].details[1]
      == "No longer marked as at home: Passport photos"
    for held in ids("photos birth") { mark(team.clerk, number, held) }
    expect marks_on(team.clerk, number) == ids("birth photos schooling")
  })
}

test "only a clerk changes a mark, and only while the file is in the office" with test_tabs {
  (document, is_at_home) = each(("photos", false), ("voucher", true))
  play(() => {
    team = staffed_office()
    mark(team.clerk, objected_file(team), "photos")
    expect mark(team.rita, 1, document, is_at_home) fails e and e.kind is :forbidden

    team.clerk.send(returning(team.clerk, 1))
    expect mark(team.chief, 1, document, is_at_home) fails e and e.message.contains("been returned")
    expect team.clerk.open_tab("/files/1").texts(css(".at-home li")) == ["Passport photos"]

    team.clerk.send(Server.counter.withdraw(Seen.of(viewed(team.clerk, 1).visit), "Moved away"))
    expect mark(team.chief, 1, document, is_at_home) fails e
      and e.message.contains("been withdrawn")
  })
}

test "a marked document can't be removed from the catalog, or a removed one marked" {
  play(() => {
    team = staffed_office()
    number = objected_file(team)
    details = Document { name: "Deed", place: "ward" }
    id = team.chief.send(Server.documents.add(details))
    removal = Server.documents.remove(Seen.of(Entry { id, details }))
    mark(team.clerk, number, id)
    expect team.chief.send(removal) fails e and e.message.contains("since a file names it")
    mark(team.clerk, number, id, false)
    team.chief.send(removal)
    expect mark(team.clerk, number, id) fails e and e.kind is :not_found
  })
}

test "when two clerks mark documents as one is handed in, its mark stays only if it came later" {
  play(() => {
    team = staffed_office()
    seen = Seen.of(viewed(team.clerk, objected_file(team)).visit)
    senders = [copy team.clerk, copy team.chief, copy team.clerk]
    sent = [
      Server.counter.set_at_home(1, "photos", true),
      Server.counter.set_at_home(1, "voucher", true),
      Server.counter.correct_papers(seen, ids("birth letter voucher")),
    ]
    replies = simulate(only: [], () => tasks.map_index(3, i => senders[i].post_call(sent[i])))
    expect replies.map(reply => reply.status()) == [200, 200, 200]
    lines = viewed(team.clerk, 1).history.reversed()
    marked_at = lines.find_where(line => line.details == ["Fee voucher"]) else never
    handed_in_at = lines.find_where(line => line.summary == "Corrected the papers") else never
    expect marks_on(team.clerk, 1)
      == ids(if marked_at > handed_in_at { "photos voucher" } else { "photos" })
  })
}

test "nothing is fetched for what's at home, and the applicant is told to take it along"
    with test_tabs {
  play(() => {
    team = staffed_office()
    number = misspelt_citizenship(team)
    stale = returning(team.clerk, number)
    tab = team.clerk.open_tab("/files/1")
    for name in ["Birth certificate", "Passport photos", "School certificate"] {
      tab.click("{name}: at home")
    }

    lines: List<Text> = [
      "Take these with you: Birth certificate (at home), Passport photos (at home), Citizenship certificate (faulty copy), School certificate (at home)",
      "Stop 1: Ward office",
      "Ward recommendation",
      "Needed to get: Citizenship certificate",
      "Show there: Birth certificate, Passport photos",
      "Check that the ward chair has signed and sealed it.",
      "Stop 2: District office",
      "Citizenship certificate",
      "Get it corrected: Name misspelt",
      "Show there: Citizenship certificate (faulty copy), Ward recommendation, School certificate",
    ]
    expect slip_lines(tab) == lines
    expect tab.texts(css(".history p"))[..3]
      == ["School certificate", "Passport photos", "Birth certificate"]
    expect tab.texts(css(".history small"))[..3].all(it => it.starts_with("kamala"))
    expect team.clerk.send(stale) fails e and e.code == "changed_elsewhere"

    tab.click("Return with slip")
    expect not tab.has_text(css("dialog"), "not being asked for")
    tab.click("Issue the slip")
    expect tab.address() == "/files/1/slips/1" and slip_lines(tab) == lines
    expect slip_lines(tracked(team, number)) == lines
    expect tracked(team, number, "/track?lang=ne")
      .has_text(css(".take-along"), "शैक्षिक प्रमाणपत्र (घरमा भएको)")
  })
}

fn without_two_papers(team: Team) -> Int {
  answered_file(team, "duplicate", "photos voucher", [missing("letter"), missing("police_report")])
}

test "what's objected to and at home is to be brought from there, and a slip may have no stops"
    with test_tabs {
  play(() => {
    team = staffed_office()
    tab = team.clerk.open_tab("/files/{without_two_papers(team)}")
    tab.click("Ward recommendation: at home")
    expect slip_lines(tab) == [
      "Take these with you: Ward recommendation (at home)",
      "Stop 1: Area police office",
      "Police report",
      "Missing",
      "Show there: Ward recommendation",
      "Bring from home",
      "Ward recommendation",
      "Missing",
    ]

    tab.click("Police report: at home")
    lines: List<Text> = [
      "Bring from home",
      "Ward recommendation",
      "Missing",
      "Police report",
      "Missing",
    ]
    expect slip_lines(tab) == lines
    expect complete(team.clerk, 1) fails e and e.message.contains("has to be returned")
    tab.click("Return with slip")
    expect not tab.has_text(css("dialog"), "not being asked for")
    tab.click("Issue the slip")

    heading = "There's nothing to fetch, only papers to bring from home"
    expect slip_lines(tab) == lines and tab.texts(css("h2")) == [heading]
    expect slip_lines(tracked(team, 1)) == lines and tracked(team, 1).is_visible(heading)
    expect tracked(team, 1, "/track?lang=ne").texts(css("h3")) == ["घरबाट ल्याउनुहोस्"]
    expect viewed(team.clerk, 1).history[0].details
      == ["To bring from home: Ward recommendation, Police report"]
    tab.visit("/files/1/receipt")
    expect tab.texts(css(".printout li")) == ["Passport photos", "Fee voucher"]
  })
}

test "a paper that doesn't come from home is still missing, and gets a step once it's unmarked"
    with test_tabs {
  play(() => {
    team = staffed_office()
    number = without_two_papers(team)
    for document in ["letter", "police_report"] { mark(team.clerk, number, document) }
    team.clerk.send(returning(team.clerk, number))
    first_slip = slip_lines(team.clerk.open_tab("/files/1/slips/1"))

    tab = team.clerk.open_tab("/files/1")
    tab.click("The applicant is back")
    expect tab.texts(css("dialog label")) == ["Ward recommendation", "Police report"]
    tab.click(css("dialog label", text: "Ward recommendation"))
    tab.click("Send to the desks")
    expect marks_on(team.clerk, number) == ["police_report"]
    expect answer(team.rita, number, "records", [faulty("police_report")]) fails e
      and e.message.contains("not faulty")

    records = team.rita.open_tab("/files/1/desks/records")
    expect records.attribute("Police report: missing", "aria-pressed") == "true"
    records.click("Send 1 objection")
    team.anu.open_tab("/files/1/desks/accounts").click("Clear this file")
    tab.click("Police report: at home")
    expect viewed(team.clerk, number).stage is :ready_to_return

    team.clerk.send(returning(team.clerk, number))
    expect slip_lines(team.clerk.open_tab("/files/1/slips/2")) == [
      "Take these with you: Ward recommendation",
      "Stop 1: Area police office",
      "Police report",
      "Missing",
      "Show there: Ward recommendation",
    ]
    expect slip_lines(team.clerk.open_tab("/files/1/slips/1")) == first_slip
  })
}

const all_five = "letter birth kinship schooling photos"

test "a new copy that was left at home is to be brought from there, and nobody is sent for it"
    with test_tabs {
  play(() => {
    team = staffed_office()
    number = answered_file(team, "new_citizenship", all_five, [needs_new("birth")])
    team.clerk.send(returning(team.clerk, number))
    take_in(team.clerk, number, "")
    tab = team.clerk.open_tab("/files/1")
    tab.click("Mark a document…")
    tab.click("Birth certificate (another, good copy)")
    expect tab.is_checked("Birth certificate (another, good copy): at home")
    expect team.rita.open_tab("/files/1").texts(css(".at-home li"))
      == ["Birth certificate (another, good copy)"]

    team.rita.open_tab("/files/1/desks/records").click("Send 1 objection")
    answer(team.vinod, number, "verification")
    expect viewed(team.clerk, number).stage is :ready_to_return
    expect complete(team.clerk, number) fails e and e.message.contains("has to be returned")
    team.clerk.send(returning(team.clerk, number))
    expect slip_lines(team.clerk.open_tab("/files/1/slips/2"))
      == ["Bring from home", "Birth certificate", "The copy in your file is faulty: Torn"]
    expect slip_lines(tracked(team, number, "/track?lang=ne"))
      == ["घरबाट ल्याउनुहोस्", "जन्म दर्ता प्रमाणपत्र", "तपाईंको फाइलमा भएको प्रतिमा त्रुटि छ: Torn"]

    take_in(team.clerk, number, "birth")
    expect marks_on(team.clerk, number).is_empty()
    expect viewed(team.clerk, number).history[0].details
      == ["Handed in: Birth certificate", "No longer marked as at home: Birth certificate"]
  })
}

// The file's birth certificate has the wrong date, and a good one is at home.
fn with_good_copy_at_home(team: Team) -> Int {
  number = answered_file(team, "new_citizenship", "birth kinship schooling photos", [
    missing("letter"),
    faulty("birth", "Wrong date"),
  ])
  mark(team.clerk, number, "birth")
  number
}

test "a step counts on the copy at home, until the objection to the file's own is taken back"
    with test_tabs {
  play(() => {
    team = staffed_office()
    number = with_good_copy_at_home(team)
    stop: List<Text> = [
      "Stop 1: Ward office",
      "Ward recommendation",
      "Missing",
      "Show there: Birth certificate, Passport photos",
      "Check that the ward chair has signed and sealed it.",
    ]
    expect draft_lines(team, number)
      == ["Take these with you: Birth certificate (at home), Passport photos"]
        + stop
        + ["Bring from home", "Birth certificate", "The copy in your file is faulty: Wrong date"]

    answer(team.rita, number, "records", [missing("letter")])
    expect marks_on(team.clerk, number) == ["birth"]
    expect draft_lines(team, number)
      == ["Take these with you: Birth certificate, Passport photos"] + stop
  })
}

test "a mark outlasts corrections of the papers, until one records that its own was handed in"
    with test_tabs {
  play(() => {
    team = staffed_office()
    number = with_good_copy_at_home(team)
    tab = team.clerk.open_tab("/files/1")
    for (paper, is_unmarked) in [
      ("School certificate", false),
      ("Birth certificate", false),
      ("Birth certificate", true),
    ] {
      tab.click("More")
      tab.click("Correct the papers")
      tab.click(css("dialog label", text: paper))
      tab.click("Save")
      line = viewed(team.clerk, number).history[0]
      expect line.summary == "Corrected the papers"
      expect line.details.has("No longer marked as at home: Birth certificate") == is_unmarked
      expect marks_on(team.clerk, number).is_empty() == is_unmarked
    }
  })
}

test "a click that's aimed at the photos marks them, though a slow reply comes first"
    with test_tabs {
  play(() => {
    team = staffed_office()
    tab = team.clerk.open_tab("/files/{misspelt_citizenship(team)}")
    tab.resize(1280, 1600)
    places = tab.bounding_boxes(css(".at-home input"))
    tab.set_network(:late_reply(400ms), only: "set_at_home")
    tab.click("Birth certificate: at home")
    tab.point_at("Passport photos: at home", 5.0, 5.0)
    wait(1s)
    expect not tab.texts(css(".step h4")).has("Birth report")
    expect tab.bounding_boxes(css(".at-home input")) == places
    tab.pointer_down()
    tab.pointer_up()
    wait(1s)

    expect marks_on(team.clerk, 1) == ids("birth photos")
    stops = tab.texts(css(".stop h3")).map(it => it.cut_text(": ").1 else never)
    expect stops[..2].sorted() == ["Ward office", "Your school"]
      and stops[2..] == ["District office"]
  })
}

table Marked   | title: Str {
  birth        | "Birth certificate"
  birth_report | "Birth report"
  letter       | "Ward recommendation"
  photos       | "Passport photos"
  kinship      | "Relationship certificate"
}

// Each turns a document's mark on or off, on the clerk's screen or on a colleague's.
data Flip { document: Marked, is_colleagues: Bool }
type Flips = List<Flip> where it.size <= 5

// All that can be clicked to mark something, from top to bottom.
fn controls(tab: BrowserTab) -> List<Text> { tab.texts(css(".at-home label, .at-home button")) }

fn menu_items(tab: BrowserTab) -> List<Text> {
  tab.click("Mark a document…")
  items = tab.texts(role(:menuitem))
  tab.press("escape")
  items
}

test "a change of marks only adds boxes after the rest, and each box goes on working" (
  at_first: Marked?,
  flips: Flips,
) with test_tabs {
  set_time_limit(5m)
  play(() => {
    team = staffed_office()
    number = misspelt_citizenship(team)
    var marks = List<Text>()
    if at_first is some(document) {
      mark(team.chief, number, document.name)
      marks.push(document.name)
    }

    tab = team.clerk.open_tab("/files/1")
    items = menu_items(tab)
    for flip in flips {
      (id, title, before) = (flip.document.name, flip.document.title, controls(tab))
      if marks.has(id) { marks.retain(other => other != id) } else { marks.push(id) }
      if flip.is_colleagues {
        mark(team.chief, number, id, marks.has(id))
        wait(20s)
      } else if before.has(title) {
        tab.click("{title}: at home")
      } else {
        tab.click("Mark a document…")
        tab.click(role(:menuitem, title))
      }

      after = controls(tab)
      expect after.size >= before.size and after[..before.size] == before
      expect menu_items(tab) == items
      expect marks_on(team.clerk, number) == marks.sorted()
      expect tab.is_checked("{title}: at home") == marks.has(id)
      expect tab.texts(css(".step h4")).all(step => after.any(it => it.starts_with(step)))
    }
  })
}

// A page that gets shorter can be scrolled back by the browser, which moves all that's on it.
test "the boxes stay where they are in the window, as the draft shrinks and grows" with test_tabs {
  set_time_limit(5m)
  (width, height) = each((1280, 720), (390, 800))
  scrolled = each(0.0, 500.0, 720.0)
  play(() => {
    team = staffed_office()
    tab = team.clerk.open_tab("/files/{misspelt_citizenship(team)}")
    tab.resize(width, height)
    tab.scroll_by(css("h1"), 0.0, scrolled)
    wait(1s)
    places = tab.bounding_boxes(css(".at-home input"))
    for is_at_home in [true, false] {
      for document in ids("birth photos kinship schooling letter") {
        mark(team.chief, 1, document, is_at_home)
        wait(2s)
        expect tab.count(css(".at-home input:checked")) == marks_on(team.chief, 1).size
        after = tab.bounding_boxes(css(".at-home input"))
        expect after.size >= places.size and after[..places.size] == places
      }
    }
  })
}

test "the menu opens clear of the boxes, where there's room beside them" with test_tabs {
  play(() => {
    team = staffed_office()
    tab = team.clerk.open_tab("/files/{misspelt_citizenship(team)}")
    tab.resize(1280, 1300)
    boxes = tab.bounding_boxes(css(".at-home label"))
    tab.click("Mark a document…")
    menu = tab.bounding_box(role(:menu))
    expect boxes.size == 6 and boxes.all(box => not box.overlaps(menu))
  })
}
