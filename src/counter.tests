import tasks
import test_tabs { BrowserTab, css, role }
import server/scenarios { anonymous, kill, start, wait }
import /share/entries { Document, Entry }
import ./answers
import ./catalog
import ./desks
import ./main { play }
import ./printouts
import ./testing/office { staffed_office }
import ./testing/ready_files { misspelt_citizenship, objected_file }
import ./testing/values { faulty, ids }
import ./testing/visits {
  answer, correct_papers, mark, marks_on, open_file, returning, take_in, viewed,
}

with scenarios

test "only a clerk opens a file, and only its desks can see it" {
  play(() => {
    team = staffed_office()
    expect open_file(team.rita, "Sita", "passport", "") fails e
      and e.message == "Only a clerk can do that."
    reading = Server.files.get(open_file(team.clerk, "Sita", "new_citizenship", "birth"))
    expect team.rita.send(reading).applicant.name == "Sita"
    expect team.anu.send(reading) fails e and e.kind is :not_found
    expect anonymous().send(reading) fails e and e.kind is :signed_out
  })
}

test "a file's service and papers have to be in the catalog" {
  play(() => {
    clerk = staffed_office().clerk
    expect open_file(clerk, "Sita", "visa", "") fails e and e.message.contains("no longer offered")
    expect open_file(clerk, "Sita", "passport", "deed") fails e and e.message.contains("removed")
  })
}

test "a file outlives its service, and keeps its desks and documents in the catalog" {
  play(() => {
    chief = staffed_office().chief
    number = open_file(chief, "Sita", "passport", "")
    listed = chief.send(Server.catalog.all())
    for service in listed.services { chief.send(Server.services.remove(Seen.of(service))) }
    voucher = listed.documents.first_where(it => it.id == "voucher") else never
    expect chief.send(Server.documents.remove(Seen.of(voucher))) fails e
      and e.message.contains("a file names it")
    expect chief.send(Server.desks.remove(Seen.of(listed.desks[0]))) fails e
      and e.message.contains("files have gone to it")
    expect chief.send(Server.files.get(number)).service == "Passport"
  })
}

test "a file is opened once, even if it's sent again after the server is killed" {
  play(() => {
    clerk = staffed_office().clerk
    same_call = clerk.with_header("idempotency-key", "k1")
    expect open_file(same_call, "Sita", "passport", "") == 1
    kill()
    start([])
    expect open_file(same_call, "Sita", "passport", "") == 1
    expect open_file(clerk, "Hari", "passport", "") == 2
  })
}

test "files that are opened at once get different numbers" {
  play(() => {
    clerk = staffed_office().clerk
    numbers = tasks.map_index(4, i => open_file(clerk, "Applicant {i}", "passport", ""))
    expect numbers.sorted() == [1, 2, 3, 4]
  })
}

test "a clerk opens a file, though a reply is lost, and corrects a name" with test_tabs {
  play(() => {
    tab = staffed_office().clerk.open_tab("/")
    tab.click("Open a file")
    tab.type("Applicant's name", "Sita Budah")
    tab.type("Phone", "9841000111")
    tab.type("Applying for", "Passport")
    tab.click("Fee voucher")
    tab.click("Another document…")
    tab.click("Birth certificate")
    tab.set_network(:lost_reply(1), only: "/_calls/counter/open")
    tab.click("Send to the desks")
    wait(45s)

    expect tab.is_visible("File 1 · Passport · 9841000111")
    expect tab.texts(css(".desk h3")) == ["Verification", "Records", "Accounts"]
    expect tab.texts(css(".papers span"))
      == ["Citizenship certificate", "National ID card", "Fee voucher", "Birth certificate"]
    expect tab.texts(css(".papers small"))
      == ["Not in the file", "Not in the file", "Handed in", "Handed in"]

    tab.click("More")
    tab.click("Correct the applicant's details")
    tab.type("Name", "Sita Budha")
    tab.click("Save")
    expect tab.texts(css("h1")) == ["Sita Budha"]
    expect tab.texts(css(".history strong"))
      == ["Corrected the applicant's details", "Opened the file"]

    // The scene starts at 09:00 UTC, and Nepal is five and three quarter hours ahead.
    expect tab.texts(css(".history small"))[1].starts_with("kamala · Mar 1, 2027, 2:45")
  })
}

test "a clerk marks and unmarks what's at home, and the history has each change" with test_tabs {
  play(() => {
    team = staffed_office()
    tab = team.clerk.open_tab("/files/{objected_file(team)}")
    expect tab.texts(css(".at-home label")) == [
      "Fee voucher",
      "Passport photos",
      "Police report",
      "Ward recommendation (another, good copy)",
    ]
    tab.click("Passport photos: at home")
    tab.click("Mark a document…")
    tab.click("School certificate")
    tab.click("Fee voucher: at home")
    tab.click("Passport photos: at home")
    mark(team.clerk, 1, "voucher")  // It's marked already, so this adds no line.

    expect tab.is_checked("School certificate: at home")
      and not tab.is_checked("Passport photos: at home")
    expect viewed(team.clerk, 1).history[..4]
        .map(it => "{it.by}. {it.summary}: {it.details.join("")}")
      == [
        "kamala. No longer marked as at home: Passport photos",
        "kamala. Marked as at home: Fee voucher",
        "kamala. Marked as at home: School certificate",
        "kamala. Marked as at home: Passport photos",
      ]

    officer = team.rita.open_tab("/files/1")
    expect officer.texts(css(".at-home li")) == ["Fee voucher", "School certificate"]
    expect officer.count(css(".at-home input")) == 0
  })
}

test "a mark isn't a paper, and doesn't disturb a desk that's answering" {
  play(() => {
    team = staffed_office()
    before = viewed(team.clerk, objected_file(team))
    sheet = team.anu.send(Server.answers.sheet(1, "accounts"))
    receipt = team.clerk.send(Server.printouts.receipt(1))
    for document in ids("voucher police_report schooling") { mark(team.clerk, 1, document) }

    after = viewed(team.clerk, 1)
    expect after.stage is :ready_to_return
      and after.desks == before.desks
      and after.papers == before.papers
    expect team.anu.send(Server.answers.sheet(1, "accounts")) == sheet
    expect team.clerk.send(Server.printouts.receipt(1)) == receipt
    expect answer(team.anu, 1, "accounts", [faulty("voucher")]) fails e
      and e.message.contains("not faulty")
  })
}

test "marks last from visit to visit, until their papers are handed in" {
  play(() => {
    team = staffed_office()
    number = objected_file(team)
    for document in ids("photos voucher schooling") { mark(team.clerk, number, document) }
    team.clerk.send(returning(team.clerk, number))
    take_in(team.clerk, number, "voucher")
    expect marks_on(team.clerk, number) == ids("photos schooling")
    expect viewed(team.clerk, number).history[0].details[1]
      == "No longer marked as at home: Fee voucher"

    correct_papers(team.clerk, number, "photos")
    expect marks_on(team.clerk, number) == ids("schooling")
    expect viewed(team.clerk, number).history[0].details[1]
      == "No longer marked as at home: Passport photos"
    for held in ids("photos birth") { mark(team.clerk, number, held) }
    expect marks_on(team.clerk, number) == ids("birth photos schooling")
  })
}

test "only a clerk changes a mark, and only while the file is in the office" with test_tabs {
  (document, is_at_home) = each(("photos", false), ("voucher", true))
  play(() => {
    team = staffed_office()
    mark(team.clerk, objected_file(team), "photos")
    expect mark(team.rita, 1, document, is_at_home) fails e and e.kind is :forbidden

    team.clerk.send(returning(team.clerk, 1))
    expect mark(team.chief, 1, document, is_at_home) fails e and e.message.contains("been returned")
    expect team.clerk.open_tab("/files/1").texts(css(".at-home li")) == ["Passport photos"]

    team.clerk.send(Server.counter.withdraw(Seen.of(viewed(team.clerk, 1).round), "Moved away"))
    expect mark(team.chief, 1, document, is_at_home) fails e
      and e.message.contains("been withdrawn")
  })
}

test "a marked document can't be removed from the catalog, or a removed one marked" {
  play(() => {
    team = staffed_office()
    number = objected_file(team)
    details = Document { name: "Deed", place: "ward" }
    id = team.chief.send(Server.documents.add(details))
    removal = Server.documents.remove(Seen.of(Entry { id, details }))
    mark(team.clerk, number, id)
    expect team.chief.send(removal) fails e and e.message.contains("since a file names it")
    mark(team.clerk, number, id, false)
    team.chief.send(removal)
    expect mark(team.clerk, number, id) fails e and e.kind is :not_found
  })
}

test "when two clerks mark documents as one is handed in, its mark stays only if it came later" {
  play(() => {
    team = staffed_office()
    seen = Seen.of(viewed(team.clerk, objected_file(team)).round)
    senders = [copy team.clerk, copy team.chief, copy team.clerk]
    sent = [
      Server.counter.set_at_home(1, "photos", true),
      Server.counter.set_at_home(1, "voucher", true),
      Server.counter.correct_papers(seen, ids("birth letter voucher")),
    ]
    replies = simulate(only: [], () => tasks.map_index(3, i => senders[i].post_call(sent[i])))
    expect replies.map(reply => reply.status()) == [200, 200, 200]
    lines = viewed(team.clerk, 1).history.reversed()
    marked_at = lines.find_where(line => line.details == ["Fee voucher"]) else never
    handed_in_at = lines.find_where(line => line.summary == "Corrected the papers") else never
    expect marks_on(team.clerk, 1)
      == ids(if marked_at > handed_in_at { "photos voucher" } else { "photos" })
  })
}

test "a click that's aimed at the photos marks them, though a slow reply comes first"
    with test_tabs {
  play(() => {
    team = staffed_office()
    tab = team.clerk.open_tab("/files/{misspelt_citizenship(team)}")
    tab.resize(1280, 1600)
    places = tab.bounding_boxes(css(".at-home input"))
    tab.set_network(:late_reply(400ms), only: "set_at_home")
    tab.click("Birth certificate: at home")
    tab.point_at("Passport photos: at home", 5.0, 5.0)
    wait(1s)
    expect not tab.texts(css(".step h4")).has("Birth report")
    expect tab.bounding_boxes(css(".at-home input")) == places
    tab.pointer_down()
    tab.pointer_up()
    wait(1s)

    expect marks_on(team.clerk, 1) == ids("birth photos")
    stops = tab.texts(css(".stop h3")).map(it => it.cut_text(": ").1 else never)
    expect stops[..2].sorted() == ["Ward office", "Your school"]
      and stops[2..] == ["District office"]
  })
}

table Marked   | title: Str {
  birth        | "Birth certificate"
  birth_report | "Birth report"
  letter       | "Ward recommendation"
  photos       | "Passport photos"
  kinship      | "Relationship certificate"
}

// Each turns a document's mark on or off, on the clerk's screen or on a colleague's.
data Flip { document: Marked, is_colleagues: Bool }
type Flips = List<Flip> where it.size <= 5

// All that can be clicked to mark something, from top to bottom.
fn controls(tab: BrowserTab) -> List<Text> { tab.texts(css(".at-home label, .at-home button")) }

fn menu_items(tab: BrowserTab) -> List<Text> {
  tab.click("Mark a document…")
  items = tab.texts(role(:menuitem))
  tab.press("escape")
  items
}

test "a change of marks only adds boxes after the rest, and each box goes on working" (
  at_first: Marked?,
  flips: Flips,
) with test_tabs {
  set_time_limit(5m)
  play(() => {
    team = staffed_office()
    number = misspelt_citizenship(team)
    var marks = List<Text>()
    if at_first is some(document) {
      mark(team.chief, number, document.name)
      marks.push(document.name)
    }

    tab = team.clerk.open_tab("/files/1")
    items = menu_items(tab)
    for flip in flips {
      (id, title, before) = (flip.document.name, flip.document.title, controls(tab))
      if marks.has(id) { marks.retain(other => other != id) } else { marks.push(id) }
      if flip.is_colleagues {
        mark(team.chief, number, id, marks.has(id))
        wait(20s)
      } else if before.has(title) {
        tab.click("{title}: at home")
      } else {
        tab.click("Mark a document…")
        tab.click(role(:menuitem, title))
      }

      after = controls(tab)
      expect after.size >= before.size and after[..before.size] == before
      expect menu_items(tab) == items
      expect marks_on(team.clerk, number) == marks.sorted()
      expect tab.is_checked("{title}: at home") == marks.has(id)
      expect tab.texts(css(".step h4")).all(step => after.any(it => it.starts_with(step)))
    }
  })
}

// A page that gets shorter can be scrolled back by the browser, which moves all that's on it.
test "the boxes stay where they are in the window, as the draft shrinks and grows" with test_tabs {
  set_time_limit(5m)
  (width, height) = each((1280, 720), (390, 800))
  scrolled = each(0.0, 500.0, 720.0)
  play(() => {
    team = staffed_office()
    tab = team.clerk.open_tab("/files/{misspelt_citizenship(team)}")
    tab.resize(width, height)
    tab.scroll_by(css("h1"), 0.0, scrolled)
    wait(1s)
    places = tab.bounding_boxes(css(".at-home input"))
    for is_at_home in [true, false] {
      for document in ids("birth photos kinship schooling letter") {
        mark(team.chief, 1, document, is_at_home)
        wait(2s)
        expect tab.count(css(".at-home input:checked")) == marks_on(team.chief, 1).size
        after = tab.bounding_boxes(css(".at-home input"))
        expect after.size >= places.size and after[..places.size] == places
      }
    }
  })
}

test "the menu opens clear of the boxes, where there's room beside them" with test_tabs {
  play(() => {
    team = staffed_office()
    tab = team.clerk.open_tab("/files/{misspelt_citizenship(team)}")
    tab.resize(1280, 1300)
    boxes = tab.bounding_boxes(css(".at-home label"))
    tab.click("Mark a document…")
    menu = tab.bounding_box(role(:menu))
    expect boxes.size == 6 and boxes.all(box => not box.overlaps(menu))
  })
}
