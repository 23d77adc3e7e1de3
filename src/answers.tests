import tasks
import test_tabs { BrowserTab, css }
import server/scenarios { wait }
import /share/objections { Fault }
import ./main { play }
import ./testing/office { chief_with_sample, seated, staffed_office }
import ./testing/ready_files { all_four, answered_file }
import ./testing/values { faulty, missing, needs_new }
import ./testing/visits { answer, answering, open_file }

with scenarios

test "a desk names what's missing and faulty, and later changes its mind" with test_tabs {
  play(() => {
    team = staffed_office()
    _ = open_file(team.clerk, "Sita", "passport", "citizenship")
    tab = team.rita.open_tab("/files/1")
    expect not tab.is_visible("Answer for Accounts") and not tab.is_visible("More")
    tab.click("Answer for Records")
    expect tab.is_disabled("National ID card: faulty")
    tab.click("Citizenship certificate: faulty")
    tab.click("Ask for another document…")
    tab.click("Police report")
    tab.click("Send 2 objections")
    expect tab.is_visible("Say what's wrong with “Citizenship certificate”.")
    tab.type("Note on Citizenship certificate", " Torn ")
    tab.click("Send 2 objections")

    tab.visit("/files/1")
    expect tab.texts(css(".objection strong"))
      == ["Citizenship certificate: faulty", "Police report: missing"]
    expect tab.is_visible("Citizenship certificate: faulty (Torn)")
      and tab.is_visible("Waiting for anu")

    tab.click("Answer for Records")
    expect tab.value("Note on Citizenship certificate") == "Torn"
    tab.click("Citizenship certificate: no objection")
    tab.click("Police report: no objection")
    tab.click("Clear this file")
    tab.visit("/files/1")
    expect tab.texts(css(".desk small"))[1].starts_with("Cleared · rita")
    expect tab.count(css(".objection")) == 0
  })
}

test "a form says what a new note replaces, and takes 300 characters of it, without the spaces"
    with test_tabs {
  play(() => {
    team = staffed_office()
    number = answered_file(team, "duplicate", all_four, [needs_new("letter", "No seal")])
    form = team.rita.open_tab("/files/1/desks/records")
    form.type("Note on Ward recommendation", "क".repeat(301))
    expect form.texts(css("p.below"))
      == ["This replaces your desk's objection that it's faulty and needs a new one. “No seal”"]
    form.click("Send 1 objection")
    expect form.is_visible("Keep the note on “Ward recommendation” to 300 characters.")

    form.type("Note on Ward recommendation", " {"क".repeat(300)} ")
    form.click("Send 1 objection")
    expect team.rita.send(Server.answers.sheet(number, "records")).basis.earlier
      == some([needs_new("letter", "क".repeat(300))])
  })
}

test "nobody answers for a desk unless they sit at it now, and the file goes there" {
  play(() => {
    team = staffed_office()
    number = open_file(team.clerk, "Sita", "passport", "")
    clearing = answering(team.rita, number, "records", [])
    _ = seated(team.chief, "ravi", "records")
    for other in [copy team.anu, copy team.clerk, copy team.chief] {
      expect other.send(clearing) fails e and e.message == "You don't sit at that desk."
    }

    expect team.rita.send(clearing) fails e and e.kind is :not_found
    expect answer(team.anu, number, "nowhere") fails e and e.kind is :not_found
  })
}

test "an answer names each document once, and only those in the catalog" {
  play(() => {
    team = staffed_office()
    number = open_file(team.clerk, "Sita", "passport", "voucher")
    expect answer(team.anu, number, "accounts", [missing("voucher"), faulty("voucher")]) fails e
      and e.message == "Name each document only once."
    expect answer(team.anu, number, "accounts", [missing("deed")]) fails e and e.kind is :not_found
  })
}

test "a screen that's out of date can't clear away an objection from the same desk" {
  play(() => {
    team = staffed_office()
    number = open_file(team.clerk, "Sita", "passport", "")
    clearing = answering(team.anu, number, "accounts", [])
    answer(team.anu, number, "accounts", [missing("voucher")])
    expect team.anu.send(clearing) fails e and e.code == "changed_elsewhere"
  })
}

test "an objection that a colleague saves while the form is open is shown, and kept"
    with test_tabs {
  play(() => {
    team = staffed_office()
    number = open_file(team.clerk, "Sita", "passport", "citizenship")
    tab = team.rita.open_tab("/files/1/desks/records")
    tab.click("Fee voucher: missing")
    answer(team.rita, number, "records", [faulty("citizenship", "Forged")])
    wait(20s)
    tab.click(css("form button.primary"))
    expect tab.has_text(css(".form-error"), "this has changed since you opened it")
    expect tab.screen().contains("Forged")

    tab.click("Send 2 objections")
    expect team.rita.send(Server.answers.sheet(number, "records")).basis.earlier
      == some([faulty("citizenship", "Forged"), missing("voucher")])
  })
}

table Held    | title: Str {
  citizenship | "Citizenship certificate"
  voucher     | "Fee voucher"
}

// Each objection's note names its author and its paper, so that it can be told from the others.
fn objections_by(author: Str, faults: [Fault?; 2]) -> List<Objection> {
  Held.all.filter_map(paper => Objection {
    document: paper.name,
    fault: try faults[Int(paper)],
    reason: "{author} on {paper.name}",
  })
}

test "whatever a colleague saves meanwhile, an officer sees it, and replaces only what they mark" (
  at_first: [Fault?; 2],
  is_marked: [Bool; 2],
  mine: [Fault?; 2],
  theirs: [Fault?; 2],
  hears_of_it: Bool,
) with test_tabs {
  set_time_limit(5m)
  play(() => {
    chief = chief_with_sample()
    number = open_file(chief, "Sita", "passport", "citizenship voucher")
    answer(chief, number, "records", objections_by("Earlier", at_first))
    tab = chief.open_tab("/files/1/desks/records")
    marked = Held.all.filter(paper => is_marked[Int(paper)])
    for paper in marked {
      tab.click("{paper.title}: faulty")
      tab.type("Note on {paper.title}", "Me on {paper.name}")
      tab.click("{paper.title}: {mine[Int(paper)]?.name else "no objection"}")
    }

    if not hears_of_it { tab.set_network(:offline) }
    answer(chief, number, "records", objections_by("Colleague", theirs))
    wait(20s)
    tab.set_network(:ok)
    tab.click(css("form button.primary"))
    if tab.address() != "/" {
      for it in objections_by("Colleague", theirs) { expect tab.screen().contains(it.reason) }
      tab.click(css("form button.primary"))
    } else {
      expect objections_by("Colleague", theirs) == objections_by("Earlier", at_first)
    }

    marked_ids = marked.map(paper => Text(paper.name))
    wanted = objections_by("Me", mine).filter(it => marked_ids.has(it.document))
      + objections_by("Colleague", theirs).filter(it => not marked_ids.has(it.document))
    expect chief.send(Server.answers.sheet(number, "records")).basis.earlier
      == some(wanted.sorted_by(it => it.document))
  })
}

test "three desks answer at once, and no answer is lost" {
  play(() => {
    team = staffed_office()
    number = open_file(team.clerk, "Sita", "passport", "")
    officers = [copy team.vinod, copy team.rita, copy team.anu]
    sent = [
      answering(team.vinod, number, "verification", [missing("citizenship")]),
      answering(team.rita, number, "records", [missing("national_id")]),
      answering(team.anu, number, "accounts", [missing("voucher")]),
    ]
    _ = simulate(only: [], () => tasks.map_index(3, i => officers[i].post_call(sent[i])))
    raised = team.clerk.send(Server.files.get(number)).desks.flat_map(desk => desk.objections)
    expect raised.map(it => it.objection.document) == ["citizenship", "national_id", "voucher"]
  })
}

const question = "Leave without sending your answer?"

test "an officer is asked before a link loses their objections, and not after sending them"
    with test_tabs {
  play(() => {
    team = staffed_office()
    _ = open_file(team.clerk, "Sita", "passport", "citizenship")
    records = team.rita.open_tab("/files/1/desks/records")
    records.click("National ID card: missing")
    records.click("Fee voucher: missing")
    records.click("File 1")
    expect records.browser_messages() == [question]
    expect records.address() == "/files/1/desks/records"

    records.click("Send 2 objections")
    expect records.address() == "/" and records.browser_messages() == [question]
    expect team.rita.send(Server.answers.sheet(1, "records")).basis.earlier
      == some([missing("national_id"), missing("voucher")])

    accounts = team.anu.open_tab("/files/1/desks/accounts")
    accounts.click("File 1")
    expect accounts.address() == "/files/1" and accounts.browser_messages().is_empty()
  })
}

type Entering = choose(Held, Fault?) | tick(Held) | write(Held, Bool) | ask_for_another
type Entries = List<Entering> where it.size <= 4
type Exit = file_link | register_link | back | reload | cancel

// What's been entered for each document, even if it's hidden now.
data Entered { fault: Fault? = none, note: Text = "", is_ticked: Bool = false }

fn enter(tab: BrowserTab, edit rows: [Entered; 3], entering: Entering) {
  match entering {
    :choose(paper, fault) => {
      tab.click("{paper.title}: {fault?.name else "no objection"}")
      rows[Int(paper)].fault = fault
    }
    :tick(paper) => if rows[Int(paper)].fault is some(:faulty) {
      tab.click("{paper.title}: needs a new one")
      rows[Int(paper)].is_ticked = not rows[Int(paper)].is_ticked
    }
    :write(paper, is_blank) => if rows[Int(paper)].fault is not none {
      rows[Int(paper)].note = if is_blank { "" } else { "Smudged" }
      tab.type("Note on {paper.title}", rows[Int(paper)].note)
    }
    :ask_for_another => if rows[2].fault is none {
      tab.click("Ask for another document…")
      tab.click("Police report")
      rows[2].fault = :missing
    }
  }
}

fn contents_of(form: BrowserTab) -> (List<Text>, List<Text>, List<Bool>) {
  notes = Held.all.map(paper => "Note on {paper.title}").filter(it => form.is_visible(it))
  ticks = Held.all.map(paper => "{paper.title}: needs a new one").filter(it => form.is_visible(it))
  (
    form.texts(css(".paper strong, [aria-pressed=true], form button.primary")),
    notes.map(it => form.value(it)),
    ticks.map(it => form.is_checked(it)),
  )
}

test "leaving a desk's form asks just when something would be lost, and staying keeps it all" (
  at_first: [Fault?; 2],
  entries: Entries,
  exit: Exit,
) with test_tabs {
  set_time_limit(5m)
  play(() => {
    chief = chief_with_sample()
    number = open_file(chief, "Sita", "passport", "citizenship voucher")
    saved = objections_by("Earlier", at_first)
    answer(chief, number, "records", saved)
    tab = chief.open_tab("/files/1")
    tab.click("Answer for Records")

    var rows = [Entered {}, Entered {}, Entered {}]
    for i, paper in Held.all {
      if saved.first_where(it => it.document == paper.name) is some(it) {
        rows[i] = Entered { fault: it.fault, note: it.reason }
      }
    }

    untouched = copy rows
    for entering in entries { enter(tab, edit rows, entering) }
    before = contents_of(tab)
    match exit {
      :file_link => tab.click("File 1")
      :register_link => tab.click("Files")
      :back => tab.back()
      :reload => tab.reload()
      :cancel => tab.click("Cancel")
    }

    must_ask = rows != untouched and exit != :cancel
    expect tab.browser_messages().size == if must_ask { 1 } else { 0 }

    // A test's tab agrees to a reload, and otherwise stays.
    if exit != :reload {
      expect (tab.address() == "/files/1/desks/records") == must_ask
      if must_ask { expect contents_of(tab) == before }
    }
  })
}
