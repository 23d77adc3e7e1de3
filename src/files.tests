// Scenes that follow a file from the desks to the applicant, and back.
import calls { Edit, Seen }
import tasks
import test_tabs { css }
import server/scenarios { becomes_true, wait }
import ./answers
import ./counter { Returning }
import ./main { play }
import ./testing/office { chief_with_sample, edit_document, staffed_office }
import ./testing/ready_files { all_four, answered_file, objected_file }
import ./testing/screens { tracked }
import ./testing/values { faulty, missing }
import ./testing/visits {
  answer, answering, complete, correct_papers, first_question, mark, open_file, returning, take_in,
  viewed,
}

with scenarios

test "every desk's objections become one slip, in the order that they can be fetched"
    with test_tabs {
  play(() => {
    team = staffed_office()
    tab = team.clerk.open_tab("/files/{objected_file(team)}")
    expect tab.texts(css(".stop h3")) == [
      "Stop 1: Rastriya Banijya Bank",
      "Stop 2: Photo studio",
      "Stop 3: Ward office",
      "Stop 4: Area police office",
    ]
    expect tab.texts(css(".step h4"))
      == ["Fee voucher", "Passport photos", "Ward recommendation", "Police report"]
    expect tab.texts(css(".why"))
      == ["Missing", "Needed to get: Ward recommendation", "Get a new one: No seal", "Missing"]
    expect tab.texts(css(".show"))
      == ["Show there: Birth certificate, Passport photos", "Show there: Ward recommendation"]
    expect tab.is_visible("Take these with you: Birth certificate")
    expect not team.rita.open_tab("/files/1").is_visible("Return with slip")
    expect team.rita.send(returning(team.rita, 1)) fails e and e.kind is :forbidden
  })
}

test "a place that has to be visited twice is drawn as two stops" with test_tabs {
  play(() => {
    team = staffed_office()
    edit_document(team.chief, "photos", it => { it.place = "police" })
    tab = team.clerk.open_tab("/files/{objected_file(team)}")
    expect tab.texts(css(".stop h3"))[1..]
      == ["Stop 2: Area police office", "Stop 3: Ward office", "Stop 4: Area police office"]
  })
}

test "a file can't be returned until the last desk has answered" with test_tabs {
  play(() => {
    team = staffed_office()
    number = open_file(team.clerk, "Hari", "passport", "citizenship")
    answer(team.anu, number, "accounts", [missing("voucher")])
    answer(team.vinod, number, "verification")
    tab = team.clerk.open_tab("/files/1")
    expect tab.has_text(css(".next-step"), "Waiting for Records.")
      and not tab.is_visible("Return with slip")
    expect team.chief.send(returning(team.chief, number)) fails e
      and e.message == "Not every desk has answered yet."

    answer(team.rita, number, "records")
    expect becomes_true(15s, () => tab.is_visible("Return with slip"))
    tab.click("Return with slip")
    expect tab.has_text(
      css("dialog"),
      "Not in the file, and not being asked for: National ID card.",
    )
    tab.click("Issue the slip")
    expect viewed(team.clerk, number).stage is :with_applicant
  })
}

test "a clerk can't issue a slip that has changed since they read it" {
  play(() => {
    team = staffed_office()
    stale = returning(team.clerk, objected_file(team))
    if each(true, false) {
      answer(team.anu, 1, "accounts")
    } else {
      edit_document(team.chief, "photos", it => { it.place = "ward" })
    }

    expect team.clerk.send(stale) fails e and e.code == "changed_elsewhere"
  })
}

test "of two returns and a late objection that are sent at once, just one gets through" {
  play(() => {
    team = staffed_office()
    number = objected_file(team)
    senders = [copy team.clerk, copy team.chief, copy team.anu]
    sent = [
      returning(team.clerk, number),
      returning(team.chief, number),
      answering(team.anu, number, "accounts", [faulty("birth")]),
    ]
    replies = simulate(only: [], () => tasks.map_index(3, i => senders[i].post_call(sent[i])))
    expect replies.count(reply => reply.status() == 200) == 1
    expect viewed(team.clerk, number).visit.slip_count
      == if replies[2].status() == 200 { 0 } else { 1 }
  })
}

test "papers that are corrected as the file is returned are either refused or hold up the slip" {
  play(() => {
    chief = chief_with_sample()
    number = open_file(chief, "Sita", "duplicate", "")
    for desk in ["records", "accounts"] { answer(chief, number, desk, [missing("voucher")]) }
    sent = [
      returning(chief, number),
      Server.counter.correct_papers(Seen.of(viewed(chief, number).visit), ["voucher"]),
    ]
    replies = simulate(only: [], () => tasks.map_index(2, i => chief.post_call(sent[i])))
    file = viewed(chief, number)
    if replies[0].status() == 200 {
      expect replies[1].status() == 400
      expect file.stage is :with_applicant and file.visit.new_papers.is_empty()
    } else {
      expect replies.map(reply => reply.status()) == [400, 200]
      expect file.stage is :with_desks and file.visit.new_papers == ["voucher"]
    }
  })
}

test "one slip is issued, even if the server crashes or its disk fails" {
  set_time_limit(5m)
  play(() => {
    team = staffed_office()
    call = returning(team.clerk, objected_file(team))
    same_call = team.clerk.with_header("idempotency-key", "first-slip")
    _ = simulate(() => same_call.post_call(call))
    same_call.send(call)
    file = viewed(team.clerk, 1)
    expect file.visit.slip_count == 1 and file.history.size == 4
  })
}

test "an applicant comes back, every desk answers afresh, and the file is completed"
    with test_tabs {
  play(() => {
    team = staffed_office()
    team.clerk.send(returning(team.clerk, objected_file(team)))
    tab = team.clerk.open_tab("/files/1")
    tab.click("The applicant is back")
    for paper in ["Fee voucher", "Ward recommendation (a new copy)", "Police report"] {
      tab.click(paper)
    }

    tab.click("Send to the desks")
    expect tab.texts(css(".papers span")) == [
      "Ward recommendation",
      "Police report",
      "Passport photos",
      "Fee voucher",
      "Birth certificate",
    ]
    expect tab.texts(css(".papers small"))
      == ["New copy", "Handed in", "Not in the file", "Handed in", "Unchanged"]
    expect tab.has_text(css(".next-step"), "Waiting for Records and Accounts.")
    expect complete(team.clerk, 1) fails e and e.message == "Not every desk has answered yet."

    answer(team.rita, 1, "records")
    answer(team.anu, 1, "accounts")
    expect complete(team.anu, 1) fails e and e.kind is :forbidden
    tab.reload()
    tab.click("Complete the file")
    tab.click("Complete")
    expect tab.is_visible("Completed on Mar 1, 2027.") and not tab.is_visible("More")
    expect take_in(team.clerk, 1, "") fails e and e.message == "This file has been completed."
  })
}

test "a paper that turns up at the counter sends the file to its desks again" with test_tabs {
  play(() => {
    team = staffed_office()
    stale = answering(team.rita, objected_file(team), "records", [])
    tab = team.clerk.open_tab("/files/1")
    tab.click("More")
    tab.click("Correct the papers")
    tab.click("Fee voucher")
    tab.click("Save")
    expect tab.has_text(css(".next-step"), "Waiting for Records and Accounts.")
    expect tab.count(css("dialog")) == 0 and tab.count(css(".step")) == 0
    expect team.rita.send(stale) fails e and e.code == "changed_elsewhere"

    // Anu needn't enter her other objection again.
    expect team.anu.send(Server.answers.sheet(1, "accounts")).basis.earlier
      == some([missing("police_report")])
  })
}

test "every desk answers again after a correction, even if the next one puts the papers back" {
  play(() => {
    team = staffed_office()
    number = open_file(team.clerk, "Sita", "duplicate", all_four)
    answer(team.rita, number, "records")
    answer(team.anu, number, "accounts")
    stale_completion = Server.counter.complete(Seen.of(viewed(team.clerk, number).visit))
    stale_answer = answering(team.rita, number, "records", [])
    correct_papers(team.clerk, number, all_four)
    expect viewed(team.clerk, number).stage is :ready_to_complete

    correct_papers(team.clerk, number, "police_report photos voucher")
    correct_papers(team.clerk, number, all_four)
    expect viewed(team.clerk, number).desks.all(desk => desk.is_awaited)
    expect complete(team.clerk, number) fails e and e.message == "Not every desk has answered yet."
    expect team.clerk.send(stale_completion) fails e and e.code == "changed_elsewhere"
    expect team.rita.send(stale_answer) fails e and e.code == "changed_elsewhere"

    answer(team.rita, number, "records")
    answer(team.anu, number, "accounts")
    complete(team.clerk, number)
  })
}

test "a clerk's ticks are kept when another corrects the papers meanwhile" with test_tabs {
  play(() => {
    team = staffed_office()
    seen = Seen.of(viewed(team.clerk, open_file(team.clerk, "Sita", "passport", "")).visit)
    tab = team.clerk.open_tab("/files/1")
    tab.click("More")
    tab.click("Correct the papers")
    tab.click("Fee voucher")
    team.chief.send(Server.counter.correct_papers(seen, ["citizenship"]))
    wait(20s)
    expect tab.is_checked("Fee voucher") and tab.is_checked("Citizenship certificate")

    tab.click("Save")
    expect tab.has_text(css(".form-error"), "this has changed since you opened it")
    tab.click("Save")
    expect viewed(team.clerk, 1).visit.new_papers == ["citizenship", "voucher"]
  })
}

table Ticked  | title: Str {
  citizenship | "Citizenship certificate"
  voucher     | "Fee voucher"
}

fn ids_of(ticks: [Bool; 2]) -> List<Text> {
  Ticked.all.filter(paper => ticks[Int(paper)]).map(paper => Text(paper.name))
}

test "of two corrections of the papers that overlap, neither is lost" (
  at_first: [Bool; 2],
  mine: [Bool; 2],
  theirs: [Bool; 2],
) with test_tabs {
  set_time_limit(5m)
  play(() => {
    chief = chief_with_sample()
    number = open_file(chief, "Sita", "passport", ids_of(at_first).join(" "))
    tab = chief.open_tab("/files/1")
    tab.click("More")
    tab.click("Correct the papers")
    var wanted = theirs
    for i, paper in Ticked.all {
      if mine[i] != at_first[i] {
        tab.click(paper.title)
        wanted[i] = mine[i]
      }
    }

    chief.send(Server.counter.correct_papers(Seen.of(viewed(chief, number).visit), ids_of(theirs)))
    wait(20s)
    tab.click("Save")
    if tab.is_visible("Save") { tab.click("Save") }  // They were asked to look again.
    expect viewed(chief, number).visit.new_papers == ids_of(wanted)
  })
}

test "an answer from an earlier visit is refused, even if the papers look the same" {
  play(() => {
    team = staffed_office()
    stale = answering(team.rita, objected_file(team), "records", [])
    team.clerk.send(returning(team.clerk, 1))
    expect team.rita.send(stale) fails e
      and e.message == "This file has been returned to the applicant."
    take_in(team.clerk, 1, "birth letter")
    expect team.rita.send(stale) fails e and e.code == "changed_elsewhere"
  })
}

test "a clerk withdraws a file, with a reason, and nobody can change it after that" with test_tabs {
  play(() => {
    team = staffed_office()
    file = viewed(team.clerk, objected_file(team))
    expect team.clerk.send(Server.counter.withdraw(Seen.of(file.visit), " ")) fails e
      and e.message == "Say why it's being withdrawn."
    tab = team.clerk.open_tab("/files/1")
    tab.click("More")
    tab.click("Withdraw the file")
    tab.type("Reason", "She found the original.")
    tab.click("Withdraw")
    expect tab.is_visible("Withdrawn on Mar 1, 2027.") and tab.is_visible("She found the original.")

    renaming =
      Server.counter.correct_applicant(1, Edit.of(file.applicant, Applicant { name: "Gita" }))
    expect team.chief.send(renaming) fails e and e.message == "This file has been withdrawn."
    expect answer(team.rita, 1, "records") fails e and e.message == "This file has been withdrawn."
  })
}

test "a withdrawn file has no slip, and shows what was at home and which desks didn't answer"
    with test_tabs {
  play(() => {
    team = staffed_office()
    number = open_file(team.clerk, "Sita", "passport", "citizenship national_id")
    mark(team.clerk, number, "photos")
    answer(team.anu, number, "accounts", [missing("voucher")])
    tab = team.clerk.open_tab("/files/1")
    expect tab.texts(css(".columns h2")) == ["At home", "The slip so far"]

    tab.click("More")
    tab.click("Withdraw the file")
    tab.type("Reason", "Moved away")
    tab.click("Withdraw")
    expect tab.texts(css(".columns h2")) == ["At home"] and tab.count(css(".step")) == 0
    expect tab.texts(css(".desk h3"))[..2] == ["Verification", "Records"]
    expect tab.texts(css(".desk small"))[..2] == ["Didn't answer", "Didn't answer"]
    expect tab.texts(css(".at-home li")) == ["Passport photos"]
    expect tab.count(css(".at-home input")) == 0

    applicant = tracked(team, number)
    expect applicant.is_visible("This file has been withdrawn.")
    expect applicant.count(css(".step")) == 0
  })
}

test "completing a file asks first about absent papers, and a mark doesn't put one on the receipt"
    with test_tabs {
  play(() => {
    team = staffed_office()
    number = answered_file(team, "duplicate", "letter police_report", [])
    mark(team.clerk, number, "photos")
    tab = team.clerk.open_tab("/files/1")
    tab.click("Complete the file")
    expect tab.is_visible(
      "Not in the file, and not being asked for: Passport photos, Fee voucher. A completed file can't be reopened."
    )
    tab.click("Cancel")
    expect viewed(team.clerk, number).stage is :ready_to_complete

    tab.click("Complete the file")
    tab.click("Complete")
    expect viewed(team.clerk, number).stage is :completed
    tab.click("Receipt")
    expect tab.texts(css(".printout li")) == ["Ward recommendation", "Police report"]
  })
}

test "a desk officer can do none of the counter's work, even on a file that they can see" {
  play(() => {
    team = staffed_office()
    file = viewed(team.rita, objected_file(team))
    seen = Seen.of(file.visit)
    for call in [
      Server.counter.correct_papers(seen, ["voucher"]),
      Server.counter.take_in(seen, []),
      Server.counter.withdraw(seen, "Too slow"),
    ] {
      expect team.rita.send(call) fails e and e.message == "Only a clerk can do that."
    }

    renaming = Edit.of(file.applicant, Applicant { name: "Gita" })
    expect team.rita.send(Server.counter.correct_applicant(1, renaming)) fails e
      and e.kind is :forbidden
  })
}

test "a visit is sent under the name that an earlier build's page knows it by" {
  play(() => {
    team = staffed_office()
    file = viewed(team.clerk, objected_file(team))
    for sent in [
      json.encode(file),
      json.encode(team.rita.send(Server.answers.sheet(1, "records")).basis),
      json.encode(first_question(team.chief, 1).value),
      json.encode(Returning { visit: file.visit, slip: file.slip else never }),
    ] {
      expect sent.contains(`"round":{"number":1,"slip_count":0,`)
    }
  })
}
