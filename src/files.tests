// Scenes that follow a file from the desks to the applicant, and back.
import calls { Edit, ExportCall, Seen }
import tasks
import test_tabs { css }
import server/scenarios { TestClient, becomes_true }
import /share/entries { Document }
import ./answers { answer, answering }
import ./catalog
import ./counter { Returning, open_file }
import ./main { play }
import ./procedure { faulty, missing }
import ./sample { Team, staffed_office }

with scenarios

pub fn viewed(client: TestClient, number: Int) -> FileView { client.send(Server.files.get(number)) }

// The call that a clerk's page would make if they looked at the file now.
pub fn returning(clerk: TestClient, number: Int) -> ExportCall<()> {
  file = viewed(clerk, number)
  slip = file.slip else Slip { objections: [], in_hand: [], steps: [] }
  Server.counter.send_back(Seen.of(Returning { round: file.round, slip }))
}

// Sita wants a duplicate. Both desks miss her police report, and each has one other objection.
pub fn objected_file(team: Team) -> Int {
  number = open_file(team.clerk, "Sita Budha", "duplicate", "birth letter")
  answer(team.rita, number, "records", [missing("police_report"), faulty("letter", "No seal")])
  answer(team.anu, number, "accounts", [missing("voucher"), missing("police_report")])
  number
}

pub fn move_document(chief: TestClient, id: Str, place: Str) {
  was = (chief.send(Server.catalog.all()).documents.first_where(it => it.id == id)
    else never).details
  _ = chief.send(Server.documents.update(id, Edit.of(was, Document { ..was, place })))
}

test "every desk's objections become one slip, in the order that they can be fetched"
    with test_tabs {
  play(() => {
    team = staffed_office()
    tab = team.clerk.open_tab("/files/{objected_file(team)}")
    expect tab.texts(css(".stop h3")) == [
      "Stop 1: Rastriya Banijya Bank",
      "Stop 2: Photo studio",
      "Stop 3: Ward office",
      "Stop 4: Area police office",
    ]
    expect tab.texts(css(".step h4"))
      == ["Fee voucher", "Passport photos", "Ward recommendation", "Police report"]
    expect tab.texts(css(".why"))
      == ["Missing", "Needed to get: Ward recommendation", "Get it corrected: No seal", "Missing"]
    expect tab.texts(css(".show"))
      == ["Show there: Birth certificate, Passport photos", "Show there: Ward recommendation"]
    expect tab.is_visible("Take these with you: Birth certificate")
    expect not team.rita.open_tab("/files/1").is_visible("Return with slip")
    expect team.rita.send(returning(team.rita, 1)) fails e and e.kind is :forbidden
  })
}

test "a file can't be returned until the last desk has answered" with test_tabs {
  play(() => {
    team = staffed_office()
    number = open_file(team.clerk, "Hari", "passport", "citizenship")
    answer(team.anu, number, "accounts", [missing("voucher")])
    answer(team.vinod, number, "verification")
    tab = team.clerk.open_tab("/files/1")
    expect tab.has_text(css(".next-step"), "Waiting for Records.")
      and not tab.is_visible("Return with slip")
    expect team.chief.send(returning(team.chief, number)) fails e
      and e.message == "Not every desk has answered yet."

    answer(team.rita, number, "records")
    expect becomes_true(15s, () => tab.is_visible("Return with slip"))
    tab.click("Return with slip")
    expect tab.has_text(
      css("dialog"),
      "Not in the file, and not being asked for: National ID card.",
    )
    tab.click("Issue the slip")
    expect viewed(team.clerk, number).stage is :with_applicant
  })
}

test "a clerk can't issue a slip that has changed since they read it" {
  play(() => {
    team = staffed_office()
    stale = returning(team.clerk, objected_file(team))
    if each(true, false) {
      answer(team.anu, 1, "accounts")
    } else {
      move_document(team.chief, "photos", "ward")
    }

    expect team.clerk.send(stale) fails e and e.code == "changed_elsewhere"
  })
}

test "of two returns and a late objection that are sent at once, just one gets through" {
  play(() => {
    team = staffed_office()
    number = objected_file(team)
    senders = [copy team.clerk, copy team.chief, copy team.anu]
    sent = [
      returning(team.clerk, number),
      returning(team.chief, number),
      answering(team.anu, number, "accounts", [faulty("birth")]),
    ]
    replies = simulate(only: [], () => tasks.map_index(3, i => senders[i].post_call(sent[i])))
    expect replies.count(reply => reply.status() == 200) == 1
    expect viewed(team.clerk, number).round.slip_count
      == if replies[2].status() == 200 { 0 } else { 1 }
  })
}

test "one slip is issued, even if the server crashes or its disk fails" {
  set_time_limit(5m)
  play(() => {
    team = staffed_office()
    call = returning(team.clerk, objected_file(team))
    same_call = team.clerk.with_header("idempotency-key", "first-slip")
    _ = simulate(() => same_call.post_call(call))
    same_call.send(call)
    file = viewed(team.clerk, 1)
    expect file.round.slip_count == 1 and file.history.size == 4
  })
}
