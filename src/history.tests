// What a file's record says stays as it was written.
import test_tabs { css }
import server/scenarios
import /share/applicant { Applicant }
import ./answers
import ./case_file { Answer }
import ./counter
import ./files
import ./main { play }
import ./state { Cover, the_office }
import ./testing/accounts { invited, set_name }
import ./testing/office { chief_with_sample, seat, staffed_office }
import ./testing/ready_files { all_four }
import ./testing/screens { tracked }
import ./testing/small_office { at, second_visit, small_office }
import ./testing/values { faulty, missing }
import ./testing/visits { answer, correct_applicant, open_file, returning, take_in, viewed }

with scenarios

test "the history, an answer and a slip keep the name that someone had at the time" with test_tabs {
  play(() => {
    (chief, (kamala, id)) = (chief_with_sample(), invited("kamala", :clerk))
    seat(chief, id, "accounts")
    set_name(chief, "kamala", "Kamala")
    number = open_file(kamala, "Sita", "duplicate", "letter police_report photos")
    answer(kamala, number, "accounts", [missing("voucher")])
    answer(chief, number, "records")
    kamala.send(returning(kamala, number))
    set_name(chief, "kamala", "Rita")

    tab = kamala.open_tab("/files/1")
    expect tab.texts(css(".history small")).map(it => Text(it.cut_text(" · ").0))
      == ["Kamala", "Chief officer", "Kamala", "Kamala"]
    expect tab.texts(css(".desk small"))[1].starts_with("Objected · Kamala")
    tab.click("Slip 1")
    expect tab.is_visible("Issued by Kamala")

    take_in(kamala, number, "voucher")
    expect viewed(chief, number).history[0].by == "Rita"
    tab.visit("/files/1")
    expect tab.is_visible("Waiting for Rita")
  })
}

test "the history shows whose a file was, but only to those who may see the file" with test_tabs {
  play(() => {
    team = staffed_office()
    number = open_file(team.clerk, "Sita", "duplicate", all_four)
    answer(team.rita, number, "records", [faulty("letter")])
    answer(team.anu, number, "accounts")
    team.clerk.send(returning(team.clerk, number))
    gita = Applicant { ..viewed(team.clerk, number).applicant, name: "Gita" }
    correct_applicant(team.clerk, number, gita)

    expect team.rita.open_tab("/files/1").texts(css(".history li:first-child p"))
      == ["Name changed from “Sita” to “Gita”"]
    expect team.clerk.open_tab("/files/1/slips/1").texts(css(".particulars strong"))[0] == "Gita"

    (visitor, vinod) = (tracked(team, number), team.vinod.open_tab("/files"))
    expect visitor.is_visible("Ward recommendation")
    vinod.visit("/files/1")
    for name in ["Sita", "Gita"] {
      expect not visitor.received_text().contains(name) and not vinod.received_text().contains(name)
    }
  })
}

// Each detail takes one of two values, so that a correction often leaves some of them alone.
fn applicant_for(picks: [Bool; 3]) -> Applicant {
  Applicant {
    name: if picks[0] { "Sita" } else { "Gita" },
    address: if picks[1] { "Sinja 3" } else { "Tila 1" },
    phone: if picks[2] { "9841000111" } else { "" },
  }
}

fn quoted_details(applicant: Applicant) -> List<Text> {
  [copy applicant.name, copy applicant.address, copy applicant.phone].map(it => if it == "" {
    "nothing"
  } else {
    "“{it}”"
  })
}

type Corrections = List<[Bool; 3]> where 1 <= it.size <= 6

test "the history gives each detail that a correction changed, before and after, and no other" (
  at_first: [Bool; 3],
  corrections: Corrections,
) {
  set_time_limit(5m)
  play(() => {
    chief = chief_with_sample()
    number = chief.send(Server.counter.open(applicant_for(at_first), "duplicate", []))
    var wanted: List<List<Text>> = [["Nothing was handed in."]]
    for picks in corrections {
      before = quoted_details(viewed(chief, number).applicant)
      after = quoted_details(applicant_for(picks))
      correct_applicant(chief, number, applicant_for(picks))
      var changes = List<Text>()
      for i, label in ["Name", "Address", "Phone"] {
        if before[i] != after[i] {
          changes.push("{label} changed from {before[i]} to {after[i]}")
        }
      }

      if not changes.is_empty() { wanted.insert(0, changes) }
      expect viewed(chief, number).history.map(line => line.details) == wanted
    }
  })
}

test "a receipt's date is found in lines that an earlier build saved" {
  var db = State {}
  for hours, summary in [
    "Opened the file",
    "Returned with slip 1",
    "The applicant came back",
    "Completed the file",
  ] {
    db.history.put((1, hours), Event { summary, details: [], by: "clerk", at: at + 1h * hours })
    expect last_arrival(db, 1) == at + if hours < 2 { 0h } else { 2h }
  }
}

// An earlier build's rows are read with each newer field at its default, as these have them.
test "a file that an earlier build took back in keeps its answers, and shows today's names" {
  var db = small_office(), file = CaseFile { ..second_visit(""), last_asked: Map() }
  file.answers["accounts"] = Answer { objections: [], new_papers: [], by: "anu", at }
  db.files.put(1, file)
  db.applicants.put(1, Private(the_office, Cover {
    applicant: Applicant { name: "Sita" },
    code: "",
  }))

  db.history.put((1, 0), Event { summary: "Opened the file", details: [], by: "clerk", at })
  db.names.put("anu", "Anju")

  shown = files.get(backend.fake_user("ram"), db, 1)
  expect shown.desks.map(desk => desk.answer?.by) == [none, some("Anju")]
  expect shown.history.map(line => line.by) == ["Clerk"]
  sheet = answers.sheet(backend.fake_user("ram"), db, 1, "records")
  expect sheet.basis.carried.is_empty() and sheet.on_last_slip == [missing("letter")]
}
