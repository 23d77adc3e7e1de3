// What a file's record says stays as it was written.
import calls { Edit }
import test_tabs { css, open_tab }
import server/scenarios { TestClient }
import /share/applicant { Applicant }
import ./account { signed_in }
import ./answers { answer }
import ./counter { open_file }
import ./files { all_four, returning, take_in, viewed }
import ./main { play }
import ./people { invited, set_name }
import ./procedure { faulty, missing }
import ./sample { seat, staffed_office }
import ./printouts

with scenarios

test "the history, an answer and a slip keep the name that someone had at the time" with test_tabs {
  play(() => {
    (chief, (kamala, id)) = (signed_in("chief"), invited("kamala", :clerk))
    chief.send(Server.sample.load())
    seat(chief, id, "accounts")
    set_name(chief, "kamala", "Kamala")
    number = open_file(kamala, "Sita", "duplicate", "letter police_report photos")
    answer(kamala, number, "accounts", [missing("voucher")])
    answer(chief, number, "records")
    kamala.send(returning(kamala, number))
    set_name(chief, "kamala", "Rita")

    tab = kamala.open_tab("/files/1")
    expect tab.texts(css(".history small")).map(it => Text(it.cut_text(" · ").0))
      == ["Kamala", "Chief officer", "Kamala", "Kamala"]
    expect tab.texts(css(".desk small"))[1].starts_with("Objected · Kamala")
    tab.click("Slip 1")
    expect tab.is_visible("Issued by Kamala")

    take_in(kamala, number, "voucher")
    expect viewed(chief, number).history[0].by == "Rita"
    tab.visit("/files/1")
    expect tab.is_visible("Waiting for Rita")
  })
}

fn correct_applicant(clerk: TestClient, number: Int, applicant: Applicant) {
  change = Edit.of(viewed(clerk, number).applicant, applicant)
  _ = clerk.send(Server.counter.correct_applicant(number, change))
}

test "the history shows whose a file was, but only to those who may see the file" with test_tabs {
  play(() => {
    team = staffed_office()
    number = open_file(team.clerk, "Sita", "duplicate", all_four)
    answer(team.rita, number, "records", [faulty("letter")])
    answer(team.anu, number, "accounts")
    team.clerk.send(returning(team.clerk, number))
    gita = Applicant { ..viewed(team.clerk, number).applicant, name: "Gita" }
    correct_applicant(team.clerk, number, gita)

    expect team.rita.open_tab("/files/1").texts(css(".history li:first-child p"))
      == ["Name changed from “Sita” to “Gita”"]
    expect team.clerk.open_tab("/files/1/slips/1").texts(css(".particulars strong"))[0] == "Gita"

    (visitor, vinod) = (open_tab("/track", browser: "phone"), team.vinod.open_tab("/files"))
    code = team.clerk.send(Server.printouts.receipt(number)).heading.code
    visitor.type("The code on your receipt or slip", code)
    visitor.click("Check")
    expect visitor.is_visible("Ward recommendation")
    vinod.visit("/files/1")
    for name in ["Sita", "Gita"] {
      expect not visitor.received_text().contains(name) and not vinod.received_text().contains(name)
    }
  })
}
