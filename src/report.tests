import test_tabs { css }
import server/scenarios
import ./main { play }
import ./testing/ready_files { busy_office }
import ./testing/values { missing }
import ./testing/visits { answer, complete, returning, take_in }

test "the report counts each file once, and is only for the chief officer"
    with scenarios, test_tabs {
  play(() => {
    team = busy_office()

    // Dil is sent back twice more for the same letter, and then his file is completed.
    for visit in 2..=4 {
      take_in(team.clerk, 4, "")
      answer(team.vinod, 4, "verification")
      answer(team.rita, 4, "records", if visit < 4 { [missing("letter")] } else { [] })
      if visit < 4 { team.clerk.send(returning(team.clerk, 4)) } else { complete(team.clerk, 4) }
    }

    answer(team.rita, 3, "records")
    complete(team.clerk, 3)

    tab = team.chief.open_tab("/")
    tab.click("Report")
    expect tab.texts(css(".stats dd")) == ["2", "67%", "0", "0%", "1", "33%"]
    expect tab.texts(css("section:first-child span")).join(" ")
      == "Ward recommendation 2 Fee voucher 1 Police report 1 Relationship certificate 1"
    expect tab.texts(css("section:last-child span")).join(" ")
      == "Accounts 2 Records 1 Verification 1"
    expect tab.attribute(css("progress[aria-label=Records]"), "max") == "2"

    expect not team.clerk.open_tab("/").is_visible("Report")
    expect team.clerk.send(Server.report.get()) fails e and e.kind is :forbidden
  })
}
