import test_tabs { css }
import server/scenarios { wait }
import ./files { move_document, objected_file, returning, take_in }
import ./main { play }
import ./sample { staffed_office }

with scenarios

test "a receipt lists only what was handed in, and only a clerk can print it" with test_tabs {
  play(() => {
    team = staffed_office()
    tab = team.clerk.open_tab("/files/{objected_file(team)}")
    tab.click("Receipt")
    expect tab.texts(css(".printout li")) == ["Ward recommendation", "Birth certificate"]
    expect tab.texts(css(".code"))[0].size == 19
    expect team.rita.send(Server.printouts.receipt(1)) fails e and e.kind is :forbidden
  })
}

test "returning a file opens its slip, ready to print" with test_tabs {
  play(() => {
    team = staffed_office()
    tab = team.clerk.open_tab("/files/{objected_file(team)}")
    tab.click("Return with slip")
    tab.click("Issue the slip")
    expect tab.texts(css("h1")) == ["Return slip 1"] and tab.is_visible("Issued by kamala")
    expect tab.texts(css("h2")) == ["Fetch these 4 documents, in this order"]
    expect tab.count(css(".alert")) == 0
    expect team.rita.send(Server.printouts.slip(1, 1)) fails e and e.kind is :forbidden
    expect team.clerk.send(Server.printouts.slip(1, each(0, 2))) fails e and e.kind is :not_found
  })
}

test "an old slip is printed as it was issued, and marked as old" with test_tabs {
  play(() => {
    team = staffed_office()
    team.clerk.send(returning(team.clerk, objected_file(team)))
    wait(48h)
    move_document(team.chief, "voucher", "ward")
    take_in(team.clerk, 1, "")
    tab = team.clerk.open_tab("/files/1")
    tab.click("Slip 1")
    expect tab.texts(css("h3"))[0] == "Stop 1: Rastriya Banijya Bank"
    expect tab.is_visible("Mar 1, 2027") and tab.is_visible("This slip is no longer current.")
  })
}

test "a slip can be printed in Nepali" with test_tabs {
  play(() => {
    team = staffed_office()
    team.clerk.send(returning(team.clerk, objected_file(team)))
    tab = team.clerk.open_tab("/files/1/slips/1")
    tab.click("Nepali")
    expect tab.has_text(css("h1"), "फिर्ता पुर्जी")
    expect tab.texts(css("h4"))
      == ["राजस्व भौचर", "पासपोर्ट साइजको फोटो", "वडाको सिफारिस", "प्रहरी प्रतिवेदन"]
    tab.click("English")
    expect tab.texts(css("h4"))[0] == "Fee voucher"
  })
}
