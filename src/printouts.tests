import test_tabs { css }
import server/scenarios { TestClient, move_clock, wait }
import ./main { play }
import ./testing/office { edit_document, staffed_office }
import ./testing/ready_files { objected_file }
import ./testing/visits { answer, code_of, complete, correct_papers, open_file, returning, take_in }

with scenarios

test "a receipt lists only what was handed in, and only a clerk can print it" with test_tabs {
  play(() => {
    team = staffed_office()
    tab = team.clerk.open_tab("/files/{objected_file(team)}")
    tab.click("Receipt")
    expect tab.texts(css(".printout li")) == ["Ward recommendation", "Birth certificate"]
    expect tab.texts(css(".code"))[0].size == 19
    expect team.rita.send(Server.printouts.receipt(1)) fails e and e.kind is :forbidden
  })
}

// The dates on the receipt and on the first slip, if they're printed now.
fn printed_dates(clerk: TestClient) -> List<Text> {
  ["/files/1/receipt", "/files/1/slips/1"].map(address => {
    tab = clerk.open_tab(address)
    date = copy tab.texts(css(".particulars span"))[1]
    tab.close()
    date
  })
}

test "a receipt has the day that the papers came, whenever it's printed" with test_tabs {
  play(() => {
    move_clock(-24h * 50)  // from 1 March to 10 January
    team = staffed_office()
    number = objected_file(team)
    move_clock(48h)
    team.clerk.send(returning(team.clerk, number))
    move_clock(24h)
    expect printed_dates(team.clerk) == ["Jan 10, 2027", "Jan 12, 2027"]

    move_clock(24h * 7)
    take_in(team.clerk, number, "letter police_report")
    move_clock(24h)
    correct_papers(team.clerk, number, "letter police_report voucher")
    expect printed_dates(team.clerk) == ["Jan 20, 2027", "Jan 12, 2027"]

    move_clock(24h)
    answer(team.rita, number, "records")
    answer(team.anu, number, "accounts")
    complete(team.clerk, number)
    move_clock(24h)
    expect printed_dates(team.clerk) == ["Jan 20, 2027", "Jan 12, 2027"]
  })
}

test "returning a file opens its slip, ready to print" with test_tabs {
  play(() => {
    team = staffed_office()
    tab = team.clerk.open_tab("/files/{objected_file(team)}")
    tab.click("Return with slip")
    tab.click("Issue the slip")
    expect tab.texts(css("h1")) == ["Return slip 1"] and tab.is_visible("Issued by kamala")
    expect tab.texts(css("h2")) == ["Fetch these 4 documents, in this order"]
    expect tab.count(css(".alert")) == 0
    expect team.rita.send(Server.printouts.slip(1, 1)) fails e and e.kind is :forbidden
    expect team.clerk.send(Server.printouts.slip(1, each(0, 2))) fails e and e.kind is :not_found
  })
}

test "an old slip is printed as it was issued, and marked as old" with test_tabs {
  play(() => {
    team = staffed_office()
    team.clerk.send(returning(team.clerk, objected_file(team)))
    wait(48h)
    edit_document(team.chief, "voucher", it => { it.place = "ward" })
    take_in(team.clerk, 1, "")
    tab = team.clerk.open_tab("/files/1")
    tab.click("Slip 1")
    expect tab.texts(css("h3"))[0] == "Stop 1: Rastriya Banijya Bank"
    expect tab.is_visible("Mar 1, 2027") and tab.is_visible("This slip is no longer current.")
  })
}

test "a slip can be printed in Nepali" with test_tabs {
  play(() => {
    team = staffed_office()
    team.clerk.send(returning(team.clerk, objected_file(team)))
    tab = team.clerk.open_tab("/files/1/slips/1")
    tab.click("Nepali")
    expect tab.has_text(css("h1"), "फिर्ता पुर्जी")
    expect tab.texts(css("h4"))
      == ["राजस्व भौचर", "पासपोर्ट साइजको फोटो", "वडाको सिफारिस", "प्रहरी प्रतिवेदन"]
    tab.click("English")
    expect tab.texts(css("h4"))[0] == "Fee voucher"
  })
}

test "a receipt keeps its code, and ends with the address and phone that the office has now"
    with test_tabs {
  play(() => {
    team = staffed_office()
    number = open_file(team.clerk, "Sita", "passport", "")
    code = code_of(team.clerk, number)
    receipt = team.clerk.open_tab("/files/1/receipt")
    expect receipt.texts(css("h2")) == ["The office has received no papers yet"]
    expect receipt.count(css(".printout li")) == 0
    expect receipt.texts(css(".printout"))[0].ends_with(code)

    form = team.chief.open_tab("/catalog/office")
    form.type("Phone", "087-520012")
    form.type("This app's address, for applicants", "files.example.org")
    form.click("Save")
    receipt.reload()
    expect receipt.texts(css(".tracking p"))[1..]
      == [code, "files.example.org", "Phone: 087-520012"]
    expect receipt.texts(css(".printout"))[0].ends_with("Phone: 087-520012")
  })
}
