import test_tabs { BrowserTab, css, open_tab }
import server/scenarios
import ./main { play }
import ./testing/ready_files { busy_office }
import ./testing/screens { type_code }
import ./testing/visits { answer, code_of }

with scenarios

fn news_for(tab: BrowserTab, code: Str) -> List<Text> {
  type_code(tab, code)
  tab.texts(css(".card .alert"))
}

test "an applicant's code shows where their own file stands, and nothing personal" with test_tabs {
  play(() => {
    team = busy_office()
    answer(team.anu, 2, "accounts")
    (clerk, tab) = (team.clerk, open_tab("/"))
    tab.click("Check your file")
    expect tab.is_visible("The code on your receipt or slip") and tab.is_visible("Check")
    expect news_for(tab, code_of(clerk, 2))
      == ["Your file is being checked. Desks that have answered: 1 of 3."]
    expect news_for(tab, code_of(clerk, 5))
      == ["Your file is complete. There's nothing more to fetch."]
    expect news_for(tab, code_of(clerk, 3))
      == ["Every desk has answered. The result will be here soon."]
    expect tab.count(css(".step")) == 0

    expect news_for(tab, code_of(clerk, 4).replace(" ", ""))
      == ["Fetch these 5 documents, in this order"]
    expect tab.texts(css("h3"))
      == ["Stop 1: Health post", "Stop 2: Photo studio", "Stop 3: Ward office"]
    expect tab.texts(css("h4")) == [
      "Birth report",
      "Passport photos",
      "Birth certificate",
      "Relationship certificate",
      "Ward recommendation",
    ]
    for secret in ["Rokaya", "Sinja", "9841000111"] {
      expect not tab.received_text().contains(secret)
    }

    for wrong in ["4", "1111 2222 3333 4444"] {
      expect news_for(tab, wrong).is_empty()
      expect tab.is_visible("No file has that code. Check all 16 digits.")
    }
  })
}
