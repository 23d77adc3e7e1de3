// The example in README.md, press by press. Change the two together.
import test_tabs { css, open_tab }
import server/scenarios
import ../main { play }
import ../testing/accounts { sign_in_by_form }

test "the README's example leads from a new server to the slip that it shows"
    with scenarios, test_tabs {
  play(() => {
    tab = open_tab("/")
    sign_in_by_form(tab, "chief", "a-password")
    for target in ["Start from a sample", "Today", "Open a file"] { tab.click(target) }
    tab.type("Applicant's name", "Sita Budha")
    tab.type("Applying for", "Duplicate citizenship")
    for paper in ["Ward recommendation", "Police report", "Passport photos"] { tab.click(paper) }
    tab.click("Send to the desks")

    tab.click("Answer for Records")
    tab.click("Ward recommendation: faulty")
    tab.type("Note on Ward recommendation", "No seal")
    tab.click("Send 1 objection")

    tab.click(css("section[aria-label='At your desk: Accounts'] a", text: "Sita Budha"))
    tab.click("Fee voucher: missing")
    tab.click("Send 1 objection")

    tab.click(css("section[aria-label='At the counter'] a", text: "Sita Budha"))
    tab.click("Return with slip")
    tab.click("Issue the slip")
    expect tab.is_visible("Print")
    expect tab.texts(css("h2, .take-along, .stop h3, .stop h4, .stop p")) == [
      "Fetch these 2 documents, in this order",
      "Take these with you: Ward recommendation (faulty copy)",
      "Stop 1: Rastriya Banijya Bank",
      "Any branch, before 3.",
      "Fee voucher",
      "Missing",
      "Keep the bank's stamped copy.",
      "Stop 2: Ward office",
      "In your own ward. Sunday to Friday, 10 to 5.",
      "Ward recommendation",
      "Get it corrected: No seal",
      "Show there: Ward recommendation (faulty copy)",
    ]
  })
}
