import test_tabs { css, open_tab }
import server/scenarios
import ./main { play }
import ./testing/office { chief_with_sample, set_correction }

test "a visitor ticks what they have, and is shown how to get the rest" with scenarios, test_tabs {
  play(() => {
    tab = open_tab("/")
    tab.click("What to bring")
    expect tab.is_visible("The office hasn't listed its services yet.")

    _ = chief_with_sample()
    tab.reload()
    tab.click("Passport")
    expect tab.count(css(".step")) == 9
    tab.click("Citizenship certificate")
    expect tab.texts(css("h4")) == ["Fee voucher", "National ID card"]
    expect tab.is_visible("Take these with you: Citizenship certificate")
    tab.click("Fee voucher")
    tab.click("National ID card")
    expect tab.is_visible("You have everything that this service asks for.")
  })
}

test "corrections make no difference to the guide" with scenarios {
  play(() => {
    chief = chief_with_sample()
    with_corrections = chief.send(Server.guide.advice("passport", []))
    for id in ["letter", "birth", "citizenship"] { set_correction(chief, id, none) }
    expect chief.send(Server.guide.advice("passport", [])) == with_corrections
  })
}
