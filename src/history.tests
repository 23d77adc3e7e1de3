// What a file's record says stays as it was written.
import test_tabs { css }
import server/scenarios
import ./account { signed_in }
import ./answers { answer }
import ./counter { open_file }
import ./files { returning, take_in, viewed }
import ./main { play }
import ./people { invited, set_name }
import ./procedure { missing }
import ./sample { seat }

with scenarios

test "the history, an answer and a slip keep the name that someone had at the time" with test_tabs {
  play(() => {
    (chief, (kamala, id)) = (signed_in("chief"), invited("kamala", :clerk))
    chief.send(Server.sample.load())
    seat(chief, id, "accounts")
    set_name(chief, "kamala", "Kamala")
    number = open_file(kamala, "Sita", "duplicate", "letter police_report photos")
    answer(kamala, number, "accounts", [missing("voucher")])
    answer(chief, number, "records")
    kamala.send(returning(kamala, number))
    set_name(chief, "kamala", "Rita")

    tab = kamala.open_tab("/files/1")
    expect tab.texts(css(".history small")).map(it => Text(it.cut_text(" · ").0))
      == ["Kamala", "Chief officer", "Kamala", "Kamala"]
    expect tab.texts(css(".desk small"))[1].starts_with("Objected · Kamala")
    tab.click("Slip 1")
    expect tab.is_visible("Issued by Kamala")

    take_in(kamala, number, "voucher")
    expect viewed(chief, number).history[0].by == "Rita"
    tab.visit("/files/1")
    expect tab.is_visible("Waiting for Rita")
  })
}
