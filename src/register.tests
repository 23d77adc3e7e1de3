import test_tabs { BrowserTab, css }
import server/scenarios { wait }
import /share/applicant { Applicant }
import ./counter
import ./main { play }
import ./testing/office { staffed_office }
import ./testing/ready_files { busy_office }

with scenarios

fn queue(tab: BrowserTab, title: Str) -> List<Text> {
  tab.texts(css("section[aria-label='{title}'] a"))
}

fn listed(tab: BrowserTab) -> List<Text> {
  tab.texts(css("tbody a")).map(name => Text(name.cut(' ').0))
}

test "each person's first screen has just the files that wait for them, oldest first"
    with test_tabs {
  play(() => {
    team = busy_office()
    (chief, clerk, anu) =
      (team.chief.open_tab("/"), team.clerk.open_tab("/"), team.anu.open_tab("/"))
    expect chief.texts(css(".stats dd")) == ["1", "1", "1", "0"]
    expect queue(chief, "For your consent") == ["Sita Budha"]
    expect clerk.texts(css("h2")) == ["At the counter"]
      and queue(clerk, "At the counter") == ["Pema Lama"]
    expect queue(team.rita.open_tab("/"), "At your desk: Records") == ["Hari Prasad Neupane"]
    expect queue(anu, "At your desk: Accounts") == ["Hari Prasad Neupane", "Sita Budha"]
    expect anu.texts(css(".badge")) == ["Visit 2"] and anu.count(css("h2")) == 1

    anu.click("Sita Budha")
    anu.click("Send 1 objection")  // Her voucher still hasn't come.
    expect queue(anu, "At your desk: Accounts") == ["Hari Prasad Neupane"]
    clerk.click("With the desks")
    expect listed(clerk) == ["Hari"]
  })
}

test "the register is searched and sorted, and keeps closed files apart" with test_tabs {
  play(() => {
    tab = busy_office().clerk.open_tab("/files")
    expect listed(tab) == ["Dil", "Pema", "Hari", "Sita"]
    expect tab.texts(css("tbody .badge"))
      == ["With the applicant", "Ready to return", "With the desks", "Awaiting consent"]
    expect tab.texts(css("tbody td:last-child")) == ["1", "0", "0", "1"]
    tab.click("Closed")
    expect listed(tab) == ["Maya"]

    for (query, names) in [
      ("sort=name", "Dil Hari Pema Sita"),
      ("search=LAMA", "Pema"),
      ("search=1", "Sita"),
      ("search=9841000111+passport", "Hari"),
      ("page_size=3&page=2", "Sita"),
    ] {
      tab.visit("/files?{query}")
      expect listed(tab).join(" ") == names
    }
  })
}

test "a desk officer's register has only the files that go to their desk" {
  play(() => {
    found = busy_office().anu.send(Server.register.list(:open, Query {}))
    expect found.total == 2 and found.rows.map(row => row.number) == [2, 1]
  })
}

test "a clerk finds a returned file from the first screen" with test_tabs {
  play(() => {
    tab = busy_office().clerk.open_tab("/")
    tab.type("Find a file", "dil rokaya")
    tab.press_in("Find a file", "enter")
    expect listed(tab) == ["Dil"]
  })
}

test "a file is found by a phone number that has Devanagari digits, spaces or a hyphen" {
  play(() => {
    clerk = staffed_office().clerk
    for phone in ["९८४१०००१११", "984-1000222", "9841000333"] {
      _ = clerk.send(Server.counter.open(Applicant { name: "Sita", phone }, "passport", []))
    }

    for (search, number) in [("९८४१०००१११", 1), ("9841000222", 2), ("9841 000 333", 3)] {
      found = clerk.send(Server.register.list(:open, Query { search }))
      expect found.rows.map(row => row.number) == [number]
    }
  })
}

type Digit = Int where 0 <= it <= 9

table Gap | text: Str {
  closed  | ""
  space   | " "
  hyphen  | "-"
  bracket | ") "
}

data Style { is_devanagari: Bool, gaps: [Gap; 10] }

fn written(digits: [Digit], style: Style) -> Text {
  signs = if style.is_devanagari { "० १ २ ३ ४ ५ ६ ७ ८ ९" } else { "0 1 2 3 4 5 6 7 8 9" }
  List.filled_by(digits.size, i => "{signs.words().list()[digits[i]]}{style.gaps[i].text}").join("")
}

// No digits can match its number, name, address or service.
fn is_found(phone: Str, search: Str) -> Bool {
  row = Row {
    number: -1,
    name: "Sita",
    address: "Sinja",
    phone,
    service: "Passport",
    stage: :with_desks,
    returns: 0,
    since: Moment.epoch(),
  }

  Search(Query { search }).finds(row)
}

test "four or more digits of a phone number find it however either is written, and fewer don't" (
  digits: [Digit; 10],
  saved: Style,
  typed: Style,
  ends: (Digit, Digit),
  has_name: Bool,
) {
  part = digits[min(ends.0, ends.1)..max(ends.0, ends.1) + 1]
  search = "{if has_name { "sita " } else { "" }}{written(part, typed)}"
  expect is_found(written(digits, saved), search) == (part.size >= 4)
  expect not is_found(written(digits, saved), "hari {search}")
  expect not is_found(written(digits.map(digit => digit % 5), saved), written([5, 6, 7, 8], typed))
}
