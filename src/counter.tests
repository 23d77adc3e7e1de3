import tasks
import test_tabs { css }
import server/scenarios { anonymous, kill, start, wait }
import ./catalog
import ./desks
import ./main { play }
import ./testing/office { staffed_office }
import ./testing/visits { open_file }

with scenarios

test "only a clerk opens a file, and only its desks can see it" {
  play(() => {
    team = staffed_office()
    expect open_file(team.rita, "Sita", "passport", "") fails e
      and e.message == "Only a clerk can do that."
    reading = Server.files.get(open_file(team.clerk, "Sita", "new_citizenship", "birth"))
    expect team.rita.send(reading).applicant.name == "Sita"
    expect team.anu.send(reading) fails e and e.kind is :not_found
    expect anonymous().send(reading) fails e and e.kind is :signed_out
  })
}

test "a file's service and papers have to be in the catalog" {
  play(() => {
    clerk = staffed_office().clerk
    expect open_file(clerk, "Sita", "visa", "") fails e and e.message.contains("no longer offered")
    expect open_file(clerk, "Sita", "passport", "deed") fails e and e.message.contains("removed")
  })
}

test "a file outlives its service, and keeps its desks and documents in the catalog" {
  play(() => {
    chief = staffed_office().chief
    number = open_file(chief, "Sita", "passport", "")
    listed = chief.send(Server.catalog.all())
    for service in listed.services { chief.send(Server.services.remove(Seen.of(service))) }
    voucher = listed.documents.first_where(it => it.id == "voucher") else never
    expect chief.send(Server.documents.remove(Seen.of(voucher))) fails e
      and e.message.contains("a file names it")
    expect chief.send(Server.desks.remove(Seen.of(listed.desks[0]))) fails e
      and e.message.contains("files have gone to it")
    expect chief.send(Server.files.get(number)).service == "Passport"
  })
}

test "a file is opened once, even if it's sent again after the server is killed" {
  play(() => {
    clerk = staffed_office().clerk
    same_call = clerk.with_header("idempotency-key", "k1")
    expect open_file(same_call, "Sita", "passport", "") == 1
    kill()
    start([])
    expect open_file(same_call, "Sita", "passport", "") == 1
    expect open_file(clerk, "Hari", "passport", "") == 2
  })
}

test "files that are opened at once get different numbers" {
  play(() => {
    clerk = staffed_office().clerk
    numbers = tasks.map_index(4, i => open_file(clerk, "Applicant {i}", "passport", ""))
    expect numbers.sorted() == [1, 2, 3, 4]
  })
}

test "a clerk opens a file, though a reply is lost, and corrects a name" with test_tabs {
  play(() => {
    tab = staffed_office().clerk.open_tab("/")
    tab.click("Open a file")
    tab.type("Applicant's name", "Sita Budah")
    tab.type("Phone", "9841000111")
    tab.type("Applying for", "Passport")
    tab.click("Fee voucher")
    tab.click("Another document…")
    tab.click("Birth certificate")
    tab.set_network(:lost_reply(1), only: "/_calls/counter/open")
    tab.click("Send to the desks")
    wait(45s)

    expect tab.is_visible("File 1 · Passport · 9841000111")
    expect tab.texts(css(".desk h3")) == ["Verification", "Records", "Accounts"]
    expect tab.texts(css(".papers span"))
      == ["Citizenship certificate", "National ID card", "Fee voucher", "Birth certificate"]
    expect tab.texts(css(".papers small"))
      == ["Not in the file", "Not in the file", "Handed in", "Handed in"]

    tab.click("More")
    tab.click("Correct the applicant's details")
    tab.type("Name", "Sita Budha")
    tab.click("Save")
    expect tab.texts(css("h1")) == ["Sita Budha"]
    expect tab.texts(css(".history strong"))
      == ["Corrected the applicant's details", "Opened the file"]

    // The scene starts at 09:00 UTC, and Nepal is five and three quarter hours ahead.
    expect tab.texts(css(".history small"))[1].starts_with("kamala · Mar 1, 2027, 2:45")
  })
}
