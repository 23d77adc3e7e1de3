import calls { Seen }
import server/access_test { Customer }
import server/scenarios { TestClient, anonymous }
import server/two_worlds
import /share/applicant { Applicant }
import /share/entries { Desk, Document, Place, Service }
import ./account { signed_in }
import ./answers { answering }
import ./sample { staffed_office }
import ./files { returning, take_in }
import ./procedure { missing }
import ./main { play }
import ./people { invited }
import ./places
import ./documents
import ./desks
import ./services
import ./counter

// This fails if a desk officer can see or change another desk's file, or if anyone can use what's
// for a higher role. It finds each export by itself.
test "each route keeps users apart" with scenarios {
  set_time_limit(5m)
  access_test.run(play, set_up_users, [
    :shared("/_calls/reset/*"),
    :shared("/_calls/catalog/all"),
    :shared("/_calls/guide/*"),
    :shared("/_calls/tracking/find"),                   // A code works for whoever has it.
    :shared_input("/_calls/answers/give", "document"),  // The catalog is common to all desks.
  ])
}

// The test above lets a `:shared` route send anything. These play a scene twice, changing only a
// secret, and fail if any route then sends an outsider something different.
test "even with its code, neither another desk nor a visitor can tell who a file is for"
    with scenarios {
  set_time_limit(5m)
  two_worlds.run(play, worlds => {
    team = staffed_office()
    sita = Applicant { name: "Sita", address: "Sinja", phone: "9841000111" }
    hari = Applicant { name: "Hari", address: "Tila", phone: "9858000222" }
    _ = worlds.secretly_either(
      owner: team.clerk,
      outsiders: [team.anu, anonymous()],
      () => team.clerk.post_call(Server.counter.open(sita, "new_citizenship", [])),
      () => team.clerk.post_call(Server.counter.open(hari, "new_citizenship", [])),
    )
  })
}

test "only the chief officer can tell what someone's email address is" with scenarios {
  set_time_limit(5m)
  two_worlds.run(play, worlds => {
    (chief, (bo, _)) = (signed_in("chief"), invited("bo"))
    _ = worlds.secretly_either(
      owner: chief,
      outsiders: [bo, anonymous()],
      () => chief.post_call(Server.people.invite("Ann", "ann@example.com", :officer)),
      () => chief.post_call(Server.people.invite("Ann", "amy@example.com", :officer)),
    )
  })
}

// What a clerk may use comes after `except`, so that a route that's added later is refused too.
const not_for_clerks = """
  /_calls/* except /_calls/account/* /_calls/reset/* /_calls/session /_calls/sign_out
  /_calls/catalog/all /_calls/counter/* /_calls/files/* /_calls/register/* /_calls/printouts/*
  /_calls/tracking/* /_calls/guide/*
  """

// This is called for each of two desk officers, on one server. Each has a desk of their own, with a
// file that goes only there.
fn set_up_users(name: Str) -> Customer {
  ((officer, officer_id), (signed_out, _), chief) =
    (invited(name), invited("old-{name}"), signed_in("chief"))
  service = add_service(chief, name, officer_id)
  number = open_file(chief, service, "Sita {name}")
  object_to(officer, number)
  chief.send(returning(chief, number))
  take_in(chief, number, "")
  object_to(officer, number)

  expect signed_out.post("/_calls/sign_out", "").status() == 204
  ((clerk, _), (leaver, leaver_id)) =
    (invited("clerk-{name}", :clerk), invited("left-{name}", :clerk))
  Customer {
    people: [officer],
    staff: [copy chief, copy clerk],  // They may see every file.
    staff_only: [
      "/_calls/counter/* /_calls/consent/* /_calls/printouts/*",
      "/_calls/people/* /_calls/report/* /_calls/sample/* /_calls/catalog/update_office",
      "/_calls/places/* /_calls/documents/* /_calls/desks/* /_calls/services/*",
    ],
    refused: [(signed_out, "/_calls/account/me"), (clerk, not_for_clerks)],
    leavers: [(leaver, chief.new_call(Server.people.set_disabled(leaver_id, true)))],
  }
}

// Lists a service with one document and one desk, and returns its id. The test takes any text
// with `name` in it for a secret, so it's left off the document, which every desk may ask for.
fn add_service(chief: TestClient, name: Str, officer_id: Str) -> Text {
  place = chief.send(Server.places.add(Place { name: "Ward {name}" }))
  document = chief.send(Server.documents.add(Document { name: "Letter {name.size}", place }))
  desk = chief.send(Server.desks.add(Desk { name: "Desk {name}", officers: [officer_id] }))
  chief.send(Server.services.add(Service {
    name: "Card {name}",
    documents: [document],
    desks: [desk],
  }))
}

fn open_file(clerk: TestClient, service: Str, name: Str) -> Int {
  clerk.send(Server.counter.open(Applicant { name }, service, []))
}

fn object_to(officer: TestClient, number: Int) {
  shown = officer.send(Server.files.get(number))
  officer.send(answering(officer, number, shown.desks[0].id, [missing(shown.papers[0].id)]))
}
