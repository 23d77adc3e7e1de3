import calls { Edit, Seen }
import server/access_test { Customer }
import server/scenarios { TestClient, anonymous }
import server/two_worlds
import /share/applicant { Applicant }
import /share/entries { Desk, Document, Entry, Ids, Place, Service }
import /share/objections { Slip }
import ./answers { Basis }
import ./consent { Question }
import ./counter { Returning }
import ./desks
import ./documents
import ./files
import ./main { play }
import ./people
import ./places
import ./sample
import ./services
import ./tracking
import ./testing/accounts { invited, signed_in }
import ./testing/office { staffed_office }
import ./testing/values { faulty, missing }
import ./testing/visits {
  answer, answering, code_of, correct_applicant, open_file, returning, take_in, viewed,
}

// This fails if a desk officer can see or change another desk's file, or if anyone can use what's
// for a higher role. It finds each export by itself.
test "each route keeps users apart" with scenarios {
  set_time_limit(5m)
  access_test.run(play, set_up_users, [
    :shared("/_calls/reset/*"),
    :shared("/_calls/catalog/all"),
    :shared("/_calls/guide/*"),
    :shared("/_calls/tracking/find"),  // A code works for whoever has it.
    :shared_input("/_calls/answers/give", "document"),  // The catalog is common to all desks.
    :shared_input("/_calls/account/change_password", "new_password"),  // It may be any text.
  ])
}

// The test above lets a `:shared` route send anything. These play a scene twice, changing only a
// secret, and fail if any route then sends an outsider something different.
test "even with its code, neither another desk nor a visitor can tell who a file is or was for"
    with scenarios {
  set_time_limit(5m)
  two_worlds.run(play, worlds => {
    team = staffed_office()
    sita = Applicant { name: "Sita", address: "Sinja", phone: "9841000111" }
    hari = Applicant { name: "Hari", address: "Tila", phone: "9858000222" }
    _ = worlds.secretly_either(
      owner: team.clerk,
      outsiders: [team.anu, anonymous()],
      () => team.clerk.post_call(Server.counter.open(sita, "new_citizenship", [])),
      () => team.clerk.post_call(Server.counter.open(hari, "new_citizenship", [])),
    )

    // This puts secrets in the history too, and leaves each detail different in the two worlds.
    was = viewed(team.clerk, 1).applicant
    correct_applicant(team.clerk, 1, Applicant {
      ..was,
      name: "{was.name} Rai",
      phone: "+977 {was.phone}",
    })

    answer(team.vinod, 1, "verification")
    answer(team.rita, 1, "records", [missing("photos")])
    send_hard_calls(team.chief, [copy team.anu, anonymous()])
  })
}

// This covers the lists and the counts, which privacy.stet doesn't.
test "until a slip is issued, neither another desk nor a visitor can tell what a desk has said"
    with scenarios {
  set_time_limit(5m)
  two_worlds.run(play, worlds => {
    team = staffed_office()
    number = open_file(team.clerk, "Sita", "new_citizenship", "")
    answer(team.vinod, number, "verification")
    objecting = answering(team.rita, number, "records", [missing("photos")])
    clearing = answering(team.rita, number, "records", [])
    _ = worlds.secretly_either(
      owner: team.rita,
      outsiders: [team.anu, anonymous()],
      () => team.rita.post_call(objecting),
      () => team.rita.post_call(clearing),
    )

    send_hard_calls(team.chief, [copy team.anu, anonymous()])
  })
}

test "only the chief officer can tell what someone's email address is" with scenarios {
  set_time_limit(5m)
  two_worlds.run(play, worlds => {
    (chief, (bo, _)) = (signed_in("chief"), invited("bo"))
    _ = worlds.secretly_either(
      owner: chief,
      outsiders: [bo, anonymous()],
      () => chief.post_call(Server.people.invite("Ann", "ann@example.com", :officer)),
      () => chief.post_call(Server.people.invite("Ann", "amy@example.com", :officer)),
    )

    chief.send(Server.sample.load())
    _ = open_file(chief, "Sita", "passport", "")
    send_hard_calls(chief, [bo, anonymous()])
  })
}

// Has each outsider send the calls whose arguments two_worlds can't make up, about the first file.
fn send_hard_calls(chief: TestClient, outsiders: [TestClient]) {
  visit = viewed(chief, 1).visit
  code = code_of(chief, 1)
  slip = Slip { objections: [], in_hand: [], steps: [] }
  question = Question { visit, objection: missing("photos"), standing: :stands, rewordings: [] }
  basis = Basis { visit, desk: "records", earlier: none, carried: [], refused: [] }
  for outsider in outsiders {
    _ = outsider.post_call(Server.tracking.find(code))
    _ = outsider.post_call(Server.services.add(Service { name: "Visa", desks: ["records"] }))
    for call in [
      Server.sample.load(),
      Server.counter.correct_papers(Seen.of(visit), ["photos"]),
      Server.counter.send_back(Seen.of(Returning { visit, slip })),
      Server.counter.take_in(Seen.of(visit), []),
      Server.counter.complete(Seen.of(visit)),
      Server.consent.decide(Seen.of(question), true),
      Server.answers.give(Seen.of(basis), [missing("photos")], told: [:stands]),
    ] {
      _ = outsider.post_call(call)
    }
  }
}

// What a clerk may use comes after `except`, so that a route that's added later is refused too.
const not_for_clerks = """
  /_calls/* except /_calls/account/* /_calls/reset/* /_calls/session /_calls/sign_out
  /_calls/catalog/all /_calls/counter/* /_calls/files/* /_calls/register/* /_calls/printouts/*
  /_calls/tracking/* /_calls/guide/*
  """

// This is called for each of two desk officers, on one server. Each has a desk of their own, with a
// file that goes only there.
fn set_up_users(name: Str) -> Customer {
  ((officer, officer_id), (signed_out, _), chief) =
    (invited(name), invited("old-{name}"), signed_in("chief"))
  expect signed_out.post("/_calls/sign_out", "").status() == 204
  ((clerk, _), (leaver, leaver_id)) =
    (invited("clerk-{name}", :clerk), invited("left-{name}", :clerk))

  service = add_service(chief, name, [officer_id, leaver_id])
  sita = Applicant { name: "Sita {name}" }
  number = chief.send(Server.counter.open(sita, service.id, service.details.documents))
  phoned = Edit.of(sita, Applicant { ..sita, phone: "Ask for {name}" })
  _ = chief.send(Server.counter.correct_applicant(number, phoned))
  object_to(officer, number)
  chief.send(returning(chief, number))
  take_in(chief, number, "")
  object_to(officer, number)

  Customer {
    people: [officer],
    staff: [copy chief, copy clerk],  // They may see every file.
    staff_only: [
      "/_calls/counter/* /_calls/consent/* /_calls/printouts/*",
      "/_calls/people/* /_calls/report/* /_calls/sample/* /_calls/catalog/update_office",
      "/_calls/places/* /_calls/documents/* /_calls/desks/* /_calls/services/*",
    ],
    refused: [(signed_out, "/_calls/account/me"), (clerk, not_for_clerks)],
    leavers: [(leaver, chief.new_call(Server.people.set_disabled(leaver_id, true)))],
  }
}

// Lists a service with two documents and one desk. The test takes any text with `name` in it for a
// secret, so it's left off the documents, which every desk may ask for.
fn add_service(chief: TestClient, name: Str, officers: Ids) -> Entry<Service> {
  place = chief.send(Server.places.add(Place { name: "Ward {name}" }))
  papers: Ids = ["Birth", "Photo"].map(title => {
    chief.send(Server.documents.add(Document { name: "{title} {name.first_bytes(1)}", place }))
  })

  letter = Document { name: "Letter {name.first_bytes(1)}", place, requires: papers }
  _ = chief.send(Server.documents.add(letter))

  first = Desk { name: "Table {name}", officers }
  desk = chief.send(Server.desks.add(first))
  _ = chief.send(Server.desks.update(desk, Edit.of(first, Desk { ..first, name: "Desk {name}" })))

  details = Service { name: "Card {name}", documents: papers, desks: [desk] }
  Entry { id: chief.send(Server.services.add(details)), details }
}

fn object_to(officer: TestClient, number: Int) {
  shown = officer.send(Server.files.get(number))
  objections = [missing(shown.papers[0].id), faulty(shown.papers[1].id)]
  sheet = officer.send(Server.answers.sheet(number, shown.desks[0].id))
  officer.send(Server.answers.give(Seen.of(sheet.basis), objections, told: [:stands, :stands]))
}
