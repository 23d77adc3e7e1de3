// The office that most scenes start from, and changes to its catalog. src/sample.stet has its ids.
import calls { Edit, ExportCall }
import server/scenarios { TestClient }
import /share/entries { Correction, Desk, Document, Entry, Office }
import ../catalog
import ../desks
import ../documents
import ../sample
import ./accounts { invited, signed_in }

// The chief officer sits at every desk, and so can play every part.
pub fn chief_with_sample() -> TestClient {
  chief = signed_in("chief")
  chief.send(Server.sample.load())
  chief
}

// Vinod sits at Verification, Rita at Records and Anu at Accounts. Kamala is the clerk.
pub data Team {
  chief: TestClient,
  clerk: TestClient,
  vinod: TestClient,
  rita: TestClient,
  anu: TestClient,
}

pub fn staffed_office() -> Team {
  chief = chief_with_sample()
  Team {
    clerk: invited("kamala", :clerk).0,
    vinod: seated(chief, "vinod", "verification"),
    rita: seated(chief, "rita", "records"),
    anu: seated(chief, "anu", "accounts"),
    chief,
  }
}

// The desks that a duplicate goes to.
pub table Seat | title: Str | officer: Str {
  records      | "Records"  | "rita"
  accounts     | "Accounts" | "anu"
}

pub fn officer_at(team: Team, seat: Seat) -> TestClient {
  if seat is :records { team.rita } else { team.anu }
}

// Invites a desk officer, who replaces whoever sat at that desk.
pub fn seated(chief: TestClient, name: Str, desk_id: Str) -> TestClient {
  (officer, id) = invited(name)
  seat(chief, id, desk_id)
  officer
}

pub fn seat(chief: TestClient, id: Str, desk_id: Str) {
  desk =
    (chief.send(Server.catalog.all()).desks.first_where(it => it.id == desk_id) else never).details
  _ = chief.send(Server.desks.update(desk_id, Edit.of(desk, Desk { ..desk, officers: [id] })))
}

pub fn entry_for(chief: TestClient, id: Str) -> Entry<Document> {
  chief.send(Server.catalog.all()).documents.first_where(it => it.id == id) else never
}

pub fn edit_document(chief: TestClient, id: Str, change: fn(edit Document)) {
  was = entry_for(chief, id).details
  var now = copy was
  change(edit now)
  _ = chief.send(Server.documents.update(id, Edit.of(was, now)))
}

pub fn set_correction(chief: TestClient, id: Str, correction: Correction?) {
  edit_document(chief, id, it => { it.correction = correction })
}

pub fn choosing(client: TestClient, place: Text?) -> ExportCall<Office> {
  was = client.send(Server.catalog.all()).office
  Server.catalog.update_office(Edit.of(was, Office { ..was, place }))
}

pub fn choose_office(client: TestClient, place: Text?) { _ = client.send(choosing(client, place)) }

// The last build without corrections saved these. Its chief officer loaded the sample, opened a
// file for a duplicate with all four papers, found no seal on the recommendation, and returned it.
pub const earlier_data = embed "../fixtures/before_corrections/"
