// A small office and one of its files, as plain values, for tests that need no server.
import /share/entries { Correction, Desk, Document, Place, Service }
import /share/objections { Objection }
import ../case_file { CaseFile }
import ../procedure
import ../state { State }
import ./values { ids, missing }

pub const at = Moment.epoch()

pub fn small_office() -> State {
  var db = State {}
  db.places.put("ward", Place { name: "Ward office" })
  db.documents.put("birth", Document { name: "Birth", place: "ward" })
  db.documents.put("letter", Document { name: "Letter", place: "ward", requires: ["birth"] })
  db.documents.put("permit", Document { name: "Permit", place: "ward", requires: ["letter"] })
  db.documents.put("photo", Document { name: "Photo", place: "ward" })
  correction = Correction { place: "ward", requires: ["letter"], advice: "Ask for the clerk." }
  db.documents.put("visa", Document { name: "Visa", place: "ward", correction })
  for name in ["Ram", "Anu", "Clerk", "Chief"] { db.names.put(name.lower_ascii(), name) }
  for (desk, officer) in [("records", "ram"), ("accounts", "anu")] {
    db.desks.put(desk, Desk { name: desk, officers: [officer] })
  }

  db.services.put("card", Service {
    name: "Card",
    documents: ["letter"],
    desks: ["records", "accounts"],
  })

  db
}

// A file for the desks "records" and "accounts", with a birth certificate in it.
pub fn new_file() -> CaseFile {
  service = Service { name: "Card", documents: ids("birth letter"), desks: ids("records accounts") }
  CaseFile { service, since: at, new_papers: ids("birth") }
}

// Records makes these objections, and Accounts clears the file.
pub fn answered(take file: CaseFile, objections: [Objection]) -> CaseFile {
  procedure.answer(edit file, "records", objections, "ram", "Ram", at)
  procedure.answer(edit file, "accounts", [], "anu", "Anu", at)
  file
}

pub fn objected() -> CaseFile { answered(new_file(), [missing("letter")]) }

pub fn returned(take file: CaseFile) -> CaseFile {
  _ = procedure.send_back(edit file, small_office().sources(), "clerk", "Clerk", at)
  file
}

pub fn back_with(take file: CaseFile, papers: Str) -> CaseFile {
  procedure.take_in(edit file, ids(papers), at)
  file
}

// A file that was returned for a missing letter, and has come back with these papers.
pub fn second_visit(papers: Str) -> CaseFile { back_with(returned(objected()), papers) }
