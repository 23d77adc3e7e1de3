// What a clerk prints for an applicant: a receipt, or one of the file's slips.
import calls
import server/backend { User }
import /share/applicant { Applicant }
import /share/entries { Document, Office, Service }
import /share/objections { Slip }
import ./access
import ./account { name_at_the_time }
import ./case_file { CaseFile }
import ./documents
import ./history
import ./state { State, documents_named }

pub data Heading {
  office: Office,
  number: Int,
  applicant: Applicant,
  service: Service,
  code: Text,
  at: Moment,
}

fn Heading.new(db: State, user: User, number: Int, file: CaseFile, at: Moment) -> Heading {
  cover = access.cover(db, user, number)
  Heading {
    office: db.office,
    number,
    applicant: cover.applicant,
    service: file.service,
    code: cover.code,
    at,
  }
}

pub data Receipt { heading: Heading, papers: List<Document> }

export query receipt(user: User, db: State, number: Int) -> Receipt {
  file = access.file_to(db, user, :work_counter, number)
  held = documents_named(file).filter(id => file.holds(id))
  Receipt {
    heading: Heading(db, user, number, file, history.last_arrival(db, number)),
    papers: held.map(id => documents.find(db, id)),
  }
}

// A slip is current until the applicant comes back or the file is closed.
pub data PrintedSlip { heading: Heading, slip: Slip, issued_by: Text, is_current: Bool }

// A file's slips are numbered from 1.
export query slip(user: User, db: State, number: Int, slip_number: u32) -> PrintedSlip {
  file = access.file_to(db, user, :work_counter, number)
  issued = file.slips.get(Int(slip_number) - 1) else fail calls.not_found("There's no such slip.")
  PrintedSlip {
    heading: Heading(db, user, number, file, issued.at),
    slip: issued.slip,
    issued_by: name_at_the_time(db, issued.by, issued.by_name),
    is_current: file.status is :returned and Int(slip_number) == file.slips.size,
  }
}
