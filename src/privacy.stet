// Proves that a desk officer learns nothing from asking for a file that isn't theirs, not even from
// a refusal. Nothing calls this. The lists of files are left to access.tests.
import calls { CallError }
import error
import server/backend { User }
import server/private_rows { Private }
import /share/entries { DeskId }
import ./access
import ./answers { Sheet }
import ./files { FileView }
import ./printouts { PrintedSlip, Receipt }
import ./state { Cover, Event, State }

// Every query that takes a file's number, and the functions that all others get its applicant's
// details from.
pub type Request = view | sheet(DeskId) | receipt | slip(u32) | cover | private_details(Int)

type Reply =
  | view(FileView)
  | sheet(Sheet)
  | receipt(Receipt)
  | slip(PrintedSlip)
  | cover(Cover)
  | private_details(List<Text>)
  | refused(CallError)
  | failed(error.Error)

fn reply_to(user: User, db: State, number: Int, request: Request) -> Reply {
  granted(user, db, number, request) catch failure {
    match failure {
      CallError(refusal) => :refused(refusal)
      error.Error(fault) => :failed(fault)
    }
  }
}

fn granted(user: User, db: State, number: Int, request: Request) -> Reply {
  match request {
    :view => :view(files.get(user, db, number))
    :sheet(desk) => :sheet(answers.sheet(user, db, number, desk))
    :receipt => :receipt(printouts.receipt(user, db, number))
    :slip(slip_number) => :slip(printouts.slip(user, db, number, slip_number))
    :cover => :cover(access.cover(db, user, number))
    :private_details(position) =>
      :private_details(access.private_details(db, user, number, position))
  }
}

// `access.cover` is the only way to an applicant's present details. Whichever file it's asked for,
// it makes no difference who a hidden one is for.
pub fn hides_the_applicant(
  user: User,
  edit db: State,
  hidden: Int,
  other: Private<Cover>,
  asked: Int,
) -> ProofOnly<Bool> fails nothing {
  claim result

  spec is_theirs = access.is_open_to(db, user, hidden)
  before = reply_to(user, db, asked, :cover)
  db.applicants.put(hidden, other)
  after = reply_to(user, db, asked, :cover)
  proof_only(is_theirs or identical(before, after))
}

// The same goes for `access.private_details`, and the earlier details in a hidden file's history.
pub fn hides_the_corrections(
  user: User,
  edit db: State,
  hidden: (Int, Int),
  other: Event,
  asked: (Int, Int),
) -> ProofOnly<Bool> fails nothing {
  claim result

  spec is_theirs = access.is_open_to(db, user, hidden.0)
  before = reply_to(user, db, asked.0, :private_details(asked.1))
  db.history.put(hidden, other)
  after = reply_to(user, db, asked.0, :private_details(asked.1))
  proof_only(is_theirs or identical(before, after))
}

// A hidden file is refused in just the way that it would be if it didn't exist.
pub fn hides_the_file(user: User, edit db: State, hidden: Int, request: Request) -> ProofOnly<Bool>
    fails nothing {
  claim result

  spec is_theirs = access.is_open_to(db, user, hidden)
  before = reply_to(user, db, hidden, request)
  db.files.remove(hidden)
  db.applicants.remove(hidden)
  after = reply_to(user, db, hidden, request)
  proof_only(is_theirs or identical(before, after))
}
