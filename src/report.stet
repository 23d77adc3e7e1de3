// The chief officer's figures: how often people are sent back, for what, and where files wait.
import server/backend { User }
import /share/roles { Role }
import ./access
import ./state { State }

pub data Tally { key name: Text, files: Int }

// `completed` counts the files that were returned never, once, and twice or more. The other lists
// begin with the largest.
pub data Report { completed: [Int; 3], objected: List<Tally>, waiting: List<Tally> }

export query get(user: User, db: State) -> Report {
  claim if succeeds { user.role >= Role.chief.rank() }

  access.permit(user, :read_report)
  Report {
    completed: [completed_after(db, 0), completed_after(db, 1), completed_after(db, 2)],
    objected: largest_first(objected(db)),
    waiting: largest_first(waiting(db, user)),
  }
}

fn completed_after(db: State, returns: Int) -> Int {
  db.files.count_by(it => it.completed_after, returns)
}

fn objected(db: State) -> List<Tally> {
  tallies = db.documents.all().map(row => Tally {
    name: row.value().name,
    files: db.files.count_by(it => it.returned_for, row.key()),
  })

  tallies.filter(tally => tally.files > 0)
}

fn waiting(db: State, user: User) -> List<Tally> {
  numbers = access.file_numbers(db, user, :in_office)
  awaited = numbers.flat_map(number => access.file(db, user, number).waiting_desks())
  db.desks.all()
    .to_list()
    .map(((id, desk)) => Tally { name: desk.name, files: awaited.count(it => it == id) })
}

fn largest_first(tallies: [Tally]) -> List<Tally> {
  tallies.sorted_by(tally => (-tally.files, tally.name[..]))
}
