// Saving a file together with the line of history that says what was done.
import server/backend { Tx }
import server/private_rows { Private }
import ./account { name_of }
import ./case_file { CaseFile }
import ./state { Event, State }

// The summaries of the lines that bring a file's papers in. Saved lines are found by these words,
// so they can't be changed.
pub const opened = "Opened the file"
pub const came_back = "The applicant came back"

// When the file was opened, or last taken back in.
pub fn last_arrival(db: State, number: Int) -> Moment {
  for row in db.history.all().under(number).reversed() {
    line = row.value()
    if line.summary == opened or line.summary == came_back { return line.at }
  }

  panic("a file's history begins with its opening")
}

pub fn save(
  edit db: State,
  tx: Tx,
  number: Int,
  file: CaseFile,
  summary: Str,
  details: [Text] = [],
) {
  db.files.put(number, file)
  record(edit db, tx, number, summary, details)
}

pub fn record(
  edit db: State,
  tx: Tx,
  number: Int,
  summary: Str,
  details: [Text] = [],
  private_details: Private<List<Text>>? = none,
) {
  event = Event {
    summary,
    details,
    private_details,
    by: tx.user_id,
    by_name: name_of(db, tx.user_id),
    at: tx.now,
  }

  db.history.insert((number, db.history.count_under(number)), event)
}
