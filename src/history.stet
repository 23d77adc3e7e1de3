// Saving a file together with the line of history that says what was done.
import server/backend { Tx }
import server/private_rows { Private }
import ./account { name_of }
import ./case_file { CaseFile }
import ./state { Event, State }

pub fn save(
  edit db: State,
  tx: Tx,
  number: Int,
  file: CaseFile,
  summary: Str,
  details: [Text] = [],
) {
  db.files.put(number, file)
  record(edit db, tx, number, summary, details)
}

pub fn record(
  edit db: State,
  tx: Tx,
  number: Int,
  summary: Str,
  details: [Text] = [],
  private_details: Private<List<Text>>? = none,
) {
  event = Event {
    summary,
    details,
    private_details,
    by: tx.user_id,
    by_name: name_of(db, tx.user_id),
    at: tx.now,
  }

  db.history.insert((number, db.history.count_under(number)), event)
}
