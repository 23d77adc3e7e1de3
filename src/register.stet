// The lists of files: the whole register, and those that are waiting for one person.
import fields
import text_search
import unicode
import extra/data_table { Query, ServerPage }
import server/backend { User }
import /share/entries { DeskId }
import /share/stages { Stage }
import ./access
import ./case_file { CaseFile, Status }
import ./desks
import ./digits { digits_in }
import ./state { State }

pub data Row {
  key number: Int,
  name: Text,
  address: Text,
  phone: Text,
  service: Text,
  stage: Stage,
  returns: Int,
  since: Moment,
}

pub Row is fields.Fields

fn Row.new(db: State, user: User, number: Int, file: CaseFile) -> Row {
  applicant = access.cover(db, user, number).applicant
  Row {
    number,
    name: applicant.name,
    address: applicant.address,
    phone: applicant.phone,
    service: file.service.name,
    stage: file.stage(),
    returns: file.slips.size,
    since: file.since,
  }
}

pub type Shelf = open | closed

table statuses(shelf: Shelf) -> List<Status> {
  :open   => [:in_office, :returned]
  :closed => [:completed, :withdrawn]
}

export query list(user: User, db: State, shelf: Shelf, query: Query) -> ServerPage<Row> {
  (search, stages) = (Search(query), query.filter_values("stage"))
  var rows = List<Row>()
  for number in statuses(shelf).flat_map(status => access.file_numbers(db, user, status)) {
    row = Row(db, user, number, access.file(db, user, number))
    if search.finds(row) and (stages.is_empty() or stages.has(row.stage.name)) { rows.push(row) }
  }

  sort(edit rows, query.order("-number"))
  query.page_of(rows)
}

// `digits` joins up a phone number that was typed with spaces. It can't come from `words`, which
// leaves out repeats.
type Search { words: List<Text>, digits: Text }

fn Search.new(query: Query) -> Search {
  numbers = unicode.words(query.search).filter(has_no_letters)
  Search { words: query.search_words(), digits: digits_in(numbers.join("")) }
}

// A file's number has to match in full, and so do four digits of a phone number at least.
// Otherwise a search for file 1 would find nearly everyone.
fn Search.finds(self, row: Row) -> Bool {
  @words.all(word => {
    word == "{row.number}"
      or (has_no_letters(word) and (has_phone(row, @digits) or has_phone(row, digits_in(word))))
      or text_search.contains("{row.name} {row.address} {row.service}", word)
  })
}

fn has_phone(row: Row, digits: Str) -> Bool {
  digits.size >= 4 and digits_in(row.phone).contains(digits)
}

fn has_no_letters(word: Str) -> Bool { not word.chars.any(unicode.is_letter) }

fn sort(edit rows: List<Row>, order: data_table.Sort) {
  match order.field {
    "name" => rows.sort_by(row => (unicode.name_key(row.name), row.number))
    "service" => rows.sort_by(row => (unicode.name_key(row.service), row.number))
    "stage" => rows.sort_by(row => (Int(row.stage), row.number))
    "returns" => rows.sort_by(row => (row.returns, row.number))
    "since" => rows.sort_by(row => (row.since, row.number))
    else => rows.sort_by(row => row.number)
  }

  if order.is_descending { rows.reverse() }
}

pub data DeskQueue { key id: DeskId, name: Text, rows: List<Row> }

// Each list begins with whoever has waited longest, and is none if it isn't this user's job.
pub data Work {
  in_office: List<Stage>,
  to_decide: List<Row>?,
  at_counter: List<Row>?,
  desks: List<DeskQueue>,
}

export query my_work(user: User, db: State) -> Work {
  numbers = access.file_numbers(db, user, :in_office)
  files = numbers.map(number => (number, access.file(db, user, number))).sorted_by(it => it.1.since)
  my_desks = db.desks.all().keys().filter(desk => access.sits_at(db, user, desk))
  to_decide = rows_where(db, user, files, file => not file.awaiting_consent().is_empty())
  at_counter =
    rows_where(db, user, files, file => file.stage() is :ready_to_return | :ready_to_complete)
  Work {
    in_office: files.map(it => it.1.stage()),
    to_decide: if access.may(user, :give_consent) { to_decide } else { none },
    at_counter: if access.may(user, :work_counter) { at_counter } else { none },
    desks: my_desks.map(id => DeskQueue {
      id,
      name: desks.find(db, id).name,
      rows: rows_where(db, user, files, file => file.waiting_desks().has(id)),
    }),
  }
}

fn rows_where(
  db: State,
  user: User,
  files: [(Int, CaseFile)],
  is_wanted: fn(CaseFile) -> Bool,
) -> List<Row> {
  files.filter_map(((number, file)) => if is_wanted(file) {
    Row(db, user, number, file)
  } else {
    none
  })
}
