// The chief officer's catalog, which all the staff read.
import calls { Edit }
import unicode
import server/backend { User }
import /share/entries { Desk, Document, Entry, Office, Place, Service }
import /share/words { Name, in_nepali }
import ./access
import ./places
import ./state { State }

// Each list is in alphabetical order.
pub data Catalog {
  may_edit: Bool,
  office: Office,
  places: List<Entry<Place>>,
  documents: List<Entry<Document>>,
  desks: List<Entry<Desk>>,
  services: List<Entry<Service>>,
  staff: List<Entry<Name>>,
}

export query all(user: User, db: State) -> Catalog {
  Catalog {
    may_edit: access.may(user, :edit_catalog),
    office: db.office,
    places: by_name(db.places.all().to_list(), place => place.name),
    documents: by_name(db.documents.all().to_list(), document => document.name),
    desks: by_name(db.desks.all().to_list(), desk => desk.name),
    services: by_name(db.services.all().to_list(), service => service.name),
    staff: by_name(db.names.all().to_list(), name => name),
  }
}

// allow(mass-assignment): the chief officer sets every field.
export mutation update_office(user: User, edit db: State, change: Edit<Office>) -> Office {
  access.permit(user, :edit_catalog)
  office = change.over(db.office)
  if office.place is some(id) { places.check_is_listed(db, id, "place") }
  db.office = office
  db.office
}

pub fn by_name<T: Owned + Copy>(rows: [(Text, T)], name_of: fn(T) -> Text) -> List<Entry<T>> {
  entries = rows.map(((id, details)) => Entry { id, details })
  entries.sorted_by(entry => key_of(name_of(entry.details)))
}

// Refuses a name that differs only in its capitals or its spacing from that of another row.
pub fn check_name_is_free<T>(rows: [(Text, T)], id: Str, name: Str, name_of: fn(T) -> Text) {
  key = key_of(name)
  if rows.any(((other_id, other)) => other_id != id and key_of(name_of(other)) == key) {
    fail calls.invalid("That name is already on the list.", field: "name")
  }
}

// The same for something that applicants read about, which has a Nepali name too. Earlier builds
// saved Nepali names that clash, so this isn't one of the store's invariants.
pub fn check_free_in_both_languages<T>(
  rows: [(Text, T)],
  id: Str,
  row: T,
  names_of: fn(T) -> (Text, Text),
) {
  (name, nepali_name) = names_of(row)
  check_name_is_free(rows, id, name, other => names_of(other).0)

  key = key_of(in_nepali(name, nepali_name))
  for (other_id, other) in rows {
    (other_name, other_nepali_name) = names_of(other)
    if other_id != id and key_of(in_nepali(other_name, other_nepali_name)) == key {
      fail calls.invalid(
        "A Nepali page would name this the same as “{other_name}”. Give it a Nepali name of its own.",
        field: "nepali_name",
      )
    }
  }
}

// A browser draws any run of spaces as one.
fn key_of(name: Str) -> Text { unicode.name_key(unicode.words(name).join(" ")) }
