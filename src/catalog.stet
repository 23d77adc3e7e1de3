// The chief officer's catalog, which all the staff read.
import calls
import unicode
import server/backend { User }
import /share/entries { Entry, Place }
import ./state { State }

// Each list is in alphabetical order.
pub data Catalog { places: List<Entry<Place>> }

export query all(_user: User, db: State) -> Catalog {
  Catalog { places: by_name(db.places.all().to_list(), place => place.name) }
}

fn by_name<T: Owned + Copy>(rows: [(Text, T)], name_of: fn(T) -> Text) -> List<Entry<T>> {
  entries = rows.map(((id, details)) => Entry { id, details })
  entries.sorted_by(entry => unicode.name_key(name_of(entry.details)))
}

// Refuses a name that differs only in its capitals or its spacing from that of another row.
pub fn check_name_is_free<T>(rows: [(Text, T)], id: Str, name: Str, name_of: fn(T) -> Text) {
  key = unicode.name_key(name)
  if rows.any(((other_id, other)) => other_id != id and unicode.name_key(name_of(other)) == key) {
    fail calls.invalid("That name is already on the list.", field: "name")
  }
}
