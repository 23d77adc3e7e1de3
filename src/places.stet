// The places that issue and correct documents.
import calls { Edit, Seen }
import server/backend { Tx, User }
import /share/entries { Entry, Place }
import ./access
import ./catalog { check_free_in_both_languages }
import ./state { State }

// allow(mass-assignment): the chief officer sets every field.
export mutation add(user: User, edit db: State, edit tx: Tx, place: Place) -> Text {
  access.permit(user, :edit_catalog)
  id = tx.new_id()
  save(edit db, id, place)
  id
}

// allow(mass-assignment): the chief officer sets every field.
export mutation update(user: User, edit db: State, id: Text, change: Edit<Place>) -> Place {
  access.permit(user, :edit_catalog)
  place = change.over(find(db, id))
  save(edit db, id, place)
  place
}

// allow(mass-assignment): it's only compared.
export mutation remove(user: User, edit db: State, seen: Seen<Entry<Place>>) {
  access.permit(user, :edit_catalog)
  id = seen.value.id
  seen.check_unchanged(Entry { id, details: find(db, id) })
  if db.documents.all().values().first_where(it => it.place == id) is some(document) {
    fail calls.invalid("It can't be removed, since it issues “{document.name}”.")
  }

  if db.documents.all().values().first_where(it => it.correction?.place == id) is some(document) {
    fail calls.invalid("It can't be removed, since it corrects “{document.name}”.")
  }

  if db.office.place == id {
    fail calls.invalid("It can't be removed, since it's chosen as this office.")
  }

  db.places.remove(id)
}

// `field` is the one in the form where the place was chosen.
pub fn check_is_listed(db: State, id: Str, field: Str) {
  if not db.places.has(id) {
    fail calls.invalid("Choose a place that's on the list.", field: field)
  }
}

fn find(db: State, id: Str) -> Place {
  db.places.get(id) else fail calls.not_found("That place has been removed.")
}

fn save(edit db: State, id: Str, place: Place) {
  check_free_in_both_languages(
    db.places.all().to_list(),
    id,
    place,
    it => (it.name, it.nepali_name),
  )
  db.places.put(id, place)
}
