// The kinds of document, where each is issued or corrected, and which others that takes.
import calls { Edit, Seen }
import server/backend { Tx, User }
import /share/entries { Document, Entry }
import ./access
import ./catalog { check_free_in_both_languages }
import ./places
import ./requirements
import ./state { State }

// allow(mass-assignment): the chief officer sets every field.
export mutation add(user: User, edit db: State, edit tx: Tx, document: Document) -> Text {
  access.permit(user, :edit_catalog)
  id = tx.new_id()
  save(edit db, id, document)
  id
}

// allow(mass-assignment): the chief officer sets every field.
export mutation update(user: User, edit db: State, id: Text, change: Edit<Document>) -> Document {
  access.permit(user, :edit_catalog)
  document = change.over(find(db, id))
  save(edit db, id, document)
  document
}

// allow(mass-assignment): it's only compared.
export mutation remove(user: User, edit db: State, seen: Seen<Entry<Document>>) {
  access.permit(user, :edit_catalog)
  id = seen.value.id
  seen.check_unchanged(Entry { id, details: find(db, id) })
  check_is_unused(db, id)
  db.documents.remove(id)
}

pub fn find(db: State, id: Str) -> Document {
  db.documents.get(id) else fail calls.not_found("That document has been removed from the catalog.")
}

pub fn check_all_exist(db: State, ids: [Text]) {
  if not ids.all(id => db.documents.has(id)) {
    fail calls.invalid("One of those documents has been removed from the catalog.")
  }
}

fn save(edit db: State, id: Str, document: Document) {
  check_free_in_both_languages(
    db.documents.all().to_list(),
    id,
    document,
    it => (it.name, it.nepali_name),
  )
  places.check_is_listed(db, document.place, "place")
  check_all_exist(db, document.requires)
  if document.correction is some(correction) {
    places.check_is_listed(db, correction.place, "correction.place")
    check_all_exist(db, correction.requires)
  }

  check_no_circle(db, id, document)
  db.documents.put(id, document)
}

fn check_no_circle(db: State, id: Str, document: Document) {
  if document.requires.has(id) {
    fail calls.invalid("A document can't be needed to get itself.")
  }

  to_correct = document.correction?.requires else []
  if to_correct.has(id) {
    fail calls.invalid(
      "A document can't be listed for its own correction. The faulty copy is always shown."
    )
  }

  saved = db.documents.all().to_map()
  for required in document.requires + to_correct {
    if not requirements.all_for(saved, :either, required).has(id) { continue }

    already = "“{find(db, required).name}” already needs “{document.name}”"
    if document.requires.has(required) and requirements.all_for(saved, :issuing, required).has(id) {
      fail calls.invalid("{already}, so nobody could get either.")
    }

    fail calls.invalid("{already}, to be issued or corrected, so that would make a circle.")
  }
}

fn check_is_unused(db: State, id: Str) {
  if db.files.count_by(it => it.document, id) > 0 {
    fail calls.invalid("It can't be removed, since a file names it.")
  }

  if db.documents.all().values().first_where(it => it.requires.has(id)) is some(other) {
    fail calls.invalid("It can't be removed, since it's needed to get “{other.name}”.")
  }

  if db.documents.all().values().first_where(it => it.correction?.requires.has(id) == true)
      is some(other) {
    fail calls.invalid("It can't be removed, since it's needed to correct “{other.name}”.")
  }

  if db.services.all().values().first_where(it => it.documents.has(id)) is some(service) {
    fail calls.invalid("It can't be removed, since “{service.name}” asks for it.")
  }
}
