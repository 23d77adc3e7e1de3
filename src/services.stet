// What people apply for, the documents that they bring for it, and the desks that have to answer.
import calls { Edit, Seen }
import server/backend { Tx, User }
import /share/entries { Entry, Service }
import ./access
import ./catalog { check_free_in_both_languages }
import ./documents
import ./state { State }

// allow(mass-assignment): the chief officer sets every field.
export mutation add(user: User, edit db: State, edit tx: Tx, service: Service) -> Text {
  access.permit(user, :edit_catalog)
  id = tx.new_id()
  save(edit db, id, service)
  id
}

// allow(mass-assignment): the chief officer sets every field.
export mutation update(user: User, edit db: State, id: Text, change: Edit<Service>) -> Service {
  access.permit(user, :edit_catalog)
  service = change.over(find(db, id))
  save(edit db, id, service)
  service
}

// A file keeps its own copy of its service, so nothing depends on this row.
// allow(mass-assignment): it's only compared.
export mutation remove(user: User, edit db: State, seen: Seen<Entry<Service>>) {
  access.permit(user, :edit_catalog)
  id = seen.value.id
  seen.check_unchanged(Entry { id, details: find(db, id) })
  db.services.remove(id)
}

pub fn find(db: State, id: Str) -> Service {
  db.services.get(id) else fail calls.not_found("That service is no longer offered.")
}

fn save(edit db: State, id: Str, service: Service) {
  check_free_in_both_languages(
    db.services.all().to_list(),
    id,
    service,
    it => (it.name, it.nepali_name),
  )
  documents.check_all_exist(db, service.documents)
  if service.desks.is_empty() {
    fail calls.invalid("Choose at least one desk.", field: "desks")
  }

  if not service.desks.all(desk => db.desks.has(desk)) {
    fail calls.invalid("One of those desks has been removed.")
  }

  db.services.put(id, service)
}
