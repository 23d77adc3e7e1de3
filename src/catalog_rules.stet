// The rules about the catalog, which state.stet applies to every change.
import server/saved_state { Checks }
import ./requirements
import ./state { State }

// The catalog is small and seldom changes, so all of it is checked when any of it does.
pub fn check_whole(before: State, after: State, edit checks: Checks) {
  has_same_staff = after.names.all_changes(before.names, (_, _, _) => false)
  if has_same_staff and is_unchanged(before, after) { return }

  documents = after.documents.all().to_map()
  has_circle = documents.any((id, _) => requirements.requires_itself(documents, id))
  checks.guard_rule("no document requires itself", not has_circle)
  checks.guard_rule("whatever the catalog refers to exists", references_exist(after))
}

pub fn is_unchanged(before: State, after: State) -> Bool {
  after.office == before.office
    and after.places.all_changes(before.places, (_, _, _) => false)
    and after.documents.all_changes(before.documents, (_, _, _) => false)
    and after.desks.all_changes(before.desks, (_, _, _) => false)
    and after.services.all_changes(before.services, (_, _, _) => false)
}

fn references_exist(db: State) -> Bool {
  from_documents = db.documents.all().values().all(document => {
    is_listed(db, document.place, document.requires)
      and (document.correction.map(it => is_listed(db, it.place, it.requires)) else true)
  })

  from_services = db.services.all().values().all(service => {
    service.documents.all(id => db.documents.has(id)) and service.desks.all(id => db.desks.has(id))
  })

  from_desks = db.desks.all().values().all(desk => desk.officers.all(id => db.names.has(id)))

  from_office = db.office.place.map(id => db.places.has(id)) else true

  from_documents and from_services and from_desks and from_office
}

fn is_listed(db: State, place: Str, documents: [Text]) -> Bool {
  db.places.has(place) and documents.all(id => db.documents.has(id))
}
