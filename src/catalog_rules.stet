// The rules about the catalog, which state.stet applies to every change.
import server/saved_state { Checks }
import ./requirements
import ./state { State }

// The catalog is small and seldom changes, so all of it is checked when any of it does.
pub fn check_whole(before: State, after: State, edit checks: Checks) {
  if is_unchanged(before, after) { return }

  documents = after.documents.all().to_map()
  has_circle = documents.any((id, _) => requirements.requires_itself(documents, id))
  checks.guard_rule("no document requires itself", not has_circle)
  checks.guard_rule("whatever the catalog refers to exists", references_exist(after))
}

pub fn is_unchanged(before: State, after: State) -> Bool {
  after.places.all_changes(before.places, (_, _, _) => false)
    and after.documents.all_changes(before.documents, (_, _, _) => false)
}

fn references_exist(db: State) -> Bool {
  db.documents.all().values().all(document => {
    db.places.has(document.place) and document.requires.all(id => db.documents.has(id))
  })
}
