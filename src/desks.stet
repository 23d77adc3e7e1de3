// The desks that look at files, and who sits at each.
import calls { Edit, Seen }
import server/backend { Tx, User }
import /share/entries { Desk, Entry }
import ./access
import ./account { name_of }
import ./catalog { check_name_is_free }
import ./state { State }

// allow(mass-assignment): the chief officer sets every field.
export mutation add(user: User, edit db: State, edit tx: Tx, desk: Desk) -> Text {
  access.permit(user, :edit_catalog)
  id = tx.new_id()
  save(edit db, tx, id, desk)
  id
}

// allow(mass-assignment): the chief officer sets every field.
export mutation update(
  user: User,
  edit db: State,
  edit tx: Tx,
  id: Text,
  change: Edit<Desk>,
) -> Desk {
  access.permit(user, :edit_catalog)
  desk = change.over(find(db, id))
  save(edit db, tx, id, desk)
  desk
}

// allow(mass-assignment): it's only compared.
export mutation remove(user: User, edit db: State, seen: Seen<Entry<Desk>>) {
  access.permit(user, :edit_catalog)
  id = seen.value.id
  seen.check_unchanged(Entry { id, details: find(db, id) })
  check_is_unused(db, id)
  db.desks.remove(id)
}

pub fn find(db: State, id: Str) -> Desk {
  db.desks.get(id) else fail calls.not_found("That desk has been removed.")
}

// For someone who has left, so that the chief officer sees which desks now have nobody.
pub fn unseat(edit db: State, user_id: Str) {
  for id in db.desks.all().keys() {
    desk = find(db, id)
    db.desks.put(id, Desk { ..desk, officers: desk.officers.filter(other => other != user_id) })
  }
}

fn save(edit db: State, tx: Tx, id: Str, desk: Desk) {
  check_name_is_free(db.desks.all().to_list(), id, desk.name, other => other.name)
  if not desk.officers.all(officer => db.names.has(officer)) {
    fail calls.invalid("One of those people no longer has an account.")
  }

  if desk.officers.first_where(officer => tx.members.get(officer)?.disabled == true) is some(left) {
    fail calls.invalid("{name_of(db, left)} is disabled, and can't sit at a desk.")
  }

  db.desks.put(id, desk)
}

fn check_is_unused(db: State, id: Str) {
  if db.files.count_by(it => it.desk, id) > 0 {
    fail calls.invalid("It can't be removed, since files have gone to it.")
  }

  if db.services.all().values().first_where(it => it.desks.has(id)) is some(service) {
    fail calls.invalid("It can't be removed, since files for “{service.name}” go to it.")
  }
}
