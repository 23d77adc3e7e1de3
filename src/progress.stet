// The store's rules say what's refused, so a server that refused everything would keep them. This
// proves that a file which is ready moves on. Nothing calls it. Each function plays a clerk who
// opens the file's screen and presses the button.
import calls { Seen }
import server/backend { Tx, User }
import /share/roles { Role }
import ./counter { Returning }
import ./files
import ./readiness { is_ready_to_complete, is_ready_to_return }
import ./state { State }
import ./access

pub fn ready_file_is_returned(user: User, edit db: State, edit tx: Tx, number: Int) {
  claim if is_clerk(user) and (old db).files.row(number) is some(was) and is_ready_to_return(was) {
    if files.names_only_listed(old db, was) {
      succeeds and db.files.row(number)?.status == :returned
    }
  }

  shown = files.get(user, db, number)
  if shown.stage is :ready_to_return and shown.slip is some(slip) {
    send_back(user, edit db, edit tx, Seen.of(Returning { visit: shown.visit, slip }))
  }
}

pub fn ready_file_is_completed(user: User, edit db: State, edit tx: Tx, number: Int) {
  claim if is_clerk(user)
      and (old db).files.row(number) is some(was)
      and is_ready_to_complete(was) {
    if files.names_only_listed(old db, was) {
      succeeds and db.files.row(number)?.status == :completed
    }
  }

  shown = files.get(user, db, number)
  if shown.stage is :ready_to_complete {
    counter.complete(user, edit db, edit tx, Seen.of(shown.visit))
  }
}

// These claims aren't on the mutation itself, since the proofs of the store's rules would then rely
// on them in place of its code.
fn send_back(user: User, edit db: State, edit tx: Tx, seen: Seen<Returning>) {
  spec shown = seen.value
  claim if access.may(user, :work_counter) and (old db).files.row(shown.visit.number) is some(was) {
    succeeds
      == (is_ready_to_return(was) and files.is_up_to_date(old db, was, shown.visit, shown.slip))
  }

  // The slip that's saved is the one that the clerk read.
  claim if succeeds {
    db.files.row(shown.visit.number) is some(now)
      and now.status == :returned
      and now.slips.last()?.slip == shown.slip
  }

  counter.send_back(user, edit db, edit tx, seen)
}

spec fn is_clerk(user: User) -> Bool { user.role >= Role.clerk.rank() }
