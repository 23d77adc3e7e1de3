// What the server saves, and the rules that it follows. Rows are held in memory, and each change is
// synced to a log on disk before the reply is sent.
import server/members
import server/saved_state
import server/store
import /share/entries { Desk, DeskId, Document, DocumentId, Place, PlaceId, Service }
import /share/words { Name }
import /share/roles { Role }
import ./catalog_rules

pub type State {
  // By user id. Show these to others, and not email addresses.
  pub names: store.Table<Text, Name> = store.Table(),
  pub places: store.Table<PlaceId, Place> = store.Table(),
  pub documents: store.Table<DocumentId, Document> = store.Table(),
  pub desks: store.Table<DeskId, Desk> = store.Table(),
  pub services: store.Table<Text, Service> = store.Table(),
}

pub State is store.Tables

pub const database = saved_state.Database<State>.new()

// Users sign in with an email address that they've shown is theirs. Their session is in a cookie.
pub const store_options: saved_state.Options = saved_state.Options {
  members: members.Options {
    token_transport: :cookie,
    names: :confirmed_emails,
    // So that a chief officer who leaves can be removed by another.
    top_role: Role.chief.rank(),
  },
}

pub State is saved_state.Stored {
  keeps_members = true
  keeps_jobs = true
  staff_role = Role.chief.rank()  // The lowest rank for an export that takes `Staff`.

  // This runs after every change, whichever mutation made it. If a rule is broken, nothing is
  // saved.
  fn rules(before: State, after: State, edit tx: saved_state.Tx) {
    // A new table won't compile until it's listed here, as a reminder to give it a rule.
    State { names, places: _, documents: _, desks: _, services: _ } = after

    only_own_name = names.all_changes(before.names, (member_id, _, _) => member_id == tx.user_id)
    tx.guard_rule(
      "only the chief officer can set someone else's name",
      only_own_name or tx.role >= Role.chief.rank(),
    )

    kept_catalog = tx.keeps_rule(
      "only the chief officer changes the catalog",
      tx.role >= Role.chief.rank() or catalog_rules.is_unchanged(before, after),
    )
    proved require kept_catalog
  }

  // This also runs on all the rows when a new release starts.
  fn invariants(before: State, after: State, edit checks: saved_state.Checks) {
    catalog_rules.check_whole(before, after, edit checks)
  }
}
