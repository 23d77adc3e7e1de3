// The documents that an applicant is said to have at home.
import widgets/floating { Placement }
import widgets/menus
import /share/entries { DocumentId }
import /src/catalog
import /src/counter
import /src/files { FileView }
import ./papers { is_held }

pub view AtHome(file: FileView) {
  live may_mark =
    file.may_work_counter and file.stage is not :with_applicant | :completed | :withdrawn

  if not @may_mark and file.at_home.is_empty() { return }

  <section class="stack at-home">
    <h2>"At home"</h2>
    if @may_mark {
      <Boxes file={file}/>
    } else {
      <ul>
        for paper in file.at_home.sorted_by(it => it.name) {
          <li>{label_for(file, paper.id, paper.name)}</li>
        }
      </ul>
    }
  </section>
}

fn label_for(file: FileView, id: Str, name: Str) -> Text {
  has_copy = file.papers.any(it => it.id == id and is_held(it))
  if has_copy { "{name} (another, good copy)" } else { name }
}

// There's a box for each mark and each step, and a menu for the whole catalog. Each tick is saved
// at once, so that the slip follows. The reply may come as the clerk aims the next click, so a box
// keeps its place, and new ones only go at the end.
view Boxes(file: FileView) {
  live listed = Server.catalog.all()
  live documents = @listed?.documents else []
  live wanted = file.at_home.map(it => it.id) + (file.slip?.steps else []).map(it => it.id)
  var placed = List<DocumentId>()
  live boxed =
    @placed + @documents.map(it => it.id).filter(id => @wanted.has(id) and not @placed.has(id))
  live unsaved = Server.counter.set_at_home.pending.filter(it => it.args.number == file.number)

  task keep_places {
    restart on @boxed

    @placed = @boxed
  }

  fn mark(id: DocumentId, is_at_home: Bool) {
    Server.counter.set_at_home(file.number, id, is_at_home)
  }

  <fieldset class="checklist">
    <legend class="sr-only">"At home"</legend>
    if not @documents.is_empty() {
      // It opens at the side, so that a double click on an item doesn't land on a box.
      <menus.Menu class="link" type="button" placement={Placement { side: :right, gap: 48 }}>
        view label() { "Mark a document…" }
        for document in @documents {
          <menus.MenuItem on.click={mark(document.id, true)}>
            {label_for(file, document.id, document.details.name)}
          </menus.MenuItem>
        }
      </menus.Menu>
    }
    for id in @boxed {
      document = @documents.first_where(it => it.id == id) else continue
      words = label_for(file, id, document.details.name)
      is_marked = @unsaved.last_where(it => it.args.document == id)?.args.is_at_home
        else file.at_home.any(it => it.id == id)
      <label>
        <input
          type="checkbox"
          aria-label="{words}: at home"
          checked={is_marked}
          on.change={mark(id, checked)}
        />
        {words}
      </label>
    }
  </fieldset>
}
