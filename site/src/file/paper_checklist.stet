// The boxes in which a clerk ticks what an applicant hands over.
import widgets/menus
import /share/entries { DocumentId }
import /src/catalog
import ../forms { no_longer_listed }

// There's a box for each `expected` document, and a menu for the rest of the catalog. `held` are
// those that the file has from an earlier visit.
pub view PaperChecklist(
  expected: [DocumentId],
  held: [DocumentId] = [],
  ticked: [DocumentId],
  on.change: List<DocumentId>,
) {
  live listed = Server.catalog.all()
  live documents = @listed?.documents else []
  live shown = expected + without(ticked, expected)
  live others = @documents.filter(document => not @shown.has(document.id))

  fn tick(id: Text, is_ticked: Bool) {
    rest = without(ticked, [copy id])
    on.change(if is_ticked { rest + [id] } else { rest })
  }

  <fieldset class="checklist">
    <legend>"Handed in on this visit"</legend>
    for id in @shown {
      is_listed = @documents.any(it => it.id == id)
      if @listed is none or not (is_listed or ticked.has(id)) { continue }
      name = @documents.first_where(it => it.id == id)?.details.name else no_longer_listed
      <label>
        <input type="checkbox" checked={ticked.has(id)} on.change={tick(id, checked)}/>
        if held.has(id) { "{name} (a new copy)" } else { {name} }
      </label>
    }
    if not @others.is_empty() {
      <menus.Menu class="link" type="button">
        view label() { "Another document…" }
        for document in @others {
          <menus.MenuItem on.click={tick(document.id, true)}>
            {document.details.name}
          </menus.MenuItem>
        }
      </menus.Menu>
    }
  </fieldset>
}

pub fn without(ids: [DocumentId], left_out: [DocumentId]) -> List<DocumentId> {
  ids.filter(id => not left_out.has(id))
}
