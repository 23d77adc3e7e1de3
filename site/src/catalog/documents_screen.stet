// The kinds of document, where each is issued, and which others it takes to get it.
import calls
import editing { Draft }
import fields
import extra/data_table
import widgets/dialog
import /share/entries { Document, Entry }
import /src/account
import /src/catalog { Catalog }
import /src/documents
import ../forms { Field, FormButtons, Picker }
import ./parts { CatalogLayout, ListHeader, RowButtons, document_options, labels }

data Row { id: Text, name: Text, place: Text, requires: Text }

Row is fields.Fields

fn row_for(listed: Catalog, entry: Entry<Document>) -> Row {
  document = entry.details
  place = listed.places.first_where(it => it.id == document.place)?.details.name else "Unknown"
  requires = labels(document_options(listed), document.requires).join(", ")
  Row { id: entry.id, name: document.name, place, requires }
}

view DocumentsScreen() at "/catalog/documents" in CatalogLayout {
  live listed = await Server.catalog.all()
  live columns = [
    data_table.column("name", "Document", cell_class: "wrap"),
    data_table.column("place", "Issued at", filter: true, cell_class: "wrap"),
    data_table.column("requires", "Needed to get it", sortable: false, cell_class: "wrap"),
    data_table.actions_column("Actions", width: 104),
  ]
  live rows = @listed.documents.map(entry => row_for(@listed, entry))
  live table = data_table.table(@rows, row => row.id, @columns)
  var is_adding = false

  <title>"Documents"</title>
  <ListHeader add="Add a document" may_add={@listed.may_edit} on.add={@is_adding = true}>
    "Every slip is worked out from this list."
  </ListHeader>
  <data_table.DataTable table={@table} label="Documents" empty="No documents are listed yet.">
    view cell(row, field) {
      match field {
        "name" => <strong>{row.name}</strong>
        "requires" if row.requires.is_empty() => <span class="muted">"Nothing"</span>
        "actions" => {
          if @listed.may_edit
              and @listed.documents.first_where(it => it.id == row.id) is some(entry) {
            <DocumentButtons listed={@listed} entry={entry}/>
          }
        }
        else => "{@table.cell_text(row, field)}"
      }
    }
  </data_table.DataTable>
  if @is_adding {
    <DocumentDialog listed={@listed} on.close={@is_adding = false}/>
  }
}

view DocumentButtons(listed: Catalog, entry: Entry<Document>) {
  live decision = calls.deciding_on(entry)
  var is_editing = false

  <RowButtons
    name={entry.details.name}
    on.edit={@is_editing = true}
    on.remove={await Server.documents.remove(@decision.seen)}
  />
  if @is_editing {
    <DocumentDialog listed={listed} saved={copy entry} on.close={@is_editing = false}/>
  }
}

view DocumentDialog(listed: Catalog, saved: Entry<Document>? = none, on.close) {
  live others = document_options(listed).filter(option => some(option.value) != saved?.id)
  var draft = Draft.of(copy saved?.details)

  <dialog.AlertDialog aria-label="Document" on.close={on.close()}>
    <h2>
      if saved is none { "Add a document" } else { "Edit this document" }
    </h2>
    <form
      edits={edit @draft}
      key={saved?.id else ""}
      on.submit={
        if saved is some(entry) {
          await Server.documents.update(entry.id, form)
        } else {
          _ = await Server.documents.add(form)
        }
        on.close()
      }
    >
      <Field label="Name" value={edit @draft.name} required/>
      <Field label="Name in Nepali" lang="ne" value={edit @draft.nepali_name}/>
      <label>
        "Where it's issued"
        <select value={edit @draft.place} required>
          <option value="">
            if listed.places.is_empty() { "Add a place first" } else { "Choose a place" }
          </option>
          for place in listed.places { <option value={place.id}>{place.details.name}</option> }
        </select>
      </label>
      <Picker label="Documents needed to get it" options={@others} chosen={edit @draft.requires}/>
      <Field label="Advice to print on the slip" value={edit @draft.advice}/>
      <FormButtons on.cancel={on.close()}/>
    </form>
  </dialog.AlertDialog>
}
