// The kinds of document, where each is issued or corrected, and which others that takes.
import calls
import editing { Draft }
import fields
import extra/data_table
import widgets/dialog
import /share/entries { Correction, Document, Entry, PlaceId }
import /src/account
import /src/catalog { Catalog }
import /src/documents
import ../forms { Field, FormButtons, Picker }
import ./parts { CatalogLayout, ListHeader, RowButtons, document_options, labels }

data Row { id: Text, name: Text, place: Text, requires: Text, correction: Text, advice: Text }

Row is fields.Fields

fn row_for(listed: Catalog, entry: Entry<Document>) -> Row {
  document = entry.details
  Row {
    id: entry.id,
    name: document.name,
    place: place_name(listed, document.place),
    requires: labels(document_options(listed), document.requires).join(", "),
    correction: document.correction.map(it => describe(listed, it)) else "",
    advice: document.correction?.advice else "",
  }
}

fn place_name(listed: Catalog, id: Str) -> Text {
  listed.places.first_where(it => it.id == id)?.details.name else "Unknown"
}

fn describe(listed: Catalog, correction: Correction) -> Text {
  place = place_name(listed, correction.place)
  to_show = labels(document_options(listed), correction.requires)
  if to_show.is_empty() { place } else { "{place}, showing {to_show.join(", ")}" }
}

view DocumentsScreen() at "/catalog/documents" in CatalogLayout {
  live listed = await Server.catalog.all()
  live columns = [
    data_table.column("name", "Document", cell_class: "wrap"),
    data_table.column("place", "Issued at", filter: true, cell_class: "wrap"),
    data_table.column("requires", "Needed to get it", sortable: false, cell_class: "wrap"),
    data_table.column("correction", "Corrected at", sortable: false, cell_class: "wrap"),
    data_table.actions_column("Actions", width: 104),
  ]
  live rows = @listed.documents.map(entry => row_for(@listed, entry))
  live table = data_table.table(@rows, row => row.id, @columns)
  var is_adding = false

  <title>"Documents"</title>
  <ListHeader add="Add a document" may_add={@listed.may_edit} on.add={@is_adding = true}>
    "Every slip is worked out from this list."
  </ListHeader>
  <data_table.DataTable table={@table} label="Documents" empty="No documents are listed yet.">
    view cell(row, field) {
      match field {
        "name" => <strong>{row.name}</strong>
        "requires" if row.requires.is_empty() => <span class="muted">"Nothing"</span>
        "correction" if row.correction.is_empty() => <span class="muted">"No correction"</span>
        "correction" => <span class="two-lines">
          <span>{row.correction}</span>
          if not row.advice.is_empty() { <small class="muted">{row.advice}</small> }
        </span>
        "actions" => {
          if @listed.may_edit
              and @listed.documents.first_where(it => it.id == row.id) is some(entry) {
            <DocumentButtons listed={@listed} entry={entry}/>
          }
        }
        else => "{@table.cell_text(row, field)}"
      }
    }
  </data_table.DataTable>
  if @is_adding {
    <DocumentDialog listed={@listed} on.close={@is_adding = false}/>
  }
}

view DocumentButtons(listed: Catalog, entry: Entry<Document>) {
  live decision = calls.deciding_on(entry)
  var is_editing = false

  <RowButtons
    name={entry.details.name}
    on.edit={@is_editing = true}
    on.remove={await Server.documents.remove(@decision.seen)}
  />
  if @is_editing {
    <DocumentDialog listed={listed} saved={copy entry} on.close={@is_editing = false}/>
  }
}

view DocumentDialog(listed: Catalog, saved: Entry<Document>? = none, on.close) {
  live others = document_options(listed).filter(option => some(option.value) != saved?.id)
  var draft = Draft.of(copy saved?.details)

  <dialog.AlertDialog aria-label="Document" on.close={on.close()}>
    <h2>
      if saved is none { "Add a document" } else { "Edit this document" }
    </h2>
    <form
      edits={edit @draft}
      key={saved?.id else ""}
      on.submit={
        if saved is some(entry) {
          await Server.documents.update(entry.id, form)
        } else {
          _ = await Server.documents.add(form)
        }
        on.close()
      }
    >
      <Field label="Name" value={edit @draft.name} required/>
      <Field label="Name in Nepali" lang="ne" value={edit @draft.nepali_name}/>
      <PlaceChoice label="Where it's issued" listed={listed} chosen={edit @draft.place}/>
      <Picker label="Documents needed to get it" options={@others} chosen={edit @draft.requires}/>
      <Field label="Advice to print on the slip" value={edit @draft.advice}/>
      <label>
        <input type="checkbox" checked={edit @draft.correction}/>
        "A faulty copy can be corrected"
      </label>
      if @draft.correction.is_on() {
        <PlaceChoice
          label="Where it's corrected"
          listed={listed}
          chosen={edit @draft.correction.place}
        />
        <Picker
          label="Other documents to show there"
          options={@others}
          chosen={edit @draft.correction.requires}
        />
        <Field label="Advice to print for a correction" value={edit @draft.correction.advice}/>
      }
      <FormButtons on.cancel={on.close()}/>
    </form>
  </dialog.AlertDialog>
}

view PlaceChoice(label: Str, listed: Catalog, edit chosen: Draft<PlaceId>) {
  <label>
    {label}
    <select value={edit @chosen} required>
      <option value="">
        if listed.places.is_empty() { "Add a place first" } else { "Choose a place" }
      </option>
      for place in listed.places { <option value={place.id}>{place.details.name}</option> }
    </select>
  </label>
}
