// The desks that look at files, and who sits at each.
import calls
import editing { Draft }
import widgets/combobox { Option }
import widgets/dialog
import /share/entries { Desk, Entry }
import /src/catalog { Catalog }
import /src/desks
import ../forms { Field, FormButtons, Picker }
import ./parts { CatalogLayout, ListHeader, RowButtons, labels }

fn staff_options(listed: Catalog) -> List<Option> {
  listed.staff.map(person => Option { value: person.id, label: person.details })
}

view DesksScreen() at "/catalog/desks" in CatalogLayout {
  live listed = await Server.catalog.all()
  var is_adding = false

  <title>"Desks"</title>
  <ListHeader add="Add a desk" may_add={@listed.may_edit} on.add={@is_adding = true}>
    "Only the people who sit at a desk can answer for it."
  </ListHeader>
  if @listed.desks.is_empty() { <p class="empty">"No desks are listed yet."</p> }
  <ul class="list">
    for desk in @listed.desks { <DeskRow listed={@listed} desk={desk}/> }
  </ul>
  if @is_adding {
    <DeskDialog listed={@listed} on.close={@is_adding = false}/>
  }
}

view DeskRow(listed: Catalog, desk: Entry<Desk>) {
  live decision = calls.deciding_on(desk)
  live officers = labels(staff_options(listed), desk.details.officers)
  var is_editing = false

  <li>
    <div><strong>{desk.details.name}</strong><small>{@officers.join(", ")}</small></div>
    if @officers.is_empty() { <span class="badge warning">"Nobody sits here"</span> }
    if listed.may_edit {
      <RowButtons
        name={desk.details.name}
        on.edit={@is_editing = true}
        on.remove={await Server.desks.remove(@decision.seen)}
      />
    }
    if @is_editing {
      <DeskDialog listed={listed} saved={copy desk} on.close={@is_editing = false}/>
    }
  </li>
}

view DeskDialog(listed: Catalog, saved: Entry<Desk>? = none, on.close) {
  var draft = Draft.of(copy saved?.details)

  <dialog.AlertDialog aria-label="Desk" on.close={on.close()}>
    <h2>
      if saved is none { "Add a desk" } else { "Edit this desk" }
    </h2>
    <form
      edits={edit @draft}
      key={saved?.id else ""}
      on.submit={
        if saved is some(desk) {
          await Server.desks.update(desk.id, form)
        } else {
          _ = await Server.desks.add(form)
        }
        on.close()
      }
    >
      <Field label="Name" value={edit @draft.name} required/>
      <Picker label="Who sits here" options={staff_options(listed)} chosen={edit @draft.officers}/>
      <FormButtons on.cancel={on.close()}/>
    </form>
  </dialog.AlertDialog>
}
