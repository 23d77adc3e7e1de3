// The places that issue documents.
import calls
import editing { Draft }
import widgets/dialog
import /share/entries { Entry, Place }
import /src/catalog
import /src/places
import ../forms { Field, FormButtons }
import ./parts { CatalogLayout, ListHeader, RowButtons }

view PlacesScreen() at "/catalog/places" in CatalogLayout {
  live listed = await Server.catalog.all()
  var is_adding = false

  <title>"Places"</title>
  <ListHeader add="Add a place" may_add={@listed.may_edit} on.add={@is_adding = true}>
    "The offices and shops that applicants are sent to."
  </ListHeader>
  if @listed.places.is_empty() { <p class="empty">"No places are listed yet."</p> }
  <ul class="list">
    for place in @listed.places {
      <PlaceRow
        place={place}
        is_office={@listed.office.place == place.id}
        may_edit={@listed.may_edit}
      />
    }
  </ul>
  if @is_adding { <PlaceDialog on.close={@is_adding = false}/> }
}

view PlaceRow(place: Entry<Place>, is_office: Bool, may_edit: Bool) {
  live decision = calls.deciding_on(place)
  var is_editing = false

  <li>
    <div><strong>{place.details.name}</strong><small>{place.details.directions}</small></div>
    if is_office { <span class="badge">"This office"</span> }
    if may_edit {
      <RowButtons
        name={place.details.name}
        on.edit={@is_editing = true}
        on.remove={await Server.places.remove(@decision.seen)}
      />
    }
    if @is_editing {
      <PlaceDialog saved={place} on.close={@is_editing = false}/>
    }
  </li>
}

view PlaceDialog(saved: Entry<Place>? = none, on.close) {
  var draft = Draft.of(saved?.details)

  <dialog.AlertDialog aria-label="Place" on.close={on.close()}>
    <h2>
      if saved is none { "Add a place" } else { "Edit this place" }
    </h2>
    <form
      edits={edit @draft}
      key={saved?.id else ""}
      on.submit={
        if saved is some(place) {
          await Server.places.update(place.id, form)
        } else {
          _ = await Server.places.add(form)
        }
        on.close()
      }
    >
      <Field label="Name" value={edit @draft.name} required/>
      <Field label="Name in Nepali" lang="ne" value={edit @draft.nepali_name}/>
      <Field label="Where it is, and when it's open" value={edit @draft.directions}/>
      <FormButtons on.cancel={on.close()}/>
    </form>
  </dialog.AlertDialog>
}
