// What people apply for, the documents that they bring for it, and the desks that have to answer.
import calls
import editing { Draft }
import widgets/combobox { Option }
import widgets/dialog
import /share/entries { Entry, Service }
import /src/catalog { Catalog }
import /src/services
import ../forms { Field, FormButtons, Picker }
import ./parts { CatalogLayout, ListHeader, RowButtons, document_options, labels }

fn desk_options(listed: Catalog) -> List<Option> {
  listed.desks.map(desk => Option { value: desk.id, label: desk.details.name })
}

view ServicesScreen() at "/catalog/services" in CatalogLayout {
  live listed = await Server.catalog.all()
  var is_adding = false

  <title>"Services"</title>
  <ListHeader add="Add a service" may_add={@listed.may_edit} on.add={@is_adding = true}>
    "What people apply for. A change here applies only to files that are opened after it."
  </ListHeader>
  if @listed.services.is_empty() { <p class="empty">"No services are listed yet."</p> }
  <ul class="list">
    for service in @listed.services { <ServiceRow listed={@listed} service={service}/> }
  </ul>
  if @is_adding {
    <ServiceDialog listed={@listed} on.close={@is_adding = false}/>
  }
}

view ServiceRow(listed: Catalog, service: Entry<Service>) {
  live decision = calls.deciding_on(service)
  live documents = labels(document_options(listed), service.details.documents)
  var is_editing = false

  <li>
    <div>
      <strong>{service.details.name}</strong>
      if not @documents.is_empty() { <small>"Documents: {@documents.join(", ")}"</small> }
      <small>"Desks: {labels(desk_options(listed), service.details.desks).join(", ")}"</small>
    </div>
    if listed.may_edit {
      <RowButtons
        name={service.details.name}
        on.edit={@is_editing = true}
        on.remove={await Server.services.remove(@decision.seen)}
      />
    }
    if @is_editing {
      <ServiceDialog listed={listed} saved={copy service} on.close={@is_editing = false}/>
    }
  </li>
}

view ServiceDialog(listed: Catalog, saved: Entry<Service>? = none, on.close) {
  var draft = Draft.of(copy saved?.details)

  <dialog.AlertDialog aria-label="Service" on.close={on.close()}>
    <h2>
      if saved is none { "Add a service" } else { "Edit this service" }
    </h2>
    <form
      edits={edit @draft}
      key={saved?.id else ""}
      on.submit={
        if saved is some(service) {
          await Server.services.update(service.id, form)
        } else {
          _ = await Server.services.add(form)
        }
        on.close()
      }
    >
      <Field label="Name" value={edit @draft.name} required/>
      <Field label="Name in Nepali" lang="ne" value={edit @draft.nepali_name}/>
      <Picker
        label="Documents to bring"
        options={document_options(listed)}
        chosen={edit @draft.documents}
      />
      <Picker
        label="Desks that have to answer"
        options={desk_options(listed)}
        chosen={edit @draft.desks}
      />
      <FormButtons on.cancel={on.close()}/>
    </form>
  </dialog.AlertDialog>
}
