// The office's own name and number.
import editing { Draft }
import widgets/toasts
import /src/catalog
import ../forms { Field }
import ./parts { CatalogLayout }

view OfficeScreen() at "/catalog/office" in CatalogLayout {
  live listed = await Server.catalog.all()
  live is_locked = not @listed.may_edit
  var draft = Draft.of(@listed.office)

  <title>"Office"</title>
  <p class="muted">"This is printed on every receipt and slip."</p>
  <form
    class="card short-form"
    edits={edit @draft}
    key={1}
    on.submit={
      await Server.catalog.update_office(form)
      toasts.show("Saved", kind: :success)
    }
  >
    <Field label="Name" value={edit @draft.name} readonly={@is_locked} required/>
    <Field label="Name in Nepali" lang="ne" value={edit @draft.nepali_name} readonly={@is_locked}/>
    <Field label="Phone" type="tel" value={edit @draft.phone} readonly={@is_locked}/>
    <Field
      label="This app's address, for applicants"
      value={edit @draft.website}
      readonly={@is_locked}
    />
    if not @is_locked { <button class="primary">"Save"</button> }
  </form>
}
