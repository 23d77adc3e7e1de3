// The office's own name and number, and which of the places it is.
import editing { Draft }
import widgets/toasts
import /src/catalog
import ../forms { Field, no_longer_listed }
import ./parts { CatalogLayout }

view OfficeScreen() at "/catalog/office" in CatalogLayout {
  live listed = await Server.catalog.all()
  live is_locked = not @listed.may_edit
  var draft = Draft.of(@listed.office)

  <title>"Office"</title>
  <p class="muted">"The name, phone and address are printed on every receipt and slip."</p>
  <form
    class="card short-form"
    edits={edit @draft}
    key={1}
    on.submit={
      await Server.catalog.update_office(form)
      toasts.show("Saved", kind: :success)
    }
  >
    <Field label="Name" value={edit @draft.name} readonly={@is_locked} required/>
    <Field label="Name in Nepali" lang="ne" value={edit @draft.nepali_name} readonly={@is_locked}/>
    <Field label="Phone" type="tel" value={edit @draft.phone} readonly={@is_locked}/>
    <Field
      label="This app's address, for applicants"
      value={edit @draft.website}
      readonly={@is_locked}
    />
    <div>
      <label>
        "Which place is this office"
        <select value={edit @draft.place} disabled={@is_locked}>
          <option value="">"None"</option>
          for place in @listed.places { <option value={place.id}>{place.details.name}</option> }
          if @draft.place.value() is some(id) and not @listed.places.any(it => it.id == id) {
            <option value={id}>{no_longer_listed}</option>
          }
        </select>
      </label>
      <small class="muted">
        "What's issued or corrected there goes at the end of a journey, if it can."
      </small>
    </div>
    if not @is_locked { <button class="primary">"Save"</button> }
  </form>
}
