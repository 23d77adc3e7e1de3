// What the catalog's screens share.
import icons { Icon }
import router
import widgets/combobox { Option }
import widgets/dialog
import widgets/tabs
import /src/catalog { Catalog }
import ../layout { StaffLayout }

table Part  | title: Str {
  documents | "Documents"
  places    | "Places"
  services  | "Services"
  desks     | "Desks"
  office    | "Office"
}

pub view CatalogLayout(children: view()) in StaffLayout {
  live selected = Part.from_name(router.segments().get(1) else "") else Part.documents

  <h1>"Catalog"</h1>
  <tabs.Tabs
    id="catalog"
    aria-label="Lists"
    items={Part.all}
    selected={@selected}
    on.select={router.push("/catalog/{value.name}")}
  >
    view label(tab) { {tab.title} }
  </tabs.Tabs>
  <tabs.Panel id="catalog" class="stack">children()</tabs.Panel>
}

// Says what a list is for, beside the button that adds to it.
pub view ListHeader(add: Str, may_add: Bool, on.add, children: view()) {
  <div class="row">
    <p class="muted">children()</p>
    if may_add {
      <button class="primary end" on.click={on.add()}><Icon name={icons.plus}/>{add}</button>
    }
  </div>
}

// The buttons at the end of a row. Remove asks first.
pub view RowButtons(name: Str, on.edit, on.remove) {
  <div class="row-buttons">
    <button class="ghost icon" aria-label="Edit {name}" on.click={on.edit()}>
      <Icon name={icons.pencil}/>
    </button>
    <button
      class="ghost icon"
      aria-label="Remove {name}"
      on.click={
        if await dialog.confirm("Remove {name}?", accept: "Remove", is_destructive: true) {
          await on.remove()
        }
      }
    >
      <Icon name={icons.trash}/>
    </button>
  </div>
}

pub fn document_options(listed: Catalog) -> List<Option> {
  listed.documents.map(entry => Option { value: entry.id, label: entry.details.name })
}

pub fn labels(options: [Option], ids: [Text]) -> List<Text> {
  ids.filter_map(id => options.first_where(option => option.value == id)?.label)
}
