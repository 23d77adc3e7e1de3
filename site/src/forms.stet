// The pieces that forms share.
import editing { Draft }
import text_search
import widgets/combobox { Option }
import /share/entries { Ids }

// An input and its label. If what's typed is refused, Stet puts the reason after the label, inside
// the div.
pub view Field(label: Str, ...input) {<div><label>{label} <input .../></label></div>}

pub view FormButtons(accept: Str = "Save", on.cancel) {
  <footer>
    <button type="button" on.click={on.cancel()}>"Cancel"</button>
    <button class="primary">{accept}</button>
  </footer>
}

// A choice that has since been removed is still shown, so that it can be taken off.
pub const no_longer_listed = "No longer listed"

fn option_for(options: [Option], value: Str) -> Option {
  options.first_where(it => it.value == value) else Option { value, label: no_longer_listed }
}

// Picks several options by typing, for a part of a draft that lists their values.
pub view Picker(label: Str, options: [Option], edit chosen: Draft<Ids>) {
  var search = ""
  live values = @chosen.value() else []

  <div class="picker">
    <span aria-hidden="true">{label}</span>
    <combobox.MultiSelect
      aria-label={label}
      placeholder="Type to search"
      form-part={edit @chosen}
      chosen={@values.map(value => option_for(options, value))}
      options={options.filter(option => text_search.contains(option.label, @search))}
      on.search={@search = value}
      on.change={@chosen.set(value.map(option => option.value))}
    />
  </div>
}
