// What the catalog's screens share.
import icons { Icon }
import widgets/dialog

// The buttons at the end of a row. Remove asks first.
pub view RowButtons(name: Str, on.edit, on.remove) {
  <div class="row-buttons">
    <button class="ghost icon" aria-label="Edit {name}" on.click={on.edit()}>
      <Icon name={icons.pencil}/>
    </button>
    <button
      class="ghost icon"
      aria-label="Remove {name}"
      on.click={
        if await dialog.confirm("Remove {name}?", accept: "Remove", is_destructive: true) {
          await on.remove()
        }
      }
    >
      <Icon name={icons.trash}/>
    </button>
  </div>
}
