// The first screen that the staff see.
import icons { Icon }
import /src/account
import /src/catalog
import ./first_steps { FirstSteps }
import ./layout { StaffLayout }

view HomeScreen() at "/" in StaffLayout {
  live me = await Server.account.me()
  live listed = await Server.catalog.all()

  <header>
    <h1>"Namaste, {@me.name}"</h1>
    if @me.allowed.has(:work_counter) and not @listed.services.is_empty() {
      <a class="button primary" href="/files/new"><Icon name={icons.folder_plus}/>"Open a file"</a>
    }
  </header>
  if @listed.services.is_empty() { <FirstSteps may_set_up={@listed.may_edit}/> }
}
