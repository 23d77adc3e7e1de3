// The first screen that the staff see.
import /src/account
import /src/catalog
import ./first_steps { FirstSteps }
import ./layout { StaffLayout }

view HomeScreen() at "/" in StaffLayout {
  live me = await Server.account.me()
  live listed = await Server.catalog.all()

  <h1>"Namaste, {@me.name}"</h1>
  if @listed.services.is_empty() { <FirstSteps may_set_up={@listed.may_edit}/> }
}
