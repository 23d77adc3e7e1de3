// The first screen that the staff see.
import /src/account
import ./layout { StaffLayout }

view HomeScreen() at "/" in StaffLayout {
  live me = await Server.account.me()

  <h1>"Namaste, {@me.name}"</h1>
}
