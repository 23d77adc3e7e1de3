// The first screen that the staff see.
import ../../src/account
import ./layout { StaffLayout }

view HomeScreen() at "/" in StaffLayout {
  live name = await Server.account.my_name()

  <h1>"Namaste, {@name}"</h1>
}
