// The page. Each screen is a view with an address. To add one, write it in a file of its own and
// import that file here.
import calls { CallError }
import site
import ./account_screen
import ./catalog/desks_screen
import ./catalog/documents_screen
import ./catalog/office_screen
import ./catalog/places_screen
import ./catalog/services_screen
import ./file/answer_screen
import ./file/file_screen
import ./file/open_screen
import ./file/print_screens
import ./home_screen
import ./layout { PublicFrame, PublicLayout }
import ./people_screen
import ./public/guide_screens
import ./public/tracking_screen
import ./public/welcome { Welcome }
import ./register_screen
import ./report_screen
import ./reset_screens

// The page's settings, which an ordinary app leaves as they are.
const config = site.Config {}

// This takes a screen's place if there's no such address, or if a query that the screen awaits is
// refused. A refused screen keeps its layouts, but a visitor is refused StaffLayout too, so the
// welcome needs a frame of its own.
view ErrorPage(error: CallError) at else in PublicLayout {
  // If a session has just ended, the layout is already offering a sign-in.
  if error.kind is :signed_out and not Server.session_ended {
    <PublicFrame><Welcome/></PublicFrame>
  } else {
    <h1>{error.message}</h1>
    <a href="/">"Go to the first page"</a>
  }
}
