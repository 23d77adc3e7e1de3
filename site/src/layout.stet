// The frames that go around the screens.
import avatar { Avatar }
import icons { Icon }
import router
import widgets/dialog
import widgets/menus
import widgets/toasts
import /src/account
import ./sign_in { SignInAgain }
import ./wording { LanguageLink }

// Goes around every screen.
pub view Layout(children: view()) {
  <title>"Application files"</title>
  if Server.session_ended { <SignInAgain/> }

  // An invisible screen keeps its typing and its scroll position.
  <div class.signed-out={Server.session_ended}>children()</div>
  <dialog.ConfirmDialog/>
  <toasts.ToastList/>

  // The last title wins, and the screen's may be private.
  if Server.session_ended { <title>"Sign in again"</title> }
}

// Goes around the screens that anyone can open.
pub view PublicLayout(children: view()) in Layout {
  <PublicFrame><main class="flow narrow">children()</main></PublicFrame>
}

pub view PublicFrame(children: view()) {
  <div class="shell">
    <header><Brand/><div class="row end"><LanguageLink/></div></header>
    children()
  </div>
}

// Goes around the screens that need an account.
pub view StaffLayout(children: view()) in Layout {
  live me = await Server.account.me()

  task live { await Server.follow_changes() }

  <div class="shell">
    <header>
      <Brand/>
      <nav>
        <NavLink href="/" section=""><Icon name={icons.inbox}/>"Today"</NavLink>
        <NavLink href="/files" section="files"><Icon name={icons.folders}/>"Files"</NavLink>
        <NavLink href="/catalog/documents" section="catalog">
          <Icon name={icons.library}/>"Catalog"
        </NavLink>
        if @me.allowed.has(:manage_people) {
          <NavLink href="/people" section="people"><Icon name={icons.users}/>"People"</NavLink>
        }
        if @me.allowed.has(:read_report) {
          <NavLink href="/report" section="report"><Icon name={icons.chart_bar}/>"Report"</NavLink>
        }
      </nav>
      <AccountMenu name={@me.name}/>
    </header>
    <main class="flow">children()</main>
  </div>
}

// `section` is the first segment of the addresses at which this link is the current one.
view NavLink(section: Str, children: view(), ...a) {
  live is_current = (router.segments().first() else "") == section

  <a aria-current={if @is_current { "page" }} ...>
    children()
  </a>
}

view Brand() {
  <a class="brand" href="/"><Icon name={icons.mountain_snow}/>"Application files"</a>
}

view AccountMenu(name: Str) {
  <menus.Menu class="ghost" aria-label="Your account">
    view label() {
      <Avatar name={name}/>
      <span class="wide-only">{name}</span>
    }
    <menus.MenuLink href="/account">"Change password"</menus.MenuLink>
    <menus.MenuItem on.click={Server.sign_out("/")}>"Sign out"</menus.MenuItem>
  </menus.Menu>
}
