// What goes around the screens.
import avatar { Avatar }
import icons { Icon }
import router
import widgets/dialog
import widgets/menus
import widgets/toasts
import widgets/tooltips
import ../../src/account
import ./sign_in { SignInAgain }

// Goes around every screen, including the sign-in form.
pub view Layout(children: view()) {
  <title>"Charge It to the Job"</title>
  if Server.session_ended { <SignInAgain/> }

  // An invisible screen keeps its typing and its scroll position.
  <div class.signed-out={Server.session_ended}>children()</div>

  // The last title wins, and the screen's may be private.
  if Server.session_ended { <title>"Sign in again"</title> }
}

// Goes around the screens that a visitor can see.
pub view Lobby(children: view()) in Layout {
  <main class="flow lobby">
    <Brand/>
    children()
  </main>
}

// Goes around the screens that need an account.
pub view Shell(children: view()) in Layout {
  live name = await Server.account.my_name()
  live is_accountant = await Server.account.is_accountant()

  task live { await Server.follow_changes() }

  <div class="shell">
    <header>
      <Brand/>
      <nav>
        <a href="/" aria-current={current("")}><Icon name={icons.construction}/>"On site"</a>
        <a href="/machines" aria-current={current("machines")}>
          <Icon name={icons.forklift}/>"Machines"
        </a>
        <a href="/calendar" aria-current={current("calendar")}>
          <Icon name={icons.calendar_range}/>"Calendar"
        </a>
        <a href="/jobs" aria-current={current("jobs")}><Icon name={icons.building_2}/>"Jobs"</a>
        if @is_accountant {
          <a href="/months" aria-current={current("months")}>
            <Icon name={icons.book_check}/>"Months"
          </a>
        }
      </nav>
      <AccountMenu name={@name} is_accountant={@is_accountant}/>
    </header>
    <main class="flow">children()</main>
  </div>
  <dialog.ConfirmDialog/>
  <toasts.ToastList/>
  <tooltips.Tooltips/>
}

fn current(section: Str) -> Literal? {
  if (router.segments().first() else "") == section { "page" } else { none }
}

pub view Brand() {
  <a class="brand" href="/"><Icon name={icons.hard_hat}/>"Charge It to the Job"</a>
}

view AccountMenu(name: Str, is_accountant: Bool) {
  <div class="row">
    <menus.Menu class="ghost" aria-label="Account">
      view label() {
        <Avatar name={name}/>
        <span class="wide-only">{name}</span>
      }
      <menus.MenuLink href="/account">"Your account"</menus.MenuLink>
      if is_accountant { <menus.MenuLink href="/people">"People"</menus.MenuLink> }
      <menus.MenuItem on.click={Server.sign_out("/")}>"Sign out"</menus.MenuItem>
    </menus.Menu>
  </div>
}

// An input and its label. If what's typed is refused, Stet puts the reason after the label, inside
// the div.
pub view Field(label: Str, ...input) {<div><label>{label} <input .../></label></div>}
