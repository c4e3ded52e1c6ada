// The frames that go around the screens.
import avatar { Avatar }
import drafts
import icons { Icon }
import router
import widgets/dialog
import widgets/menus
import widgets/toasts
import ../../src/account
import ./sign_in { SignInAgain }

// Goes around every screen.
pub view Layout(children: view()) {
  <title>"Sail It Back"</title>
  if Server.session_ended { <SignInAgain/> }

  // An invisible screen keeps its typing and its scroll position.
  <div class.signed-out={Server.session_ended}>
    children()
    <dialog.ConfirmDialog/>
    <toasts.ToastList/>
  </div>

  // The last title wins, and the screen's may be private.
  if Server.session_ended { <title>"Sign in again"</title> }
}

// Goes around the short screens that need no account.
pub view Narrow(children: view()) in Layout {
  <main class="flow narrow">children()</main>
}

// Goes around the screens that need an account.
pub view Shell(children: view()) in Layout {
  live name = await Server.account.my_name()
  live is_broker = await Server.account.is_broker()

  task live { await Server.follow_changes() }

  <div class="shell">
    <header>
      <a class="brand" href="/"><Icon name={icons.sailboat}/>"Sail It Back"</a>
      <nav>
        if @is_broker {
          <NavLink section="desk" icon={icons.compass} label="Desk"/>
          <NavLink section="requests" icon={icons.inbox} label="Requests"/>
          <NavLink section="pairings" icon={icons.handshake} label="Pairings"/>
          <NavLink section="calendar" icon={icons.calendar_days} label="Calendar"/>
          <NavLink section="fleet" icon={icons.anchor} label="Fleet"/>
        } else {
          <NavLink section="trips" icon={icons.compass} label="Your trips"/>
        }
      </nav>
      <AccountMenu name={@name} is_broker={@is_broker}/>
    </header>
    <main class="flow">children()<drafts.UnsavedDrafts/></main>
  </div>
}

view NavLink(section: Str, icon: icons.Drawing, label: Str) {
  live is_current = (router.segments().first() else "") == section

  <a href="/{section}" aria-current={if @is_current { "page" }}>
    <Icon name={icon}/>{label}
  </a>
}

view AccountMenu(name: Str, is_broker: Bool) {
  <menus.Menu class="ghost" aria-label="Account menu">
    view label() {
      <Avatar name={name}/>
      <span class="wide-only">{name}</span>
    }
    <menus.MenuLink href="/account">"Your account"</menus.MenuLink>
    if is_broker {
      <menus.MenuLink href="/trips">"Your own trips"</menus.MenuLink>
      <menus.MenuLink href="/people">"People"</menus.MenuLink>
    }
    <menus.MenuItem on.click={Server.sign_out("/")}>"Sign out"</menus.MenuItem>
  </menus.Menu>
}
