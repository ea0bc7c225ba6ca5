// The frame around the screens that need an account.
import avatar { Avatar }
import icons { Icon }
import router
import widgets/dialog
import widgets/menus
import widgets/toasts
import ../../src/account { Me }
import ./layout { Layout }
import ./labels { SideLabel }

pub view Shell(children: view()) in Layout {
  live me = await Server.account.me()

  task live { await Server.follow_changes() }

  // Cutoffs pass and votes are held without anyone saving anything.
  task keep_time {
    loop {
      await sleep(1m)
      Server.refresh()
    }
  }

  <div class="shell">
    <header class="dark">
      <a class="brand" href="/"><Icon name={icons.scale}/>"Paired Absences"</a>
      <nav>
        if @me.is_clerk {
          <NavLink section="forecast"><Icon name={icons.gauge}/>"Forecast"</NavLink>
          <NavLink section="unmatched"><Icon name={icons.calendar_off}/>"Absences"</NavLink>
        }
        if @me.side is not none {
          <NavLink section="pairs"><Icon name={icons.handshake}/>"Pairs"</NavLink>
          <NavLink section="absences"><Icon name={icons.calendar_off}/>"Absences"</NavLink>
        }
        if @me.is_clerk or @me.side is not none {
          <NavLink section="votes"><Icon name={icons.scroll_text}/>"Votes"</NavLink>
        }
        if @me.is_clerk {
          <NavLink section="register"><Icon name={icons.book_open}/>"Register"</NavLink>
          <NavLink section="people"><Icon name={icons.users}/>"People"</NavLink>
        }
      </nav>
      <AccountMenu me={@me}/>
    </header>
    <main class="flow">children()</main>
  </div>
  <dialog.ConfirmDialog/>
  <toasts.ToastList/>
}

view NavLink(section: Str, children: view()) {
  live is_current = (router.segments().first() else "") == section

  <a href="/{section}" aria-current={if @is_current { "page" }}>
    children()
  </a>
}

view AccountMenu(me: Me) {
  <div class="row">
    <span class="wide-only">
      if me.side is some(side) { <SideLabel side={side}/> } else if me.is_clerk { "Clerk" }
    </span>
    <menus.Menu class="ghost" aria-label="Your account">
      view label() {
        <Avatar name={me.name}/>
        <span class="wide-only">{me.name}</span>
      }
      <menus.MenuLink href="/account">"Change password"</menus.MenuLink>
      <menus.MenuItem on.click={Server.sign_out("/")}>"Sign out"</menus.MenuItem>
    </menus.Menu>
  </div>
}
