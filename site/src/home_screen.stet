// The first screen, which depends on who is signed in.
import icons { Icon }
import ../../src/account
import ./shell { Shell }

view HomeScreen() at "/" in Shell {
  live me = await Server.account.me()

  <h1>"Welcome, {@me.name}"</h1>
  if @me.side is none and not @me.is_clerk {
    <div class="empty">
      <Icon name={icons.armchair}/>
      <p>
        "You don't have a seat yet. Ask a clerk to seat you, and this page will open by itself."
      </p>
    </div>
  }
}
