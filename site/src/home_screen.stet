// The first address, which sends each person on to their own first screen.
import icons { Icon }
import router
import ../../src/account
import ./shell { Shell }

view HomeScreen() at "/" in Shell {
  live me = await Server.account.me()

  task move_on {
    restart on @me

    if @me.is_clerk {
      router.replace("/forecast")
    } else if @me.side is not none {
      router.replace("/pairs")
    }
  }

  if @me.side is none and not @me.is_clerk {
    <h1>"Welcome, {@me.name}"</h1>
    <div class="empty">
      <Icon name={icons.armchair}/>
      <p>
        if @me.is_former_clerk {
          "You're no longer a clerk. Clerks can read why members are away, so a former clerk can't be seated."
        } else {
          "You don't have a seat yet. Ask a clerk to seat you, and this page will open by itself."
        }
      </p>
    </div>
  }
}
