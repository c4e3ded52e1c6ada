// Sends each person to their own first screen.
import router
import ../../src/account
import ./layout { Shell }

view HomeScreen() at "/" in Shell {
  live is_broker = await Server.account.is_broker()

  task move_on {
    router.replace(if @is_broker { "/desk" } else { "/trips" })
  }
}
