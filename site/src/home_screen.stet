// The first screen.
import ../../src/trips
import ./layout { Shell }
import ./my_trips_screen { MyTrips }

view HomeScreen() at "/" in Shell {
  live own_trips = await Server.trips.mine()

  <MyTrips own_trips={@own_trips}/>
}
