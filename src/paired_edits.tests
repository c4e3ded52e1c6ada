import server/scenarios
import ../share/dates { june }
import ./cast { Cast }
import ./main { play }
import ./trips { trip_of, withdraw_as }

// advice.tests has the one refusal that comes before these, for a party that has sailed.
test "an edit with several faults is refused for its dates, then the ten trips, then its pairing"
    with scenarios {
  play(() => {
    var cast = Cast()
    _ = cast.propose()
    cast.skip_to(june(13))
    adding = Server.trips.add(trip_of("Ann", :kos, :rhodes, [june(30)]))
    others = List.filled_by(10, _ => cast.ann.send(adding))

    expect refusal(cast, new_start: 1, nights: 8) == "Tue 1 Jun 2027 has already passed."
    expect refusal(cast, new_start: 19, nights: 8)
      == "You already have 10 trips to come. Withdraw one first."
    withdraw_as(cast.ann, others[0])
    expect refusal(cast, new_start: 19, nights: 8)
      == "While this trip is in a pairing, its ports, length and offered date have to stay."
    expect refusal(cast, new_start: 19, nights: 7)
      == "This pairing's first day has passed, so your head count has to stay."
  })
}

// Each edit also has more people than Kyma has berths, which is the last thing to be checked.
fn refusal(cast: Cast, new_start: Int, nights: Int) -> Text {
  cast.edit_trip(:outbound, it => {
    it.plan = Plan { ..it.plan, people: 7, nights, starts: [june(5), june(new_start)] }
  }) catch e {
    return e.message
  }

  "It was saved."
}
