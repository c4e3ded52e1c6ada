import server/scenarios
import ../share/dates { june, march }
import ./account { joined }
import ./cast { Cast }
import ./fleet { yacht }
import ./main { play }
import ./trips { trip_of, withdraw_as }

fn partners(cast: Cast, trip_id: Text? = none) -> List<Text> {
  cast.broker.send(Server.matches.list(trip_id)).ready.map(it => it.homeward.name)
}

test "the largest saving is first, then the soonest, and a pair that was tried is last"
    with scenarios {
  play(() => {
    (cast, cy) = (Cast(), joined("cy"))
    _ = cy.send(Server.trips.add(trip_of("Later", :mykonos, :athens, [june(21)])))
    _ = cast.ann.send(Server.trips.add(trip_of("Ann", :athens, :rhodes, [june(20)])))
    _ = cy.send(Server.trips.add(trip_of("Further", :rhodes, :athens, [june(29)])))
    expect partners(cast) == ["Further", "Cork Sailing Club", "Later"]
    expect partners(cast, cast.home) == ["Cork Sailing Club"]
    _ = cast.propose()
    expect partners(cast) == ["Further"]
    cast.decline(:homeward)
    expect partners(cast) == ["Further", "Later", "Cork Sailing Club"]
    withdraw_as(cast.ann, cast.out)
    expect partners(cast) == ["Further"]
  })
}

test "a party is told how many trips match, counting each once and no near miss" with scenarios {
  play(() => {
    (cast, cy) = (Cast(), joined("cy"))
    _ = cast.broker.send(Server.fleet.add(yacht("Meltemi", 8, :mykonos)))
    _ = cy.send(Server.trips.add(trip_of("Either order", :mykonos, :athens, [june(3), june(14)])))
    _ = cy.send(Server.trips.add(trip_of("A day early", :mykonos, :athens, [june(13)])))
    expect cast.ann.send(Server.matches.count_for(cast.out)) == 2
    expect cy.send(Server.matches.count_for(cast.out)) fails e and e.kind is :not_found
    expect cast.ann.send(Server.matches.list(cast.out)) fails e and e.kind is :forbidden
  })
}

test "a trip is matched on its last start date, and not after" with scenarios {
  play(() => {
    cast = Cast()
    out = cast.ann.send(Server.trips.add(trip_of("Ann", :athens, :hydra, [march(1)])))
    _ = cast.bo.send(Server.trips.add(trip_of("Bo", :hydra, :athens, [march(10)])))
    expect partners(cast, out) == ["Bo"]
    scenarios.move_clock(24h)
    expect partners(cast, out).is_empty()
  })
}
