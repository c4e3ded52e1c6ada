import server/scenarios
import ../share/dates { date, june, march }
import ../share/entries { charter, yard }
import ../share/schedules { weeks_from }
import ./account { joined }
import ./cast { Cast }
import ./fleet { yacht }
import ./main { play }
import ./trips { trip_of, withdraw_as }
import ./proposals

fn partners(cast: Cast, trip_id: Text? = none) -> List<Text> {
  cast.broker.send(Server.matches.list(trip_id)).ready.map(it => it.homeward.name)
}

test "the largest saving is first, then the soonest, and a pair that was tried is last"
    with scenarios {
  play(() => {
    (cast, cy) = (Cast(), joined("cy"))
    _ = cy.send(Server.trips.add(trip_of("Later", :mykonos, :athens, [june(21)])))
    _ = cast.ann.send(Server.trips.add(trip_of("Ann", :athens, :rhodes, [june(20)])))
    _ = cy.send(Server.trips.add(trip_of("Further", :rhodes, :athens, [june(29)])))
    expect partners(cast) == ["Further", "Cork Sailing Club", "Later"]
    expect partners(cast, cast.home) == ["Cork Sailing Club"]
    _ = cast.propose()
    expect partners(cast) == ["Further"]
    cast.decline(:homeward)
    expect partners(cast) == ["Further", "Later", "Cork Sailing Club"]
    withdraw_as(cast.ann, cast.out)
    expect partners(cast) == ["Further"]
  })
}

test "a party is told how many trips match, counting each once and no near miss" with scenarios {
  play(() => {
    (cast, cy) = (Cast(), joined("cy"))
    _ = cast.broker.send(Server.fleet.add(yacht("Meltemi", 8, :mykonos)))
    _ = cy.send(Server.trips.add(trip_of("Either order", :mykonos, :athens, [june(3), june(14)])))
    _ = cy.send(Server.trips.add(trip_of("A day early", :mykonos, :athens, [june(13)])))
    expect cast.ann.send(Server.matches.count_for(cast.out)) == 2
    expect cy.send(Server.matches.count_for(cast.out)) fails e and e.kind is :not_found
    expect cast.ann.send(Server.matches.list(cast.out)) fails e and e.kind is :forbidden
  })
}

test "a trip is matched on its last start date, and not after" with scenarios {
  play(() => {
    cast = Cast()
    out = cast.ann.send(Server.trips.add(trip_of("Ann", :athens, :hydra, [march(1)])))
    _ = cast.bo.send(Server.trips.add(trip_of("Bo", :hydra, :athens, [march(10)])))
    expect partners(cast, out) == ["Bo"]
    scenarios.move_clock(24h)
    expect partners(cast, out).is_empty()
  })
}

fn suggested(cast: Cast) -> List<Text> {
  cast.broker.send(Server.matches.list(none)).ready.map(it => {
    :ready(boat, schedule) = it.prospect else panic("that's a near miss")
    "{boat.name}, {schedule.both_starts()}"
  })
}

fn yachts_to_choose_from(cast: Cast) -> List<Text> {
  cast.broker.send(Server.proposals.choices(cast.out, cast.home)).free.flat_map(
    choice => choice.yachts.map(it => "{it.yacht.name} {choice.schedule.outbound.start.day}")
  )
}

test "suggestions, choices and a party's count all steer round the calendar" with scenarios {
  play(() => {
    cast = Cast()
    expect suggested(cast) == ["Kyma, 5 Jun and 14 Jun 2027"]
    _ = cast.enter(charter(cast.kyma, date("2027-05-29"), june(5)))
    expect suggested(cast) == ["Avra, 5 Jun and 14 Jun 2027"]
    expect yachts_to_choose_from(cast) == ["Avra 5", "Kyma 12", "Avra 12"]
    _ = cast.enter(charter(cast.avra, date("2027-05-29"), june(5)))
    expect suggested(cast) == ["Kyma, 12 Jun and 23 Jun 2027"]

    _ = cast.enter(yard(cast.kyma, june(20), june(20)))
    id = cast.enter(yard(cast.avra, june(20), june(20)))
    expect suggested(cast).is_empty() and yachts_to_choose_from(cast).is_empty()
    expect cast.broker.send(Server.matches.list(none)).near_misses.map(it => it.prospect)
      == [:needs_yacht(weeks_from(5, 14))]
    expect cast.ann.send(Server.matches.count_for(cast.out)) == 0

    cast.remove_entry(id, yard(cast.avra, june(20), june(20)))
    expect suggested(cast) == ["Avra, 12 Jun and 23 Jun 2027"]
    expect cast.ann.send(Server.matches.count_for(cast.out)) == 1
  })
}

test "once a charter has called an offer off, another yacht is suggested" with scenarios {
  play(() => {
    cast = Cast()
    _ = cast.propose()
    entry = charter(cast.kyma, june(19), june(26))
    _ = cast.enter(entry, cast.offers_in_way(entry))
    expect suggested(cast) == ["Avra, 5 Jun and 14 Jun 2027"]
  })
}

test "a charter that ended yesterday still takes today, and yard time doesn't" with scenarios {
  play(() => {
    cast = Cast()
    withdraw_as(cast.ann, cast.out)
    _ = cast.ann.send(Server.trips.add(trip_of("Ann", :athens, :hydra, [march(2)])))
    _ = cast.bo.send(Server.trips.add(trip_of("Bo", :hydra, :athens, [march(11)])))
    _ = cast.enter(charter(cast.kyma, march(1), march(1)))
    _ = cast.enter(yard(cast.avra, march(1), march(1)))
    scenarios.move_clock(24h)
    expect suggested(cast) == ["Avra, 2 Mar and 11 Mar 2027"]
  })
}
