import calls { Edit }
import tasks
import test_tabs { css }
import server/scenarios
import server/scenarios { move_clock }
import ../share/dates { june, march }
import ../share/schedules { Sailing, Side, weeks_from }
import ./cast { Cast, anns_trip, bos_trip }
import ./fleet { yacht }
import ./main { play }
import ./matches
import ./trips { trip_of, withdraw_as }

fn refusal(cast: Cast, homeward_id: Str, offer: Offer) -> Text {
  _ = cast.broker.send(Server.proposals.propose(cast.out, homeward_id, offer)) catch e {
    return e.message
  }

  "It was proposed."
}

test "a yacht that's too small, elsewhere or laid up is neither listed nor accepted"
    with scenarios {
  play(() => {
    cast = Cast()
    unsuitable = [
      yacht("Small", 5, :athens),
      yacht("Away", 8, :mykonos),
      Yacht { ..yacht("Old", 8, :athens), is_laid_up: true },
    ]
    refusals = unsuitable.map(it => {
      refusal(cast, cast.home, Offer {
        ..cast.first_offer(),
        yacht_id: cast.broker.send(Server.fleet.add(it)),
      })
    })

    needed = "This takes a yacht from Athens with berths for 6."
    expect refusals == [needed, needed, "Old is laid up."]
    listed = cast.broker.send(Server.proposals.choices(cast.out, cast.home)).free
    expect listed.map(it => it.schedule) == [weeks_from(5, 14), weeks_from(12, 23)]
    expect listed[0].yachts.map(it => it.id) == [cast.kyma, cast.avra]
  })
}

test "a proposal takes a broker, two parties, opposite routes and their own dates" with scenarios {
  play(() => {
    cast = Cast()
    offer = cast.first_offer()
    expect cast.ann.send(Server.proposals.propose(cast.out, cast.home, offer)) fails e
      and e.kind is :forbidden
    anns_return = cast.ann.send(Server.trips.add(bos_trip()))
    expect refusal(cast, anns_return, offer) == "These trips belong to the same party."
    from_paros = cast.bo.send(Server.trips.add(trip_of("Bo", :paros, :athens, [june(14)])))
    expect refusal(cast, from_paros, offer).contains("don't go opposite ways")
    expect refusal(cast, cast.home, Offer { ..offer, schedule: weeks_from(5, 15) })
      .contains("aren't dates")
    withdraw_as(cast.bo, cast.home)
    expect refusal(cast, cast.home, offer) == "One of these trips has been withdrawn."
  })
}

test "a forged offer can't start the second trip on the cleaning day" with scenarios {
  play(() => {
    cast = Cast()
    eager = cast.bo.send(Server.trips.add(trip_of("Bo", :mykonos, :athens, [june(13), june(14)])))
    var call = cast.broker.new_call(Server.proposals.propose(cast.out, eager, cast.first_offer()))
    call.body = call.body.replace("2027-06-14", "2027-06-13")
    expect call.send().contains("just after the cleaning day")
  })
}

test "a wait of 6 or 7 days is a near miss, one of 8 isn't listed, and none can be proposed"
    with scenarios {
  (day, expected) =
    each<(Int, List<matches.Prospect>)>((20, [:days_off(1)]), (21, [:days_off(2)]), (22, []))
  play(() => {
    cast = Cast()
    out = cast.ann.send(Server.trips.add(trip_of("Ann", :athens, :mykonos, [june(5)])))
    late = cast.bo.send(Server.trips.add(trip_of("Bo", :mykonos, :athens, [june(day)])))
    withdraw_as(cast.ann, cast.out)
    found = cast.broker.send(Server.matches.list(late))
    expect found.ready_count == 0 and found.near_misses.map(it => it.prospect) == expected
    expect cast.broker.send(Server.proposals.choices(out, late))
      == Choices { has_dates: false, free: [] }

    var forged = cast.broker.new_call(Server.proposals.propose(out, late, cast.first_offer()))
    forged.body = forged.body.replace("2027-06-14", "2027-06-{day}")
    expect forged.send().contains("just after the cleaning day")
  })
}

test "a start date that has passed can't be proposed" with scenarios {
  play(() => {
    var cast = Cast()
    cast.out = cast.ann.send(Server.trips.add(trip_of("Ann", :athens, :mykonos, [march(1)])))
    home = cast.bo.send(Server.trips.add(trip_of("Bo", :mykonos, :athens, [march(10)])))
    schedule = Schedule {
      outbound: Sailing { start: march(1), nights: 7 },
      homeward: Sailing { start: march(10), nights: 7 },
    }

    move_clock(24h)
    expect refusal(cast, home, Offer { yacht_id: cast.kyma, schedule })
      == "That start date has already passed."
  })
}

test "of two proposals at once for one trip or one yacht, just one is made" with scenarios {
  shares_yacht = each(true, false)
  play(() => {
    cast = Cast()
    other_out = if shares_yacht { cast.ann.send(Server.trips.add(anns_trip())) } else { cast.out }
    other_home = cast.bo.send(Server.trips.add(bos_trip()))
    other_offer = Offer {
      ..cast.first_offer(),
      yacht_id: if shares_yacht { cast.kyma } else { cast.avra },
    }

    (first, second) = tasks.all(
      () => refusal(cast, cast.home, cast.first_offer()),
      () => refusal(Cast { ..cast, out: other_out }, other_home, other_offer),
    )

    expected = if shares_yacht {
      "Kyma is already held for those dates."
    } else {
      "One of these trips is already in a pairing."
    }

    expect [first, second].sorted() == ["It was proposed.", expected]
  })
}

test "a proposal holds its trips and its yacht until it's called off" with scenarios {
  play(() => {
    cast = Cast()
    seen = Seen.of(Standing { id: cast.propose(), revision: 1, status: :proposed })
    var larger = anns_trip(), more_dates = bos_trip()
    larger.plan.people = 7
    more_dates.plan.starts = [june(14), june(30)]
    growing = Server.trips.update(cast.out, Edit.of(anns_trip(), larger))
    shrinking =
      Server.fleet.update(cast.kyma, Edit.of(yacht("Kyma", 6, :athens), yacht("Kyma", 5, :athens)))
    expect cast.ann.send(growing) fails e and e.message.contains("Kyma only has berths for 6")
    expect withdraw_as(cast.ann, cast.out) fails e and e.message.contains("is in a pairing")
    expect cast.broker.send(shrinking) fails e and e.message.contains("needs her berths")
    _ = cast.bo.send(Server.trips.update(cast.home, Edit.of(bos_trip(), more_dates)))

    cast.broker.send(Server.proposals.call_off(seen, ""))
    _ = cast.ann.send(growing)
    _ = cast.broker.send(shrinking)
    expect cast.broker.send(Server.proposals.change(seen, cast.later_offer())) fails e
      and e.message == "This pairing has been declined or called off."
  })
}

// ## Through the page

test "a broker proposes later dates on a larger yacht, and then changes them"
    with scenarios, test_tabs {
  play(() => {
    cast = Cast()
    tab = cast.broker.open_tab("/propose/{cast.out}/{cast.home}")
    expect tab.is_visible("Saves €1,484") and tab.is_checked("Kyma")
    expect tab.texts(css(".options small")) == [
      "Straight after cleaning",
      "Waits 2 days in port",
      "Bavaria 46 · 6 berths",
      "Bavaria 46 · 8 berths",
    ]
    expect tab.texts(css(".itinerary strong")) == ["The Lindqvists", "Cork Sailing Club"]
    tab.click("Avra")
    tab.click("12 Jun and 23 Jun 2027")
    tab.click("Send to both parties")
    expect tab.texts(css(".history p")) == ["Offered Avra from 12 Jun and 23 Jun 2027"]

    for side in Side.all { cast.accept(side) }
    tab.reload()
    expect tab.texts(css("main .badge")) == ["Firm", "Accepted", "Accepted"]
    tab.click("Change dates or yacht")
    expect tab.is_disabled("Send the new offer")
    tab.click("5 Jun and 14 Jun 2027")
    tab.click("Send the new offer")
    expect tab.texts(css("main .badge")) == ["Proposed", "No answer", "No answer"]
    expect cast.offer(:outbound).terms.schedule == weeks_from(5, 14)
  })
}

test "two charters from Saturday to Saturday match, and become firm" with scenarios, test_tabs {
  play(() => {
    cast = Cast()
    var on_saturday = bos_trip()
    on_saturday.plan.starts = [june(19)]
    _ = cast.bo.send(Server.trips.update(cast.home, Edit.of(bos_trip(), on_saturday)))
    tab = cast.broker.open_tab("/desk")
    tab.click("Propose to The Lindqvists and Cork Sailing Club")
    expect tab.is_visible("Waits 5 days in port")
    tab.click("Send to both parties")
    expect tab.texts(css(".itinerary span"))
      == ["Sat 5 Jun – Sat 12 Jun 2027", "Sun 13 Jun 2027", "Sat 19 Jun – Sat 26 Jun 2027"]
    for side in Side.all { cast.accept(side) }
    expect cast.trip_statuses() == [:firm, :firm]
  })
}

test "if another broker takes the yacht that's picked, no other is sent in her place"
    with scenarios, test_tabs {
  play(() => {
    cast = Cast()
    out = cast.ann.send(Server.trips.add(anns_trip()))
    home = cast.bo.send(Server.trips.add(bos_trip()))
    tab = cast.broker.open_tab("/propose/{out}/{home}")
    _ = cast.propose()
    scenarios.wait(3s)
    expect not tab.is_visible("Kyma") and tab.is_disabled("Send to both parties")
    tab.click("Avra")
    tab.set_network(:lost_reply(1))
    tab.click("Send to both parties")
    scenarios.wait(10s)
    expect tab.is_visible("Aboard Avra")
  })
}
