import test_tabs { css }
import server/scenarios
import server/scenarios { TestClient, anonymous, kill, move_clock, start }
import ../share/dates { june, march }
import ../share/passages { Route }
import ../share/plans { HeadCount, Nights, PartyName }
import ../share/ports { Port }
import ./account { joined, signed_in }
import ./cast { Cast }
import ./main { play }
import ./matches
import ./pairings
import ./people { disable_leaving_offers, id_of, invited }
import ./proposals

pub fn trip_of(
  name: PartyName,
  from: Port,
  to: Port,
  starts: [Date],
  people: HeadCount = 4,
  nights: Nights = 7,
) -> Details {
  Details {
    party: Party { name },
    plan: Plan { route: Route { from, to }, people, nights, starts: starts.map(it => it) },
  }
}

pub fn withdraw_as(client: TestClient, id: Str) {
  plan = client.send(Server.trips.one(id)).details.plan
  client.send(Server.trips.withdraw(Seen.of(Request { id, plan })))
}

fn to_mykonos(starts: [Date]) -> Details { trip_of("The Lindqvists", :athens, :mykonos, starts) }

test "a trip is added once, even if it's sent again after the server is killed" with scenarios {
  play(() => {
    ann = joined("ann")
    same_call = ann.with_header("idempotency-key", "k1")
    id = same_call.send(Server.trips.add(to_mykonos([june(12), june(5), june(12)])))
    kill()
    start([])
    expect same_call.send(Server.trips.add(to_mykonos([june(12), june(5), june(12)]))) == id
    expect ann.send(Server.trips.mine()).map(it => it.details) == [to_mykonos([june(5), june(12)])]
  })
}

test "a start date can't have passed, or be over two years away" with scenarios {
  play(() => {
    ann = joined("ann")
    expect ann.send(Server.trips.add(to_mykonos([june(5), dates.after(march(1), -1)]))) fails e
      and e.message == "Sun 28 Feb 2027 has already passed."
    expect ann.send(Server.trips.add(to_mykonos([dates.after(march(1), 731)]))) fails e
      and e.message == "Choose dates within the next two years."
    _ = ann.send(Server.trips.add(to_mykonos([march(1), dates.after(march(1), 730)])))
  })
}

test "a trip whose dates have passed is revived by adding one" with scenarios {
  play(() => {
    (ann, asked) = (joined("ann"), to_mykonos([march(2)]))
    id = ann.send(Server.trips.add(asked))
    move_clock(24h)
    expect ann.send(Server.trips.one(id)).status == :looking
    move_clock(24h)
    expect ann.send(Server.trips.one(id)).status == :expired
    _ = ann.send(Server.trips.update(id, Edit.of(asked, to_mykonos([march(2), june(5)]))))
    expect ann.send(Server.trips.one(id)).status == :looking
  })
}

test "a stranger can't find a trip, and a broker can withdraw it but not edit it" with scenarios {
  play(() => {
    (ann, bo, broker, asked) =
      (joined("ann"), joined("bo"), signed_in("admin"), to_mykonos([june(5)]))
    id = ann.send(Server.trips.add(asked))
    editing = Server.trips.update(id, Edit.of(asked, to_mykonos([june(6)])))
    withdrawing = Server.trips.withdraw(Seen.of(Request { id, plan: asked.plan }))
    expect anonymous().send(Server.trips.one(id)) fails e and e.kind is :signed_out
    expect bo.send(Server.trips.one(id)) fails e and e.kind is :not_found
    expect bo.send(editing) fails e and e.kind is :not_found
    expect bo.send(withdrawing) fails e and e.kind is :not_found
    expect broker.send(editing) fails e and e.kind is :forbidden

    broker.send(withdrawing)
    expect ann.send(Server.trips.one(id)).status == :withdrawn
    expect ann.send(editing) fails e and e.message == "This trip has been withdrawn."
  })
}

test "an account has at most ten trips to come" with scenarios {
  play(() => {
    (ann, adding) = (joined("ann"), Server.trips.add(to_mykonos([june(5)])))
    ids = List.filled_by(10, _ => ann.send(adding))
    expect ann.send(adding) fails e and e.message.contains("Withdraw one first")
    withdraw_as(ann, ids[0])
    _ = ann.send(adding)
  })
}

test "with ten trips to come, one whose dates have passed can be edited but not revived"
    with scenarios {
  play(() => {
    (ann, asked) = (joined("ann"), to_mykonos([march(1)]))
    id = ann.send(Server.trips.add(asked))
    move_clock(24h)
    for _ in 0..10 { _ = ann.send(Server.trips.add(to_mykonos([june(5)]))) }

    expect ann.send(Server.trips.update(id, Edit.of(asked, to_mykonos([june(5)])))) fails e
      and e.message.contains("Withdraw one first")
    reachable = Details { ..asked, party: Party { ..asked.party, phone: "+46 70 123" } }
    expect ann.send(Server.trips.update(id, Edit.of(asked, reachable))) == reachable
  })
}

test "a trip that has been sailed isn't one of the ten, though it had a later start date"
    with scenarios {
  play(() => {
    var cast = Cast()
    _ = cast.make_firm()
    adding = Server.trips.add(to_mykonos([june(30)]))
    for _ in 0..9 { _ = cast.bo.send(adding) }
    expect cast.bo.send(adding) fails e and e.message.contains("Withdraw one first")

    cast.skip_to(june(22))
    expect cast.trip_statuses() == [:sailed, :sailed]
    expect cast.bo.send(adding) succeeds
  })
}

test "an account can ask for 200 trips in all, and then still edit them" with scenarios {
  set_time_limit(3m)
  play(() => {
    (ann, asked) = (joined("ann"), to_mykonos([june(5)]))
    for _ in 0..199 { withdraw_as(ann, ann.send(Server.trips.add(asked))) }
    last = ann.send(Server.trips.add(asked))
    expect ann.send(Server.trips.add(asked)) fails e and e.message.contains("asked for 200 trips")
    expect ann.send(Server.trips.update(last, Edit.of(asked, to_mykonos([june(6)])))) succeeds
    expect joined("bo").send(Server.trips.add(asked)) succeeds
  })
}

test "disabling an account withdraws its trips that aren't in a firm pairing" with scenarios {
  play(() => {
    (cast, (cy, cy_id)) = (Cast(), invited("cy"))
    ids = List.filled_by(2, _ => cy.send(Server.trips.add(to_mykonos([june(5)]))))
    _ = Cast { ..cast, ann: cy, out: ids[0] }.make_firm()
    cast.broker.send(Server.people.set_disabled(cy_id, true))
    statuses = [ids[0], ids[1], cast.out].map(id => cast.broker.send(Server.trips.one(id)).status)
    expect statuses == [:firm, :withdrawn, :looking]
  })
}

test "a disabled account's trip isn't matched again once its pairing ends" with scenarios {
  play(() => {
    cast = Cast()
    _ = cast.propose()
    disable_leaving_offers(cast.broker, "ann")
    cast.decline(:homeward)
    expect cast.broker.send(Server.matches.list(none)).ready_count == 0
    expect cast.bo.send(Server.matches.count_for(cast.home)) == 0
    expect cast.propose() fails e and e.message == "One of these trips has been withdrawn."
  })
}

test "a pairing with a disabled account can be called off, but not changed until that's enabled"
    with scenarios {
  (name, statuses) =
    each<(Text, List<TripStatus>)>(("ann", [:withdrawn, :looking]), ("bo", [:looking, :withdrawn]))
  play(() => {
    cast = Cast()
    (broker, id, leaver) = (cast.broker, cast.make_firm(), id_of(cast.broker, name))
    changing = Server.proposals.change(cast.standing(), cast.later_offer())
    broker.send(Server.people.set_disabled(leaver, true))
    expect broker.send(changing) fails e and e.message.contains("has been disabled")
    broker.send(Server.people.set_disabled(leaver, false))
    broker.send(changing)

    disable_leaving_offers(broker, name)
    standing = broker.send(Server.pairings.one(id)).pairing.standing
    broker.send(Server.proposals.call_off(Seen.of(standing), ""))
    expect cast.statuses_for_broker() == statuses
  })
}

test "the brokers' table has the newest trips, and the older ones that are current" {
  var db = State {}
  for (id, start) in [("a", 5), ("b", 4), ("c", 3), ("d", 2)] {
    db.trips.insert(id, Trip { owner_id: "ann", plan: to_mykonos([june(start)]).plan })
  }

  expect listed_ids(db, june(5), 2) == ["d", "c", "a"]
}

// ## Through the page

test "a party plans a trip, changes its dates and withdraws it" with scenarios, test_tabs {
  play(() => {
    tab = joined("ann").open_tab("/")
    expect tab.is_visible("Where would you like to sail?")
    tab.click("Plan a trip")
    tab.type("From", "Athens")
    tab.type("To", "Athens")
    tab.type("People", "5")
    tab.type("Party name", "The Lindqvists")
    tab.click("Send to the broker")
    expect tab.has_text(css("form"), "Choose from 1 to 60 start dates.")
    tab.click("Sat 3 Apr 2027")
    tab.click("Later month")
    tab.click("Later month")
    tab.click("Sat 5 Jun 2027")
    tab.click("Send to the broker")
    expect tab.has_text(css("form"), "A one-way trip has to end at a different port.")
    tab.type("To", "Mykonos")
    expect tab.has_text(css("aside"), "€742 to bring the yacht 82 miles home")
    expect tab.texts(css("svg text")) == ["Athens", "Mykonos"]
    tab.click("Send to the broker")
    expect tab.is_visible("The Lindqvists · 5 people · 7 nights")
    expect tab.is_visible("Looking for a party sailing Mykonos → Athens")
    expect tab.texts(css("dd .badge")) == ["Sat 3 Apr 2027", "Sat 5 Jun 2027"]

    tab.click("Edit")
    tab.click("Remove Sat 3 Apr 2027")
    tab.click("Sun 2 May 2027")
    tab.click("Save")
    expect tab.texts(css("dd .badge")) == ["Sun 2 May 2027", "Sat 5 Jun 2027"]
    tab.visit("/")
    expect tab.texts(css(".cards p")) == [
      "5 people · 7 nights",
      "2 start dates, 2 May – 5 Jun 2027",
      "A pairing would save you €742.",
    ]

    tab.click("Athens → Mykonos")
    tab.click("Withdraw")
    tab.click("Withdraw it")
    expect tab.is_visible("This trip has been withdrawn") and not tab.is_visible("Edit")
  })
}

test "Withdraw is stopped once if the party has revived its trip meanwhile"
    with scenarios, test_tabs {
  play(() => {
    (ann, asked) = (joined("ann"), to_mykonos([march(1)]))
    id = ann.send(Server.trips.add(asked))
    move_clock(24h)
    tab = signed_in("admin").open_tab("/trips/{id}")
    expect tab.is_visible("Every start date has passed")
    tab.click("Withdraw")
    _ = ann.send(Server.trips.update(id, Edit.of(asked, to_mykonos([june(5)]))))
    scenarios.wait(3s)
    tab.click("Withdraw it")
    expect ann.send(Server.trips.one(id)).status == :looking
    tab.click("Withdraw")
    tab.click("Withdraw it")
    expect ann.send(Server.trips.one(id)).status == :withdrawn
  })
}

test "a broker reads every party's trips, newest first" with scenarios, test_tabs {
  play(() => {
    cast = Cast()
    _ = cast.propose()
    cast.accept(:outbound)
    _ = cast.bo.send(
      Server.trips.add(
        trip_of("Two Teachers", :kos, :rhodes, [june(9), june(2)], people: 2, nights: 5)
      )
    )
    expect cast.broker.open_tab("/requests")
        .texts(css("tbody td"))
        .chunks(7)
        .map(it => it.join(" | "))
      == [
        "Two Teachers | Kos | Rhodes | 2 | 5 | 2 start dates, 2 Jun – 9 Jun 2027 | Looking",
        "Cork Sailing Club | Mykonos | Athens | 6 | 7 | 14 Jun – 21 Jun 2027 | Offer to answer",
        "The Lindqvists | Athens | Mykonos | 4 | 7 | 5 Jun – 12 Jun 2027 | Accepted",
      ]
    expect cast.ann.send(Server.trips.everyones()) fails e and e.kind is :forbidden
  })
}

test "the calendar puts each day under its weekday, and none that has passed can be ticked"
    with scenarios, test_tabs {
  play(() => {
    move_clock(24h)
    tab = joined("ann").open_tab("/trips/new")
    expect tab.is_disabled("Mon 1 Mar 2027") and not tab.is_disabled("Tue 2 Mar 2027")

    // March begins on a Monday and April on a Thursday, so there are three gaps.
    expect tab.texts(css(".month h3")) == ["March 2027", "April 2027"]
    expect tab.count(css(".month > span")) == 3
  })
}

test "a broker reads how to reach a party" with scenarios, test_tabs {
  play(() => {
    party = Party { name: "The Lindqvists", phone: "+46 70 123", note: "We have a dog." }
    id = joined("ann").send(Server.trips.add(Details { ..to_mykonos([june(5)]), party }))
    expect signed_in("admin").open_tab("/trips/{id}").texts(css(".facts dd"))
      == ["82 nautical miles", "Sat 5 Jun 2027", "ann@example.com", "+46 70 123", "We have a dog."]
  })
}
