import calls { Seen }
import test_tabs { css }
import server/scenarios
import server/scenarios { wait }
import ../share/dates { june }
import ./account { joined, signed_in }
import ./cast { Cast, anns_trip, bos_trip }
import ./main { play }
import ./people { disable_leaving_offers }
import ./trips { trip_of }
import ./proposals

test "a new broker's desk is empty" with scenarios, test_tabs {
  play(() => {
    tab = signed_in("admin").open_tab("/")
    expect tab.texts(css(".stats dd"))
      == ["€0", "0 firm pairings", "€0", "0 proposals", "0", "0 matches"]
    expect tab.has_text(css("main"), "Nothing matches yet.")
      and tab.is_visible("No offers are out.")
  })
}

test "the desk follows a match to a firm pairing, and back" with scenarios, test_tabs {
  play(() => {
    cast = Cast()
    tab = cast.broker.open_tab("/")
    expect tab.texts(css(".stats dd"))
      == ["€0", "0 firm pairings", "€0", "0 proposals", "2", "1 match"]
    expect tab.texts(css(".match h3, .match p, .parties a, .parties small")) == [
      "Athens ⇄ Mykonos", "Saves €1,484",
      "The Lindqvists", "4 people", "5 Jun – 12 Jun 2027",
      "Cork Sailing Club", "6 people", "14 Jun – 21 Jun 2027",
      "Kyma · Bavaria 46 · 6 berths",
    ]
    expect tab.attribute(css(".chart"), "aria-label") == "Chart: Athens → Mykonos, Mykonos → Athens"

    tab.click("Propose to The Lindqvists and Cork Sailing Club")
    tab.click("Send to both parties")
    cast.accept(:outbound)
    tab.click("Desk")
    expect tab.texts(css(".stats dd"))
      == ["€0", "0 firm pairings", "€1,484", "1 proposal", "0", "0 matches"]
    expect tab.texts(css(".unanswered small")) == ["Waiting for Cork Sailing Club"]

    cast.accept(:homeward)
    wait(3s)
    expect tab.texts(css(".stats dd"))
      == ["€1,484", "1 firm pairing", "€0", "0 proposals", "0", "0 matches"]

    cast.broker.send(Server.proposals.call_off(cast.standing(), ""))
    wait(3s)
    expect tab.texts(css(".stats dd"))
      == ["€0", "0 firm pairings", "€0", "0 proposals", "2", "1 match"]
    expect tab.is_visible("Tried before")
  })
}

test "a trip's page has its near misses for a broker, and only a count for its party"
    with scenarios, test_tabs {
  play(() => {
    (cast, cy) = (Cast(), joined("cy"))
    _ = cy.send(Server.trips.add(trip_of("Early", :mykonos, :athens, [june(12)])))
    _ = cy.send(Server.trips.add(trip_of("Many", :mykonos, :athens, [june(15)], people: 9)))
    tab = cast.broker.open_tab("/trips/{cast.out}")
    expect tab.count(css(".match")) == 1 and not tab.is_visible("Edit")
    expect tab.texts(css(".near-misses small")) == [
      "Athens ⇄ Mykonos. No yacht for 9 is free in Athens, 5 Jun – 22 Jun 2027.",
      "Athens ⇄ Mykonos. One of them would have to move by 2 days.",
    ]
    expect cast.ann.open_tab("/trips/{cast.out}").has_text(css("main"), "1 trip matches yours.")
  })
}

test "the desk lists the best 30 matches, and a trip's page has all of its own"
    with scenarios, test_tabs {
  play(() => {
    cast = Cast()
    for _ in 0..5 {
      _ = cast.ann.send(Server.trips.add(anns_trip()))
      _ = cast.bo.send(Server.trips.add(bos_trip()))
    }

    tab = cast.broker.open_tab("/desk")
    expect tab.count(css(".match")) == 30
    expect tab.is_visible("These are the best 30 of 36. Each trip's page has its own.")
    tab.visit("/trips/{cast.out}")
    expect tab.count(css(".match")) == 6
    expect cast.ann.open_tab("/trips/{cast.out}").has_text(css("main"), "6 trips match yours.")
  })
}

test "an offer counts as on offer through its first day, and is then only listed"
    with scenarios, test_tabs {
  play(() => {
    var cast = Cast()
    _ = cast.propose()
    cast.skip_to(june(5))
    tab = cast.broker.open_tab("/desk")
    expect tab.texts(css(".stats dd"))[2..4] == ["€1,484", "1 proposal"]
    cast.move_clock_to(june(6))
    tab.reload()
    expect tab.texts(css(".stats dd"))
      == ["€0", "0 firm pairings", "€0", "0 proposals", "0", "0 matches"]
    expect tab.texts(css(".unanswered .badge")) == ["Lapsed"]
  })
}

const warning_parts = ".warnings a, .warnings small, .warnings .badge"

test "the desk warns of an offer just while its yacht is laid up" with scenarios, test_tabs {
  play(() => {
    cast = Cast()
    (id, tab) = (cast.propose(), cast.broker.open_tab("/desk"))
    cast.accept(:outbound)
    expect tab.count(css(".warnings")) == 0
    cast.set_kyma_laid_up(true)
    wait(3s)
    expect tab.texts(css(warning_parts))
      == ["Athens ⇄ Mykonos, Sat 5 Jun 2027", "Kyma is laid up.", "Proposed"]
    expect tab.attribute(css(".warnings a"), "href") == "/pairings/{id}"
    cast.set_kyma_laid_up(false)
    wait(3s)
    expect tab.count(css(".warnings")) == 0
  })
}

test "a firm pairing stays firm, with one warning for both reasons, until it's called off"
    with scenarios, test_tabs {
  play(() => {
    cast = Cast()
    (_, tab) = (cast.make_firm(), cast.broker.open_tab("/desk"))
    cast.set_kyma_laid_up(true)
    cast.set_disabled("ann", true)
    wait(3s)
    expect tab.texts(css(".stats dd"))[..2] == ["€1,484", "1 firm pairing"]
    expect tab.texts(css(warning_parts)) == [
      "Athens ⇄ Mykonos, Sat 5 Jun 2027",
      "Kyma is laid up. The account of The Lindqvists is disabled.",
      "Firm",
    ]

    cast.broker.send(Server.proposals.call_off(cast.standing(), ""))
    wait(3s)
    expect tab.count(css(".warnings")) == 0
    expect cast.statuses_for_broker() == [:withdrawn, :looking]
  })
}

test "an open desk follows either account being disabled and enabled" with scenarios, test_tabs {
  play(() => {
    cast = Cast()
    (_, tab) = (cast.make_firm(), cast.broker.open_tab("/desk"))
    for name in ["ann", "bo"] { cast.set_disabled(name, true) }
    wait(3s)
    bos = "The account of Cork Sailing Club is disabled."
    expect tab.texts(css(".warnings small")) == ["The account of The Lindqvists is disabled. {bos}"]
    cast.set_disabled("ann", false)
    wait(3s)
    expect tab.texts(css(".warnings small")) == [bos]
  })
}

fn warned_of() -> List<Text> {
  signed_in("admin").send(Server.desk.warnings()).map(it => it.pairing.standing.id)
}

test "warnings are soonest first, and stop once a pairing has lapsed or been sailed"
    with scenarios {
  play(() => {
    var cast = Cast()
    cy = joined("cy")
    later = cast.propose()
    cast.change(cast.later_offer())
    sooner = cast.another(cy, cast.bo, "Meltemi").make_firm()
    _ = cast.another(cy, cast.ann, "Untroubled").propose()
    disable_leaving_offers(cast.broker, "bo")
    expect warned_of() == [sooner, later]

    cast.move_clock_to(june(12))  // It's the later one's first day.
    expect warned_of() == [sooner, later]
    cast.move_clock_to(june(13))
    expect warned_of() == [sooner]
    cast.move_clock_to(june(21))  // It's the sooner one's last day.
    expect warned_of() == [sooner]
    cast.move_clock_to(june(22))
    expect warned_of().is_empty()
  })
}
