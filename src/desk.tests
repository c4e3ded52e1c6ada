import test_tabs { css }
import server/scenarios
import server/scenarios { wait }
import ../share/dates { june }
import ./account { joined, signed_in }
import ./cast { Cast }
import ./main { play }
import ./trips { trip_of }
import ./proposals

test "a new broker's desk is empty" with scenarios, test_tabs {
  play(() => {
    tab = signed_in("admin").open_tab("/")
    expect tab.texts(css(".stats dd"))
      == ["€0", "0 firm pairings", "€0", "0 proposals", "0", "0 matches"]
    expect tab.has_text(css("main"), "Nothing matches yet.")
      and tab.is_visible("No offers are out.")
  })
}

test "the desk follows a match to a firm pairing, and back" with scenarios, test_tabs {
  play(() => {
    cast = Cast()
    tab = cast.broker.open_tab("/")
    expect tab.texts(css(".stats dd"))
      == ["€0", "0 firm pairings", "€0", "0 proposals", "2", "1 match"]
    expect tab.texts(css(".match h3, .match p, .parties a, .parties small")) == [
      "Athens ⇄ Mykonos", "Saves €1,484",
      "The Lindqvists", "4 people", "5 Jun – 12 Jun 2027",
      "Cork Sailing Club", "6 people", "14 Jun – 21 Jun 2027",
      "Kyma · Bavaria 46 · 6 berths",
    ]
    expect tab.attribute(css(".chart"), "aria-label") == "Chart: Athens → Mykonos, Mykonos → Athens"

    tab.click("Propose to The Lindqvists and Cork Sailing Club")
    tab.click("Send to both parties")
    cast.accept(:outbound)
    tab.click("Desk")
    expect tab.texts(css(".stats dd"))
      == ["€0", "0 firm pairings", "€1,484", "1 proposal", "0", "0 matches"]
    expect tab.texts(css(".unanswered small")) == ["Waiting for Cork Sailing Club"]

    cast.accept(:homeward)
    wait(3s)
    expect tab.texts(css(".stats dd"))
      == ["€1,484", "1 firm pairing", "€0", "0 proposals", "0", "0 matches"]

    cast.broker.send(Server.proposals.call_off(cast.standing(), ""))
    wait(3s)
    expect tab.texts(css(".stats dd"))
      == ["€0", "0 firm pairings", "€0", "0 proposals", "2", "1 match"]
    expect tab.is_visible("Tried before")
  })
}

test "a trip's page has its near misses for a broker, and only a count for its party"
    with scenarios, test_tabs {
  play(() => {
    (cast, cy) = (Cast(), joined("cy"))
    _ = cy.send(Server.trips.add(trip_of("Early", :mykonos, :athens, [june(12)])))
    _ = cy.send(Server.trips.add(trip_of("Many", :mykonos, :athens, [june(15)], people: 9)))
    tab = cast.broker.open_tab("/trips/{cast.out}")
    expect tab.count(css(".match")) == 1 and not tab.is_visible("Edit")
    expect tab.texts(css(".near-misses small")) == [
      "Athens ⇄ Mykonos. No yacht for 9 is free in Athens, 5 Jun – 22 Jun 2027.",
      "Athens ⇄ Mykonos. One of them would have to move by 2 days.",
    ]
    expect cast.ann.open_tab("/trips/{cast.out}").has_text(css("main"), "1 trip matches yours.")
  })
}
