import test_tabs { css }
import server/scenarios
import ../share/dates { date, june }
import ./cast { Cast }
import ./fleet { yacht }
import ./main { play }
import ./pairing { proposal }
import ./trips { trip_of }

test "the brokers' table has the newest pairings, and the older ones that are current" {
  var db = State {}, ended = proposal()
  ended.end(:called_off(""), Moment.epoch())
  db.pairings.insert("a", proposal())
  for id in ["b", "c"] { db.pairings.insert(id, ended) }
  expect listed(db, june(21), 1).map(it => copy it.0) == ["c", "a"]
  expect listed(db, june(22), 1).map(it => copy it.0) == ["c"]
}

test "a broker reads each pairing, its answers and its history" with scenarios, test_tabs {
  play(() => {
    cast = Cast()
    tab = cast.broker.open_tab("/pairings")
    expect tab.is_visible("Nothing has been proposed yet.")
    declined = cast.propose()
    cast.change(cast.later_offer())
    cast.accept(:outbound)
    cast.decline(:homeward, "Too late for us.")
    _ = cast.make_firm()

    tab.reload()
    parties = "The Lindqvists, then Cork Sailing Club"
    expect tab.texts(css("tbody td")) == [
      "Athens ⇄ Mykonos", parties, "Kyma", "5 Jun – 21 Jun 2027", "Firm", "€1,484",
      "Athens ⇄ Mykonos", parties, "Kyma", "12 Jun – 30 Jun 2027", "Declined", "–",
    ]

    tab.visit("/pairings/{declined}")
    expect tab.texts(css(".itinerary strong")) == ["The Lindqvists", "Cork Sailing Club"]
    expect tab.texts(css(".answers .badge")) == ["Accepted", "Declined"]
    expect tab.texts(css(".answers small")) == ["4 people", "6 people"]
    expect tab.texts(css(".history p")) == [
      "Offered Kyma from 5 Jun and 14 Jun 2027",
      "Offered Kyma from 12 Jun and 23 Jun 2027",
      "The Lindqvists accepted",
      "Cork Sailing Club declined",
      "“Too late for us.”",
    ]
    expect not tab.is_visible("Call off")
  })
}

test "a broker calls off a firm pairing, and its parties read why" with scenarios, test_tabs {
  play(() => {
    cast = Cast()
    tab = cast.broker.open_tab("/pairings/{cast.make_firm()}")
    expect tab.is_visible("Saves €1,484")
    tab.click("Call off")
    tab.type("A note for both parties", "Kyma has lost her mast.")
    tab.click("Call it off")
    expect tab.texts(css("h1 .badge")) == ["Called off"]

    ann = cast.ann.open_tab("/trips/{cast.out}")
    expect ann.texts(css(".alert p")) == [
      "The broker called off the offer of Kyma from Sat 5 Jun 2027.",
      "“Kyma has lost her mast.”",
    ]
  })
}

test "a pairing over the new year is given with both years on every screen"
    with scenarios, test_tabs {
  play(() => {
    cast = Cast()
    _ = cast.broker.send(Server.fleet.add(yacht("Zefyros", 6, :lefkada)))
    out = cast.ann.send(Server.trips.add(trip_of("Ann", :lefkada, :athens, [date("2027-12-27")])))
    _ = cast.bo.send(Server.trips.add(trip_of("Bo", :athens, :lefkada, [date("2028-01-05")])))
    tab = cast.broker.open_tab("/desk")
    tab.click("Propose to Ann and Bo")
    tab.click("Send to both parties")
    expect tab.is_visible("Saves €2,540")
    expect tab.texts(css(".history p")) == ["Offered Zefyros from 27 Dec 2027 and 5 Jan 2028"]
    expect cast.ann.open_tab("/trips/{out}").is_visible("You save €1,270")

    tab.click("Pairings")
    expect tab.is_visible("27 Dec 2027 – 12 Jan 2028")
    tab.click("Fleet")
    expect tab.texts(css("tbody .badge")) == ["Proposed: 27 Dec 2027 – 12 Jan 2028"]
    tab.visit("/calendar?month=2028-01")
    expect tab.texts(css(".bars li")) == ["Proposed: 27 Dec 2027 – 12 Jan 2028"]
  })
}

test "a broker reads that a pairing is under way, and can't call it off" with scenarios, test_tabs {
  play(() => {
    var cast = Cast()
    id = cast.make_firm()
    cast.skip_to(june(6))
    tab = cast.broker.open_tab("/trips/{cast.out}")
    expect tab.texts(css("h1 .badge")) == ["Firm"]
    expect tab.is_visible("This trip is in a pairing aboard Kyma")
    tab.click("Open the pairing")
    expect tab.address() == "/pairings/{id}"
    expect tab.texts(css("h1 .badge")) == ["Under way"] and not tab.is_visible("Call off")
    tab.click("Fleet")
    expect tab.texts(css("tbody .badge")) == ["Under way: 5 Jun – 21 Jun 2027"]
  })
}
