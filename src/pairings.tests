import test_tabs { css }
import server/scenarios
import ../share/dates { june }
import ./cast { Cast }
import ./main { play }
import ./pairing { proposal }

test "the brokers' table has the newest pairings, and the older ones that are current" {
  var db = State {}, ended = proposal()
  ended.end(:called_off(""), Moment.epoch())
  db.pairings.insert("a", proposal())
  for id in ["b", "c"] { db.pairings.insert(id, ended) }
  expect listed(db, june(21), 1).map(it => copy it.0) == ["c", "a"]
  expect listed(db, june(22), 1).map(it => copy it.0) == ["c"]
}

test "a broker reads each pairing, its answers and its history" with scenarios, test_tabs {
  play(() => {
    cast = Cast()
    tab = cast.broker.open_tab("/pairings")
    expect tab.is_visible("Nothing has been proposed yet.")
    declined = cast.propose()
    cast.change(cast.later_offer())
    cast.accept(:outbound)
    cast.decline(:homeward, "Too late for us.")
    _ = cast.make_firm()

    tab.reload()
    parties = "The Lindqvists, then Cork Sailing Club"
    expect tab.texts(css("tbody td")) == [
      "Athens ⇄ Mykonos", parties, "Kyma", "5 Jun – 21 Jun 2027", "Firm", "€1,484",
      "Athens ⇄ Mykonos", parties, "Kyma", "12 Jun – 30 Jun 2027", "Declined", "–",
    ]

    tab.visit("/pairings/{declined}")
    expect tab.texts(css(".itinerary strong")) == ["The Lindqvists", "Cork Sailing Club"]
    expect tab.texts(css(".answers .badge")) == ["Accepted", "Declined"]
    expect tab.texts(css(".answers small")) == ["4 people", "6 people"]
    expect tab.texts(css(".history p")) == [
      "Offered Kyma from 5 Jun and 14 Jun 2027",
      "Offered Kyma from 12 Jun and 23 Jun 2027",
      "The Lindqvists accepted",
      "Cork Sailing Club declined",
      "“Too late for us.”",
    ]
    expect not tab.is_visible("Call off")
  })
}

test "a broker calls off a firm pairing, and its parties read why" with scenarios, test_tabs {
  play(() => {
    cast = Cast()
    tab = cast.broker.open_tab("/pairings/{cast.make_firm()}")
    expect tab.is_visible("Saves €1,484")
    tab.click("Call off")
    tab.type("A note for both parties", "Kyma has lost her mast.")
    tab.click("Call it off")
    expect tab.texts(css("h1 .badge")) == ["Called off"]

    ann = cast.ann.open_tab("/trips/{cast.out}")
    expect ann.texts(css(".alert p")) == [
      "The broker called off the offer of Kyma from Sat 5 Jun 2027.",
      "“Kyma has lost her mast.”",
    ]
  })
}
