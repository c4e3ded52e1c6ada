// These break each rule about calendars on purpose, which no mutation does.
import ../share/dates { june }
import ../share/entries { at_the_edges, yard }
import ../share/schedules { Side }
import ./pairing { proposal }
import ./pairing_rules { broken_by, offer, proposed, unpaired, with_answers }
import ./state { broken_rule }

const no_clash = "no pairing clashes with its yacht's calendar"

test "only a broker keeps a calendar" {
  (rule, entry) = ("only a broker keeps a calendar", yard("kyma", june(1), june(2)))
  var before = unpaired()
  before.entries.insert("old", yard("kyma", june(1), june(1)))
  id = each("old", "new")
  expect broken_rule(before, "broker", db => db.entries.put(id, entry)) is none
  expect broken_rule(before, "ann", db => db.entries.put(id, entry)) == rule
  expect broken_rule(before, "ann", db => db.entries.remove("old")) == rule
}

test "no pairing clashes with its yacht's calendar, whichever came first" {
  yacht_id = each("kyma", "avra")
  for (entry, shares_a_day) in at_the_edges(yacht_id) {
    expected: Text? = if shares_a_day and yacht_id == "kyma" { no_clash } else { none }
    expect broken_rule(proposed(), "broker", db => db.entries.insert("e", entry)) == expected

    var entered = unpaired()
    entered.entries.insert("e", entry)
    expect broken_rule(entered, "broker", db => db.pairings.insert("p", proposal())) == expected
  }
}

test "neither an entry nor a pairing can be moved onto the other" {
  var before = proposed()
  before.entries.insert("e", yard("kyma", june(23), june(23)))
  before.entries.insert("f", yard("avra", june(10), june(10)))
  moved = each(offer("kyma", 6, 15), offer("avra"))
  expect broken_by(before, "broker", it => it.change_offer(moved, Moment.epoch())) == no_clash

  entry = yard("kyma", june(10), june(10))
  expect broken_rule(before, "broker", db => db.entries.put(each("e", "f"), entry)) == no_clash
}

fn make_way_for_yard_time(edit db: State) {
  _ = db.pairings.update("p", it => it.end(:called_off(""), Moment.epoch()))
  db.entries.insert("e", yard("kyma", june(10), june(10)))
}

test "no change to a calendar alters a firm pairing" {
  expect broken_rule(with_answers([:outbound]), "broker", make_way_for_yard_time) is none
  expect broken_rule(with_answers(Side.all), "broker", make_way_for_yard_time)
    == "no change to a calendar alters a firm pairing"
}
