// These break each rule about trips on purpose, which no mutation does.
import server/private_rows { Private }
import ../share/dates { june }
import ../share/plans { Party }
import ./state { Contact, broken_rule }
import ./trips { trip_of }

fn saved_trip() -> Trip {
  Trip { owner_id: "ann", plan: trip_of("Ann", :athens, :mykonos, [june(5), june(6)]).plan }
}

fn with_trips() -> State {
  var db = State {}
  db.trips.insert("out", saved_trip())
  db
}

test "only its party can add or edit a trip" {
  rule = "only its party can add or edit a trip"
  withdrawn = Trip { ..saved_trip(), is_withdrawn: true }
  var longer = saved_trip()
  longer.plan.nights = 9
  expect broken_rule(with_trips(), "ann", db => db.trips.put("out", longer)) is none
  expect broken_rule(with_trips(), "broker", db => db.trips.put("out", withdrawn)) is none
  expect broken_rule(
    with_trips(),
    each("bo", "broker"),
    db => db.trips.put(each("out", "new"), longer),
  ) == rule
  expect broken_rule(with_trips(), "bo", db => db.trips.put("out", withdrawn)) == rule
  expect broken_rule(with_trips(), "bo", db => db.trips.put("out", Trip {
    ..longer,
    owner_id: "bo",
  })) == rule
}

test "a broker can't bring back a trip that its party has withdrawn" {
  var before = State {}
  before.trips.insert("out", Trip { ..saved_trip(), is_withdrawn: true })
  expect broken_rule(before, "broker", db => db.trips.put("out", saved_trip()))
    == "only its party can add or edit a trip"
}

test "an account's trips are limited" {
  var before = State {}
  for i in 0..199 { before.trips.insert("{i}", saved_trip()) }
  expect broken_rule(before, "ann", db => db.trips.insert("new", saved_trip())) is none
  before.trips.insert("last", saved_trip())
  expect broken_rule(before, "ann", db => db.trips.insert("new", saved_trip()))
    == "an account's trips are limited"
}

test "only its party can say who is on a trip" {
  contact = Contact { party: Party { name: "Ann" }, email: "" }
  expect broken_rule(with_trips(), "ann", db => db.contacts.put("out", Private("ann", contact)))
    is none
  expect broken_rule(
    with_trips(),
    "bo",
    db => db.contacts.put("out", Private(each("ann", "bo"), contact)),
  ) == "only its party can say who is on a trip"
}
