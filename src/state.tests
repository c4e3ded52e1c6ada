// These tests break each rule in `State.rules` on purpose. The mutations never do, so nothing else
// would notice if a rule were weakened or removed.
import ../share/dates { june, march }
import ./fleet { yacht }
import ./trips { trip_of }

// Returns the name of the rule that this edit by `user_id` breaks, or none if it's allowed.
pub fn broken_rule(
  before: State,
  user_id: Str,
  make_edit: fn(edit State),
  today: Date = march(1),
) -> Text? {
  var tx = change_by(user_id, today)
  broken_rule_in(edit tx, before, make_edit)
}

pub fn change_by(user_id: Str, today: Date) -> saved_state.Tx {
  role = if user_id == "broker" { Role.broker } else { Role.sailor }
  saved_state.fake_tx(user_id, today.start_of_day() + 9h, role.rank())
}

pub fn broken_rule_in(edit tx: saved_state.Tx, before: State, make_edit: fn(edit State)) -> Text? {
  var after = copy before
  make_edit(edit after)
  saved_state.run_rules(before, after, edit tx)
  tx.broken_rule.map(rule => "{rule.text()}")
}

// Returns the account's id.
pub fn add_disabled_account(edit tx: saved_state.Tx) -> Text {
  leaver = members.add_account(edit tx, "leaver", members.no_password(), database)
  members.disable(edit tx, leaver.id, members.allowed_by_app(), database)
  leaver.id
}

test "only a broker can set someone else's name" {
  expect broken_rule(State {}, each("ann", "broker"), db => db.names.put("ann", "Ann")) is none
  expect broken_rule(State {}, "bo", db => db.names.put("ann", "Ann"))
    == "only a broker can set someone else's name"
}

test "only a broker keeps the fleet" {
  kyma = yacht("Kyma", 6, :paros)
  expect broken_rule(State {}, "broker", db => db.yachts.put("kyma", kyma)) is none
  expect broken_rule(State {}, "ann", db => db.yachts.put("kyma", kyma))
    == "only a broker keeps the fleet"
}

test "only a broker sets the fee" {
  expect broken_rule(State {}, "broker", db => { db.tariff.per_mile = 0 }) is none
  expect broken_rule(State {}, "ann", db => { db.tariff.per_mile = 0 })
    == "only a broker sets the fee"
}

fn saved_trip() -> Trip {
  Trip { owner_id: "ann", plan: trip_of("Ann", :athens, :mykonos, [june(5), june(6)]).plan }
}

fn with_trips() -> State {
  var db = State {}
  db.trips.insert("out", saved_trip())
  db
}

test "only its party can add or edit a trip" {
  rule = "only its party can add or edit a trip"
  withdrawn = Trip { ..saved_trip(), is_withdrawn: true }
  var longer = saved_trip()
  longer.plan.nights = 9
  expect broken_rule(with_trips(), "ann", db => db.trips.put("out", longer)) is none
  expect broken_rule(with_trips(), "broker", db => db.trips.put("out", withdrawn)) is none
  expect broken_rule(
    with_trips(),
    each("bo", "broker"),
    db => db.trips.put(each("out", "new"), longer),
  ) == rule
  expect broken_rule(with_trips(), "bo", db => db.trips.put("out", withdrawn)) == rule
  expect broken_rule(with_trips(), "bo", db => db.trips.put("out", Trip {
    ..longer,
    owner_id: "bo",
  })) == rule
}

test "a broker can't bring back a trip that its party has withdrawn" {
  var before = State {}
  before.trips.insert("out", Trip { ..saved_trip(), is_withdrawn: true })
  expect broken_rule(before, "broker", db => db.trips.put("out", saved_trip()))
    == "only its party can add or edit a trip"
}

test "an account's trips are limited" {
  var before = State {}
  for i in 0..199 { before.trips.insert("{i}", saved_trip()) }
  expect broken_rule(before, "ann", db => db.trips.insert("new", saved_trip())) is none
  before.trips.insert("last", saved_trip())
  expect broken_rule(before, "ann", db => db.trips.insert("new", saved_trip()))
    == "an account's trips are limited"
}

test "only its party can say who is on a trip" {
  contact = Contact { party: Party { name: "Ann" }, email: "" }
  expect broken_rule(with_trips(), "ann", db => db.contacts.put("out", Private("ann", contact)))
    is none
  expect broken_rule(
    with_trips(),
    "bo",
    db => db.contacts.put("out", Private(each("ann", "bo"), contact)),
  ) == "only its party can say who is on a trip"
}
