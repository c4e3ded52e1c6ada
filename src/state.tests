// These tests break each rule in `State.rules` on purpose. The mutations never do, so nothing else
// would notice if a rule were weakened or removed.
import time
import ./fleet { yacht }

// Returns the name of the rule that this edit by `user_id` breaks, or none if it's allowed.
fn broken_rule(before: State, user_id: Str, make_edit: fn(edit State)) -> Text? {
  role = if user_id == "broker" { Role.broker } else { Role.sailor }
  now = time.parse("2027-03-01T09:00:00Z") else panic("that's a time")
  var after = copy before, tx = saved_state.fake_tx(user_id, now, role.rank())
  make_edit(edit after)
  saved_state.run_rules(before, after, edit tx)
  tx.broken_rule.map(rule => "{rule.text()}")
}

test "only a broker can set someone else's name" {
  expect broken_rule(State {}, each("ann", "broker"), db => db.names.put("ann", "Ann")) is none
  expect broken_rule(State {}, "bo", db => db.names.put("ann", "Ann"))
    == "only a broker can set someone else's name"
}

test "only a broker keeps the fleet" {
  kyma = yacht("Kyma", 6, :paros)
  expect broken_rule(State {}, "broker", db => db.yachts.put("kyma", kyma)) is none
  expect broken_rule(State {}, "ann", db => db.yachts.put("kyma", kyma))
    == "only a broker keeps the fleet"
}

test "only a broker sets the fee" {
  expect broken_rule(State {}, "broker", db => { db.tariff.per_mile = 0 }) is none
  expect broken_rule(State {}, "ann", db => { db.tariff.per_mile = 0 })
    == "only a broker sets the fee"
}
