// These tests and the *_rules.tests break each of the store's rules on purpose. The mutations never
// do, so nothing else would notice if a rule were weakened or removed.
import ../share/dates { june, march }
import ./fleet { yacht }

// Returns the name of the rule that this edit by `user_id` breaks, or none if it's allowed.
pub fn broken_rule(
  before: State,
  user_id: Str,
  make_edit: fn(edit State),
  today: Date = march(1),
) -> Text? {
  var tx = change_by(user_id, today)
  broken_rule_in(edit tx, before, make_edit)
}

pub fn change_by(user_id: Str, today: Date) -> saved_state.Tx {
  role = if user_id == "broker" { Role.broker } else { Role.sailor }
  saved_state.fake_tx(user_id, today.start_of_day() + 9h, role.rank())
}

pub fn broken_rule_in(edit tx: saved_state.Tx, before: State, make_edit: fn(edit State)) -> Text? {
  var after = copy before
  make_edit(edit after)
  saved_state.run_rules(before, after, edit tx)
  tx.broken_rule.map(rule => "{rule.text()}")
}

// Returns the account's id.
pub fn add_disabled_account(edit tx: saved_state.Tx) -> Text {
  leaver = members.add_account(edit tx, "leaver", members.no_password(), database)
  members.disable(edit tx, leaver.id, members.allowed_by_app(), database)
  leaver.id
}

test "only a broker can set someone else's name" {
  expect broken_rule(State {}, each("ann", "broker"), db => db.names.put("ann", "Ann")) is none
  expect broken_rule(State {}, "bo", db => db.names.put("ann", "Ann"))
    == "only a broker can set someone else's name"
}

test "only a broker keeps the fleet" {
  kyma = yacht("Kyma", 6, :paros)
  expect broken_rule(State {}, "broker", db => db.yachts.put("kyma", kyma)) is none
  expect broken_rule(State {}, "ann", db => db.yachts.put("kyma", kyma))
    == "only a broker keeps the fleet"
}

test "only a broker sets the fee" {
  expect broken_rule(State {}, "broker", db => { db.tariff.per_mile = 0 }) is none
  expect broken_rule(State {}, "ann", db => { db.tariff.per_mile = 0 })
    == "only a broker sets the fee"
}
