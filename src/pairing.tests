import ../share/dates { june }
import ../share/schedules { weeks_from }

// Ann's four sail Kyma to Mykonos on 5 June, and Bo's six bring her home from the 14th to the 21st.
pub fn proposal() -> Pairing {
  pair = Pair {
    route: Route { from: :athens, to: :mykonos },
    outbound: Leg { trip_id: "out", owner_id: "ann", people: 4 },
    homeward: Leg { trip_id: "home", owner_id: "bo", people: 6 },
    fee: 742,
  }

  Pairing(pair, Offer { yacht_id: "kyma", schedule: weeks_from(5, 14) }, Moment.epoch())
}

// Only this module can write an acceptance, and none of its code does this.
pub fn forget_outbound_acceptance(edit pairing: Pairing) { pairing.outbound_accepted = none }

test "with one acceptance, a pairing is only proposed, and lapses after its first day" {
  var pairing = proposal()
  pairing.accept(each(:outbound, :homeward), Moment.epoch())
  expect pairing.status(june(5)) == :proposed and pairing.status(june(6)) == :lapsed
}

test "with both, it's firm, then under way, and then sailed" {
  var pairing = proposal()
  for side in Side.all { pairing.accept(side, Moment.epoch()) }
  expect [5, 6, 21, 22].map(day => pairing.status(june(day)))
    == [:firm, :under_way, :under_way, :sailed]
}

test "changing the dates back doesn't bring an acceptance back" {
  var pairing = proposal()
  for side in Side.all { pairing.accept(side, Moment.epoch()) }
  pairing.change_offer(Offer { yacht_id: "kyma", schedule: weeks_from(6, 15) }, Moment.epoch())
  pairing.change_offer(proposal().offer, Moment.epoch())
  expect Side.all.all(side => pairing.answer(side) == :waiting)
}
