// What a broker looks at first.
import server/backend { Now, Staff, User }
import ../share/passages { Route }
import ./greek_time { today }
import ./market
import ./pairings
import ./pairings { ShownPairing }
import ./state { State }

// `unanswered` has the pairings that are proposed or have lapsed, soonest first.
pub data Summary {
  saved: Int,
  firm_count: Int,
  unanswered: List<ShownPairing>,
  looking_count: Int,
  wanted_routes: List<Route>,
}

export query summary(staff: Staff, db: State, now: Now) -> Summary {
  (broker, day) = (User.of_staff(staff), today(now))
  var firm_savings = List<Int>(), unanswered = List<ShownPairing>()
  for row in db.pairings.all_by(it => it.held_yacht) {
    held = row.value()
    if held.is_firm() {
      firm_savings.push(held.pair.saving())
    } else {
      unanswered.push(pairings.shown(db, broker, row.key(), held, day))
    }
  }

  seekers = market.seekers(db, day)
  Summary {
    saved: firm_savings.sum(),
    firm_count: firm_savings.size,
    unanswered: unanswered.sorted_by(it => it.offer.schedule.outbound.start),
    looking_count: seekers.size,
    wanted_routes: Set.of(seekers.map(it => it.plan.route)).into_list(),
  }
}
