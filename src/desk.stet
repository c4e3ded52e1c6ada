// What a broker looks at first.
import time { Date }
import server/backend { Now, Staff, User }
import server/members { Members }
import ../share/passages { Route }
import ../share/schedules { Side }
import ./access
import ./greek_time { today }
import ./market
import ./pairing { Pairing }
import ./pairings
import ./pairings { ShownPairing }
import ./state { database, State }

// `unanswered` has the pairings that are proposed or have lapsed, soonest first.
pub data Summary {
  saved: Int,
  firm_count: Int,
  unanswered: List<ShownPairing>,
  looking_count: Int,
  wanted_routes: List<Route>,
}

export query summary(staff: Staff, db: State, now: Now) -> Summary {
  (broker, day) = (User.of_staff(staff), today(now))
  var firm_savings = List<Int>(), unanswered = List<ShownPairing>()
  for row in db.pairings.all_by(it => it.held_yacht) {
    held = row.value()
    if held.is_firm() {
      firm_savings.push(held.pair.saving())
    } else {
      unanswered.push(pairings.shown(db, broker, row.key(), held, day))
    }
  }

  seekers = market.seekers(db, day)
  Summary {
    saved: firm_savings.sum(),
    firm_count: firm_savings.size,
    unanswered: unanswered.sorted_by(it => it.offer.schedule.first_day()),
    looking_count: seekers.size,
    wanted_routes: Set.of(seekers.map(it => it.plan.route)).into_list(),
  }
}

// Why a pairing can't be sailed as it stands.
pub type Trouble = laid_up | disabled(Side)

pub data Warning { pairing: ShownPairing, troubles: List<Trouble> }

// The soonest come first. A query that takes `db` can't read the accounts, so this fetches both.
export query warnings(staff: Staff, now: Now) -> List<Warning> {
  find_warnings(database.state(), database.members(), User.of_staff(staff), today(now))
}

fn find_warnings(db: State, accounts: Members, broker: User, day: Date) -> List<Warning> {
  var found = List<Warning>()
  for row in db.pairings.all_by(it => it.held_yacht) {
    held = row.value()
    troubles = troubles_of(db, accounts, held, day)
    if troubles.is_empty() { continue }
    found.push(Warning { pairing: pairings.shown(db, broker, row.key(), held, day), troubles })
  }

  found.sorted_by(it => it.pairing.offer.schedule.first_day())
}

fn troubles_of(db: State, accounts: Members, held: Pairing, day: Date) -> List<Trouble> {
  // A pairing that anyone still counts on is never passed over, and no other is flagged.
  spec is_counted_on = held.ending is none
    and (day <= held.offer.schedule.outbound.start
      or (held.is_agreed() and not held.offer.schedule.is_over(day)))
  claim result.has(:laid_up)
    == (is_counted_on and db.yachts.row(held.offer.yacht_id)?.is_laid_up == true)
  claim every side: Side {
    result.has(:disabled(side))
      == (is_counted_on and accounts.get(held.pair.leg(side).owner_id)?.disabled == true)
  }

  var found = List<Trouble>()
  if held.status(day) is not :proposed | :firm | :under_way { return found }
  if db.yacht_of(held.offer).is_laid_up { found.push(:laid_up) }
  for side in Side.all {
    if access.is_disabled(accounts, held.pair.leg(side).owner_id) { found.push(:disabled(side)) }
  }

  found
}
