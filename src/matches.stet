// The trips that could be paired, and those that nearly could.
import server/backend { Now, Staff, User }
import ../share/passages { Route }
import ../share/plans { Plan }
import ../share/schedules { Schedule }
import ../share/yachts { Yacht }
import ./access
import ./greek_time { today }
import ./market
import ./matching
import ./matching { Candidate, Seeker }
import ./state { State }

const max_listed = 30

pub data Applicant { trip_id: Text, name: Text, plan: Plan }

pub type Prospect = ready(yacht: Yacht, schedule: Schedule) | needs_yacht(Schedule) | days_off(Int)

// `route` is the way out, and `saving` is both parties' fees together. If the two have been paired
// before, `earlier_id` is the last such pairing.
pub data Match {
  route: Route,
  outbound: Applicant,
  homeward: Applicant,
  prospect: Prospect,
  saving: Int,
  earlier_id: Text?,
}

// The lists have only the best, but the count is of them all.
pub data Found { ready: List<Match>, ready_count: Int, near_misses: List<Match> }

// Gives everyone's matches, or just one trip's.
export query list(staff: Staff, db: State, now: Now, trip_id: Text?) -> Found {
  broker = User.of_staff(staff)
  seekers = market.seekers(db, today(now))
  all = matching.candidates(seekers, market.boats(db, today(now)), today(now), trip_id)
  (ready, near) =
    (all.filter(it => it.fit is :matches(_)), all.filter(it => it.fit is not :matches(_)))
  Found {
    ready: best(db, seekers, ready).map(it => shown(db, broker, seekers, it)),
    ready_count: ready.size,
    near_misses: best(db, seekers, near).map(it => shown(db, broker, seekers, it)),
  }
}

// A party is told how many trips match its own, and nothing else about them.
export query count_for(user: User, db: State, now: Now, trip_id: Text) -> Int {
  _ = access.trip(db, user, trip_id, :see)
  seekers = market.seekers(db, today(now))
  found = matching.candidates(seekers, market.boats(db, today(now)), today(now), trip_id)

  // Two trips may match in either order, which counts once.
  Set.of(
    found
      .filter(it => it.fit is :matches(_))
      .map(it => (min(it.first, it.second), max(it.first, it.second)))
  ).size
}

// Pairs that haven't been tried come first, then the largest savings, and then the soonest.
fn best(db: State, seekers: [Seeker], found: [Candidate]) -> List<Candidate> {
  var ranked = found.map(it => {
    (first, second) = (seekers[it.first], seekers[it.second])
    was_tried = earlier_pairing(db, first.id, second.id) is not none
    ((was_tried, -db.tariff.fee(first.plan.route), first_day(it.fit)), it)
  })

  ranked.sort_by(((rank, _)) => rank)
  ranked.truncate(max_listed)
  ranked.map(((_, candidate)) => candidate)
}

table first_day(fit: matching.Fit) -> Int {
  :matches(offer)        => offer.schedule.first_day().day_number()
  :needs_yacht(schedule) => schedule.first_day().day_number()
  :days_off(_)           => Int.max_value()
}

fn earlier_pairing(db: State, trip_id: Str, other_id: Str) -> Text? {
  others = db.pairings.all_with_key(it => it.trip, other_id).keys()
  db.pairings.all_with_key(it => it.trip, trip_id).keys().last_where(id => others.has(id))
}

fn shown(db: State, broker: User, seekers: [Seeker], candidate: Candidate) -> Match {
  (first, second) = (seekers[candidate.first], seekers[candidate.second])
  Match {
    route: first.plan.route,
    outbound: applicant(db, broker, first),
    homeward: applicant(db, broker, second),
    prospect: match candidate.fit {
      :matches(offer) => :ready(db.yacht_of(offer), offer.schedule)
      :needs_yacht(schedule) => :needs_yacht(schedule)
      :days_off(days) => :days_off(days)
    },
    saving: db.tariff.fee(first.plan.route) + db.tariff.fee(second.plan.route),
    earlier_id: earlier_pairing(db, first.id, second.id),
  }
}

fn applicant(db: State, broker: User, seeker: Seeker) -> Applicant {
  Applicant {
    trip_id: seeker.id,
    name: access.contact(db, broker, seeker.id).party.name,
    plan: seeker.plan,
  }
}
