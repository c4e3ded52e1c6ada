// What a party may edit while its trip is in a pairing.
// - Its ports, its length and the date that it was offered have to stay.
// - Its head count can change through the pairing's first day, within the yacht's berths.
// - Its other start dates can change, but none can be added once the pairing is under way.
// - Its contact details can always change.
//
// `trips.update` calls these in turn, and they do nothing for a trip that's in no pairing.
import calls
import time { Date }
import ../share/plans { HeadCount, Plan }
import ./holds
import ./state { State }

pub fn check_new_starts(db: State, trip_id: Str, saved: [Date], typed: [Date], day: Date) {
  // Nobody else is stopped, so a lapsed offer's parties can still add dates.
  claim fails
    == ((any start in typed { not saved.has(start) })
      and holds.on_trip(db, trip_id) is some((_, held))
      and held.is_agreed()
      and held.offer.schedule.outbound.start < day)

  if typed.all(start => saved.has(start)) { return }
  (_, held) = holds.on_trip(db, trip_id) else return
  if not held.status(day).allows_new_starts() {
    fail calls.invalid(
      "This pairing's first day has passed, so no start date can be added. Plan a new trip for other dates."
    )
  }
}

// Refuses a plan that the pairing couldn't follow without a new offer.
pub fn check_plan(db: State, trip_id: Str, plan: Plan, day: Date) {
  // A new head count is taken just while the first day hasn't passed, and the yacht would still do.
  claim if holds.on_trip(db, trip_id) is some((_, was)) {
    own = was.pair.side_of(trip_id)
    sailing = was.offer.schedule.sailing(own)
    keeps_the_rest = plan.route == was.pair.route_of(own)
      and plan.nights == sailing.nights
      and plan.starts.has(sailing.start)
    has_room = db.yachts.row(was.offer.yacht_id) is some(boat)
      and boat.home == was.pair.route.from
      and boat.berths >= max(plan.people, was.pair.leg(own.other()).people)
    is_in_time = day <= was.offer.schedule.outbound.start
    succeeds
      == (keeps_the_rest and (plan.people == was.pair.leg(own).people or (is_in_time and has_room)))
  }

  (_, held) = holds.on_trip(db, trip_id) else return
  side = held.pair.side_of(trip_id)
  people_before = held.pair.leg(side).people
  if not held.follows(side, Plan { ..plan, people: people_before }) {
    fail calls.invalid(
      "While this trip is in a pairing, its ports, length and offered date have to stay."
    )
  }

  if plan.people == people_before { return }
  if not held.status(day).allows_new_head_count() {
    fail calls.invalid("This pairing's first day has passed, so your head count has to stay.")
  }

  // This doesn't say how many berths the pair needs, which may be the other party's head count.
  yacht = db.yacht_of(held.offer)
  if not held.pair.with_head_count(side, plan.people).can_sail(yacht) {
    fail calls.invalid(
      "{yacht.name} only has berths for {yacht.berths}. Ask your broker about a larger yacht."
    )
  }
}

// Gives the pairing a head count that `check_plan` has allowed.
pub fn save_head_count(edit db: State, trip_id: Str, people: HeadCount, now: Moment) fails nothing {
  // An edit that leaves the number alone leaves the pairing alone, and any other adds one line.
  claim if holds.on_trip(old db, trip_id) is some((pairing_id, was)) {
    own = was.pair.side_of(trip_id)
    db.pairings.row(pairing_id) is some(saved)
      and if people == was.pair.leg(own).people {
        identical(saved, was)
      } else {
        saved.history.size == was.history.size + 1
          and saved.history.last()?.what
            == some(:head_count_changed(own, was.pair.leg(own).people, people))
      }
  }

  var (id, held) = holds.on_trip(db, trip_id) else return
  side = held.pair.side_of(trip_id)
  if people == held.pair.leg(side).people { return }
  held.change_head_count(side, people, now)
  db.pairings.put(id, held)
}
