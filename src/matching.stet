// Finds the trips that could share a yacht. Nothing here reads the store.
import time { Date }
import ../share/passages { Route }
import ../share/plans { Plan }
import ../share/schedules
import ../share/schedules { Schedule, max_idle_days }
import ../share/yachts { Yacht }
import ./pairing { Offer }

// Dates that miss by no more than this are worth a phone call.
const max_days_off = 2

// A trip that's looking for a partner.
pub data Seeker { id: Text, owner_id: Text, plan: Plan }

// A yacht that's in service, and the dates that she's held for.
pub data Boat { id: Text, yacht: Yacht, bookings: List<Schedule> }

pub type Fit = matches(Offer) | needs_yacht(Schedule) | days_off(Int)

// `first` and `second` are positions in the list of seekers.
pub data Candidate { first: Int, second: Int, fit: Fit }

// Every two seekers that match or nearly do. With `only`, one of the two has to be that trip.
pub fn candidates(seekers: [Seeker], boats: [Boat], today: Date, only: Text?) -> List<Candidate> {
  var by_route = Map<Route, List<Int>>(), found = List<Candidate>()
  for i, seeker in seekers { by_route.get_or_insert(seeker.plan.route, []).push(i) }

  for first, seeker in seekers {
    opposites = by_route.get(seeker.plan.route.reversed()) else continue
    for second in opposites {
      if only is some(id) and seeker.id != id and seekers[second].id != id { continue }
      how_well = fit(seeker, seekers[second], boats, today) else continue
      found.push(Candidate { first, second, fit: how_well })
    }
  }

  found
}

fn are_opposite(first: Seeker, second: Seeker) -> Bool {
  second.plan.route == first.plan.route.reversed() and first.owner_id != second.owner_id
}

// How well `second` would do to sail `first`'s yacht home, or none if it isn't even close.
pub fn fit(first: Seeker, second: Seeker, boats: [Boat], today: Date) -> Fit? {
  if not are_opposite(first, second) { return none }
  has_yacht = boats.any(boat => suits(boat.yacht, first.plan, second.plan))
  var best_dates: Schedule? = none
  for wait in 0..=max_idle_days {
    for schedule in schedules.with_wait(first.plan, second.plan, today, wait) {
      if not has_yacht { return :needs_yacht(schedule) }
      if free_boats(first.plan, second.plan, boats, schedule).first() is some(boat) {
        return :matches(Offer { yacht_id: boat.id, schedule })
      }

      if best_dates is none { best_dates = schedule }
    }
  }

  if best_dates is some(schedule) { return :needs_yacht(schedule) }
  if has_yacht { :days_off(try days_off(first.plan, second.plan, today)) } else { none }
}

// The smallest is first, which leaves the large ones for large parties.
pub fn free_boats(first: Plan, second: Plan, boats: [Boat], schedule: Schedule) -> List<Boat> {
  free = boats.filter(boat => {
    suits(boat.yacht, first, second) and not boat.bookings.any(it => it.clashes_with(schedule))
  })

  free.sorted_by(boat => boat.yacht.berths)
}

fn suits(yacht: Yacht, first: Plan, second: Plan) -> Bool {
  yacht.home == first.route.from and yacht.berths >= max(first.people, second.people)
}

// The fewest days by which one party would have to move its start, if that's close enough.
fn days_off(first: Plan, second: Plan, today: Date) -> Int? {
  for days in 1..=max_days_off {
    for idle in [-days, max_idle_days + days] {
      if not schedules.sailings_apart(first, second, today, idle).is_empty() { return days }
    }
  }

  none
}
