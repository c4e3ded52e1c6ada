// Finds the trips that could share a yacht. Nothing here reads the store.
import time { Date }
import ../share/passages { Route }
import ../share/plans { Plan, StartDates }
import ../share/ports { Port }
import ../share/schedules
import ../share/schedules { Schedule, max_idle_days }
import ../share/spans { Span }
import ../share/yachts { Yacht }
import ./pairing { Offer }

// Dates that miss by no more than this are worth a phone call.
const max_days_off = 2

// A trip that's looking for a partner.
pub data Seeker { id: Text, owner_id: Text, plan: Plan }

// A yacht that's in service, and the days that her pairings and her entries take.
pub data Boat { id: Text, yacht: Yacht, taken: List<Span> }

fn Boat.days_free(self, start: Date) -> Int {
  first_day = start.day_number()
  @taken.map(it => it.room_from(first_day)).min() else Int.max_value()
}

// A position in the list of boats, and how long that one is free from some day.
data Opening { boat: Int, days: Int }

// Many trips ask about the same days, so this remembers the openings from each, and a full calendar
// isn't read again for every pair. The key is the port, the berths needed and the first day.
type Availability { boats: [Boat], known: Map<(Port, Int, Date), List<Opening>> = Map() }

// The position of the smallest yacht that suits both parties, and is free for that long.
fn Availability.smallest_free(
  edit self,
  first: Plan,
  second: Plan,
  start: Date,
  days: Int,
) -> Int? {
  key = (first.route.from, Int(max(first.people, second.people)), start)
  if @known.get(key) is some(known) { return known.first_where(it => it.days >= days)?.boat }
  openings = find_openings(@boats, first, second, start)
  @known[key] = openings
  openings.first_where(it => it.days >= days)?.boat
}

// The smallest yacht is first, and a larger one is only listed if she's free for longer.
fn find_openings(boats: [Boat], first: Plan, second: Plan, start: Date) -> List<Opening> {
  suitable = List.filled_by(boats.size, i => i).filter(i => suits(boats[i].yacht, first, second))
  var found = List<Opening>()
  for boat in suitable.sorted_by(i => boats[i].yacht.berths) {
    days = boats[boat].days_free(start)
    if days > (found.last()?.days else 0) { found.push(Opening { boat, days }) }
  }

  found
}

pub type Fit = matches(Offer) | needs_yacht(Schedule) | days_off(Int)

// `first` and `second` are positions in the list of seekers.
pub data Candidate { first: Int, second: Int, fit: Fit }

// Every two seekers that match or nearly do. With `only`, one of the two has to be that trip.
pub fn candidates(seekers: [Seeker], boats: [Boat], today: Date, only: Text?) -> List<Candidate> {
  var by_route = Map<Route, List<Int>>(), found = List<Candidate>()
  for i, seeker in seekers { by_route.get_or_insert(seeker.plan.route, []).push(i) }

  var fleet = Availability { boats }
  for first, seeker in seekers {
    opposites = by_route.get(seeker.plan.route.reversed()) else continue
    for second in opposites {
      if only is some(id) and seeker.id != id and seekers[second].id != id { continue }
      how_well = fit(seeker, seekers[second], edit fleet, today) else continue
      found.push(Candidate { first, second, fit: how_well })
    }
  }

  found
}

fn are_opposite(first: Seeker, second: Seeker) -> Bool {
  second.plan.route == first.plan.route.reversed() and first.owner_id != second.owner_id
}

// How well `second` would do to sail `first`'s yacht home, or none if it isn't even close.
fn fit(first: Seeker, second: Seeker, edit fleet: Availability, today: Date) -> Fit? {
  if not are_opposite(first, second) { return none }
  if best_on_shared_dates(first.plan, second.plan, edit fleet, today) is some(best) { return best }
  has_yacht = fleet.boats.any(boat => suits(boat.yacht, first.plan, second.plan))
  if has_yacht { :days_off(try days_off(first.plan, second.plan, today)) } else { none }
}

// This is none if no dates suit both.
fn best_on_shared_dates(first: Plan, second: Plan, edit fleet: Availability, today: Date) -> Fit? {
  var best: Fit? = none, narrowed = copy first
  for wait in 0..=max_idle_days {
    possible = schedules.with_wait(narrowed, second, today, wait)
    earliest = possible.first() else continue
    if best is none { best = :needs_yacht(earliest) }

    days = earliest.days_held()
    for schedule in possible {
      boat = fleet.smallest_free(first, second, schedule.first_day(), days) else continue
      return :matches(Offer { yacht_id: fleet.boats[boat].id, schedule })
    }

    // A longer wait needs a yacht for longer still, so only the starts that have one are tried
    // again.
    left = narrowed.starts.filter(
      start => fleet.smallest_free(first, second, start, days + 1) is not none
    )
    narrowed.starts = StartDates.of(left) else break
  }

  best
}

// The smallest is first, which leaves the large ones for large parties.
pub fn free_boats(first: Plan, second: Plan, boats: [Boat], schedule: Schedule) -> List<Boat> {
  needed = schedule.span()
  free = boats.filter(boat => {
    suits(boat.yacht, first, second) and not boat.taken.any(it => it.overlaps(needed))
  })

  free.sorted_by(boat => boat.yacht.berths)
}

fn suits(yacht: Yacht, first: Plan, second: Plan) -> Bool {
  yacht.home == first.route.from and yacht.berths >= max(first.people, second.people)
}

// The fewest days by which one party would have to move its start, if that's close enough.
fn days_off(first: Plan, second: Plan, today: Date) -> Int? {
  for days in 1..=max_days_off {
    for idle in [-days, max_idle_days + days] {
      if not schedules.sailings_apart(first, second, today, idle).is_empty() { return days }
    }
  }

  none
}
