// The pieces that describe a trip, on any screen.
import ../../share/dates
import ../../share/plans { Plan }
import ../../share/statuses { TripStatus }
import ../../src/trips { ShownTrip }

pub view TripBadge(status: TripStatus) { <span class="badge {status.tone}">{status.label}</span> }

pub view UnavailableYacht(name: Str) {
  <p class="alert danger" role="status">"{name} is unavailable. Your broker will be in touch."</p>
}

pub fn head_count(people: Int) -> Text { people.with_noun("person", "people") }

pub fn length(nights: Int) -> Text { nights.with_noun("night", "nights") }

pub fn party_and_length(plan: Plan) -> Text { "{head_count(plan.people)} · {length(plan.nights)}" }

// The days aboard if the trip is in a pairing, and otherwise the days that it could start on.
pub fn dates_of(trip: ShownTrip) -> Text {
  if trip.sailing is some(sailing) { return dates.span(sailing.start, sailing.end()) }
  starts = trip.details.plan.starts
  (some(first), some(last)) = (starts.first(), starts.last()) else return ""
  if first == last { return "Starts {dates.long(first)}" }
  "{starts.size} start dates, {dates.span(first, last)}"
}
