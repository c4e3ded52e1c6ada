// The pieces that describe a trip, on any screen.
import time { Date }
import ../../share/dates
import ../../share/plans { Plan }
import ../../share/statuses { TripStatus }

pub view TripBadge(status: TripStatus) { <span class="badge {status.tone}">{status.label}</span> }

pub fn head_count(people: Int) -> Text { people.with_noun("person", "people") }

pub fn length(nights: Int) -> Text { nights.with_noun("night", "nights") }

pub fn party_and_length(plan: Plan) -> Text { "{head_count(plan.people)} · {length(plan.nights)}" }

// The dates are in order.
pub fn start_range(starts: [Date]) -> Text {
  (some(first), some(last)) = (starts.first(), starts.last()) else return ""
  if first == last { return dates.long(first) }
  "{starts.size} dates, {dates.span(first, last)}"
}
