// A pairing's days: the way out, the cleaning day, any wait, and the way home.
import time { Date }
import ../../share/dates
import ../../share/passages { Route }
import ../../share/schedules { Sailing, Schedule }
import ./trip_parts { length }

// `route` is the way out. `outbound` and `homeward` are what to call the two parties.
pub view Itinerary(route: Route, schedule: Schedule, outbound: Str, homeward: Str) {
  <DayStrip schedule={schedule}/>
  <ol class="itinerary">
    <li class="outbound"><Stage party={outbound} route={route} sailing={schedule.outbound}/></li>
    <li class="cleaning">
      <div>
        "Cleaning day in {route.to.label}"
        if schedule.days_idle() > 0 {
          <small>"Then {schedule.days_idle().with_noun("day", "days")} in port"</small>
        }
      </div>
      <span>{dates.long(schedule.cleaning_date())}</span>
    </li>
    <li class="homeward">
      <Stage party={homeward} route={route.reversed()} sailing={schedule.homeward}/>
    </li>
  </ol>
}

view Stage(party: Str, route: Route, sailing: Sailing) {
  <div>
    <strong>{party}</strong>
    <small>"{route.label()} · {length(sailing.nights)}"</small>
  </div>
  <span>
    "{dates.weekday(sailing.start)} {dates.short(sailing.start)} – {dates.long(sailing.end())}"
  </span>
}

// This only repeats dates that are written beside it, so screen readers skip it.
pub view DayStrip(schedule: Schedule) {
  <div class="days" aria-hidden="true">
    for day in schedule.first_day().through(schedule.last_day()) key day {
      <span class={use_of(schedule, day)}>"{day.day}"</span>
    }
  </div>
}

fn use_of(schedule: Schedule, day: Date) -> Literal {
  if day <= schedule.outbound.end() { return "outbound" }
  if day >= schedule.homeward.start { return "homeward" }
  if day == schedule.cleaning_date() { "cleaning" } else { "idle" }
}
