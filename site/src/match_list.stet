// Matches and near misses, on the desk or for one trip.
import icons { Icon }
import ../../share/dates
import ../../share/fees { euros }
import ../../share/schedules { Sailing, Schedule }
import ../../share/yachts { Yacht }
import ../../src/matches { Applicant, Found, Match }
import ./itinerary { DayStrip }
import ./trip_parts { head_count }

pub view MatchList(found: Found) {
  <h2>"Matches"</h2>
  if found.ready.is_empty() {
    <div class="card empty">
      <Icon name={icons.binoculars}/>
      <p>"Nothing matches yet. It takes two opposite trips, dates that fit, and a free yacht."</p>
    </div>
  }
  for it in found.ready key (it.outbound.trip_id, it.homeward.trip_id) {
    if it.prospect is :ready(yacht, schedule) {
      <MatchCard found={it} yacht={yacht} schedule={schedule}/>
    }
  }
  if found.ready_count > found.ready.size {
    <p class="muted">
      "These are the best {found.ready.size} of {found.ready_count}. Each trip's page has its own."
    </p>
  }
  if not found.near_misses.is_empty() {
    <h2>"Near misses"</h2>
    <ul class="list near-misses">
      for it in found.near_misses key (it.outbound.trip_id, it.homeward.trip_id) {
        <NearMiss found={it}/>
      }
    </ul>
  }
}

view MatchCard(found: Match, yacht: Yacht, schedule: Schedule) {
  <article class="card stack match">
    <div class="spread">
      <h3>{found.route.both_ways()}</h3>
      <p class="saving">"Saves " <strong>{euros(found.saving)}</strong></p>
    </div>
    <div class="parties">
      <div class="outbound"><Crew party={found.outbound} sailing={schedule.outbound}/></div>
      <div class="homeward"><Crew party={found.homeward} sailing={schedule.homeward}/></div>
    </div>
    <DayStrip schedule={schedule}/>
    <div class="spread">
      <p class="muted">
        "{yacht.name} · {yacht.summary()}"
        if found.earlier_id is some(id) { " · " <a href="/pairings/{id}">"Tried before"</a> }
      </p>
      <a
        class="button"
        href="/propose/{found.outbound.trip_id}/{found.homeward.trip_id}"
        aria-label="Propose to {found.outbound.name} and {found.homeward.name}"
      >
        "Propose"
        <Icon name={icons.arrow_right}/>
      </a>
    </div>
  </article>
}

view Crew(party: Applicant, sailing: Sailing) {
  <a href="/trips/{party.trip_id}">{party.name}</a>
  <small>"{head_count(party.plan.people)}"</small>
  <small>"{dates.span(sailing.start, sailing.end())}"</small>
}

view NearMiss(found: Match) {
  <li>
    <div>
      <a href="/trips/{found.outbound.trip_id}">{found.outbound.name}</a>
      ", then "
      <a href="/trips/{found.homeward.trip_id}">{found.homeward.name}</a>
      <small>"{found.route.both_ways()}. {obstacle(found)}"</small>
    </div>
    <span class="muted">{euros(found.saving)}</span>
  </li>
}

fn obstacle(found: Match) -> Text {
  berths = max(found.outbound.plan.people, found.homeward.plan.people)
  match found.prospect {
    :needs_yacht(schedule) =>
      "No yacht for {berths} is free in {found.route.from.label}, {schedule.label()}."
    :days_off(days) => "One of them would have to move by {days.with_noun("day", "days")}."
    :ready(_, _) => ""
  }
}
