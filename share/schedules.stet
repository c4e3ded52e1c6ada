// The dates of two trips on one yacht, with the cleaning day between them.
import time { Date, days_between }
import ./dates
import ./plans { Nights, Plan }
import ./spans { Span }

// How long a clean yacht may wait in port for its second party. It's just enough for two charters
// that both run from Saturday to Saturday.
pub const max_idle_days = 5

// The outbound party takes the yacht from its home port, and the homeward one brings it back.
pub type Side = outbound | homeward

pub fn Side.other(self) -> Side {
  claim result != self

  if self is :outbound { :homeward } else { :outbound }
}

// One party's time aboard. After 7 nights from 5 June, it leaves on the 12th.
pub data Sailing { start: Date, nights: Nights }

pub fn Sailing.end(self) -> Date {
  claim days_between(@start, result) == @nights

  // The dates that a party reads are just the days that the proofs below count as aboard.
  claim every day: Date {
    (@start <= day <= result) == is_aboard(self, day.day_number())
  }

  dates.after(@start, @nights)
}

// The rules count in day numbers, which can't run off the calendar.
fn Sailing.first_day(self) -> Int { @start.day_number() }
fn Sailing.cleaning_day(self) -> Int { @first_day() + @nights + 1 }

// The days between the cleaning day and the second start. It's negative if that start is too early.
pub fn idle_days(outbound: Sailing, homeward: Sailing) -> Int {
  homeward.first_day() - outbound.cleaning_day() - 1
}

pub data Schedule { outbound: Sailing, homeward: Sailing }
  where 0 <= idle_days(outbound, homeward) <= max_idle_days,
    "The second trip has to start just after the cleaning day."

pub fn Schedule.sailing(self, side: Side) -> Sailing {
  if side is :outbound { @outbound } else { @homeward }
}

// A pairing's first day, which is the deadline for both of its parties. Claims and the store's
// rules say `outbound.start` instead, so that a slip here can't change them too.
pub fn Schedule.first_day(self) -> Date { @outbound.start }

// The day that the second party leaves. The yacht is held for one more, to be cleaned.
pub fn Schedule.last_day(self) -> Date { @homeward.end() }

pub fn Schedule.label(self) -> Text { dates.span(@first_day(), @last_day()) }

pub fn Schedule.days_idle(self) -> Int { idle_days(@outbound, @homeward) }

pub fn Schedule.both_starts(self) -> Text {
  dates.span(@first_day(), @homeward.start, joined_by: "and")
}

pub fn Schedule.cleaning_date(self) -> Date {
  claim days_between(@outbound.end(), result) == 1
  claim @outbound.end() < result < @homeward.start
  claim days_between(result, @homeward.start) == @days_idle() + 1

  dates.after(@outbound.end(), 1)
}

// It's over from the day after the second party leaves.
pub fn Schedule.is_over(self, today: Date) -> Bool {
  claim result == (days_between(@homeward.start, today) > @homeward.nights)

  @homeward.cleaning_day() <= today.day_number()
}

// A yacht is also cleaned when it gets home, so it isn't free until the day after that.
pub fn Schedule.span(self) -> Span {
  Span { first: @outbound.first_day(), last: @homeward.cleaning_day() }
}

pub fn Schedule.clashes_with(self, other: Schedule) -> Bool { @span().overlaps(other.span()) }

// From the first start to the cleaning day at home, counting both.
pub fn Schedule.days_held(self) -> Int { @homeward.cleaning_day() - @outbound.first_day() + 1 }

// Every way to follow one plan with the other. The shortest wait is first, and then the earliest.
pub fn between(first: Plan, second: Plan, today: Date) -> List<Schedule> {
  var found = List<Schedule>()
  for wait in 0..=max_idle_days { found.append(with_wait(first, second, today, wait)) }

  found
}

pub type Wait = Int where 0 <= it <= max_idle_days

pub fn with_wait(first: Plan, second: Plan, today: Date, wait: Wait) -> List<Schedule> {
  sailings_apart(first, second, today, wait)
    .map(((outbound, homeward)) => Schedule { outbound, homeward })
}

// The sailings that leave just `idle` days, earliest first. This runs for every two opposite trips,
// so it walks through both lists of dates only once.
pub fn sailings_apart(
  first: Plan,
  second: Plan,
  today: Date,
  idle: Int,
) -> List<(Sailing, Sailing)> {
  next_starts = second.starts.sorted()
  var found = List<(Sailing, Sailing)>(), next = 0
  for start in first.starts.sorted() {
    if start < today { continue }
    outbound = Sailing { start, nights: first.nights }
    while next < next_starts.size {
      homeward = Sailing { start: next_starts[next], nights: second.nights }
      gap = idle_days(outbound, homeward)
      if gap > idle { break }
      if gap == idle { found.push((outbound, homeward)) }
      next += 1
    }
  }

  found
}

// ## What must never happen

pub spec fn is_aboard(sailing: Sailing, day: Int) -> Bool {
  sailing.start.day_number() <= day <= sailing.start.day_number() + sailing.nights
}

// The second party never finds the first still aboard, or the yacht not yet cleaned.
pub proof fn a_whole_day_parts_the_parties(schedule: Schedule, day: Int, later_day: Int) {
  claim if is_aboard(schedule.outbound, day) and is_aboard(schedule.homeward, later_day) {
    later_day - day >= 2
  }
}

// Nor does a party from another pairing whose dates don't clash.
pub proof fn a_whole_day_parts_two_pairings(a: Schedule, b: Schedule, day: Int, other_day: Int) {
  spec is_a_aboard = is_aboard(a.outbound, day) or is_aboard(a.homeward, day)
  spec is_b_aboard = is_aboard(b.outbound, other_day) or is_aboard(b.homeward, other_day)
  claim if is_a_aboard and is_b_aboard and not a.clashes_with(b) {
    day - other_day >= 2 or other_day - day >= 2
  }
}

// A yacht may be moved or refitted once a pairing is over, so nobody is aboard then, or later.
pub proof fn nobody_is_aboard_once_it_is_over(schedule: Schedule, today: Date, day: Date) {
  claim if schedule.is_over(today) and today <= day {
    not is_aboard(schedule.outbound, day.day_number())
      and not is_aboard(schedule.homeward, day.day_number())
  }
}
