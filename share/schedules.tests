import ./dates { date, june }
import ./passages { Route }

// Two trips of a week each, starting on these days of June.
pub fn weeks_from(outbound: Int, homeward: Int) -> Schedule {
  Schedule {
    outbound: Sailing { start: june(outbound), nights: 7 },
    homeward: Sailing { start: june(homeward), nights: 7 },
  }
}

fn plan(nights: Nights, days: [Int]) -> Plan {
  Plan { route: Route { from: :kos, to: :rhodes }, people: 2, nights, starts: days.map(june) }
}

fn start_days(first: Plan, second: Plan, today: Int) -> List<(Int, Int)> {
  between(first, second, june(today))
    .map(it => (Int(it.outbound.start.day), Int(it.homeward.start.day)))
}

test "a week from the 5th ends on the 12th, and the next trip starts on the 14th to the 19th" {
  expect weeks_from(5, 14).outbound.end() == june(12)
  expect weeks_from(5, 14).cleaning_date() == june(13)
  expect start_days(plan(7, [5]), plan(3, [4, 12, 13, 14, 19, 20]), 1) == [(5, 14), (5, 19)]
}

test "the shortest wait is first, and a day that has passed isn't offered" {
  (first, second) = (plan(2, [10, 2, 1]), plan(7, [14, 6]))
  expect start_days(first, second, 1) == [(2, 6), (10, 14), (1, 6)]
  expect start_days(first, second, 2) == [(2, 6), (10, 14)]
  expect start_days(first, second, 11).is_empty()
}

test "a yacht that's home on the 17th can leave again on the 19th" {
  earlier = weeks_from(1, 10)
  expect not earlier.is_over(june(17)) and earlier.is_over(june(18))
  expect earlier.clashes_with(weeks_from(18, 28)) and weeks_from(18, 28).clashes_with(earlier)
  expect not earlier.clashes_with(weeks_from(19, 28))
  expect not weeks_from(19, 28).clashes_with(earlier)
}

test "the dates that are read carry over a month's end, a leap day and a new year" {
  (start, end, cleaning, next) = each(
    ("2027-02-21", "2027-02-28", "2027-03-01", "2027-03-02"),
    ("2028-02-21", "2028-02-28", "2028-02-29", "2028-03-01"),
    ("2027-12-24", "2027-12-31", "2028-01-01", "2028-01-02"),
  )
  schedule = Schedule {
    outbound: Sailing { start: date(start), nights: 7 },
    homeward: Sailing { start: date(next), nights: 7 },
  }

  expect schedule.outbound.end() == date(end) and schedule.cleaning_date() == date(cleaning)
  expect schedule.days_idle() == 0
}

type Day = Int where 1 <= it <= 30
type Days = List<Day> where 1 <= it.size <= 12

// The first party leaves `nights` after its start. A cleaning day follows, and up to 5 in port.
test "the schedules are just those that trying every two days finds" (
  outs: Days,
  homes: Days,
  nights: Nights,
  today: Day,
) {
  var expected = List<(Int, Int)>()
  for days_after_leaving in 2..=7 {
    for out in Int(today)..=30 {
      home = out + nights + days_after_leaving
      if outs.any(it => it == out) and homes.any(it => it == home) { expected.push((out, home)) }
    }
  }

  expect start_days(plan(nights, distinct(outs)), plan(7, distinct(homes)), today) == expected
}

// A saved plan has each date once. These are left unsorted.
fn distinct(days: Days) -> List<Int> { Set.of(days.map(it => Int(it))).into_list() }
