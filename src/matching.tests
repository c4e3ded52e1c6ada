import ../share/dates { june }
import ../share/entries { yard }
import ../share/plans { HeadCount }
import ../share/ports { Port }
import ../share/schedules { Sailing, weeks_from }
import ../share/yachts { Berths }
import ./fleet { yacht }
import ./trips { trip_of }

fn seeker(owner_id: Str, from: Port, to: Port, days: [Int], people: HeadCount = 4) -> Seeker {
  Seeker {
    id: owner_id,
    owner_id,
    plan: trip_of("A party", from, to, days.map(june), people: people).plan,
  }
}

fn boat(id: Str, berths: Berths, home: Port = :kos, bookings: List<Schedule> = []) -> Boat {
  Boat { id, yacht: yacht("A yacht", berths, home), taken: bookings.map(it => it.span()) }
}

fn fit_of(first: Seeker, second: Seeker, boats: [Boat], today: Date) -> Fit? {
  var fleet = Availability { boats }
  fit(first, second, edit fleet, today)
}

fn ann() -> Seeker { seeker("ann", :kos, :rhodes, [5]) }

test "only another party, going exactly the opposite way, is a match" {
  other = each(
    seeker("ann", :rhodes, :kos, [14]),
    seeker("bo", :kos, :rhodes, [14]),
    seeker("bo", :rhodes, :samos, [14]),
    seeker("bo", :samos, :kos, [14]),
  )
  expect fit_of(ann(), other, [boat("kyma", 6)], june(1)) is none
}

test "the smallest yacht with berths for the larger party is suggested" {
  (out, home) = each((6, 2), (2, 6))
  boats = [boat("large", 10), boat("small", 5), boat("away", 6, :rhodes), boat("snug", 6)]
  expect fit_of(
    seeker("ann", :kos, :rhodes, [5], out),
    seeker("bo", :rhodes, :kos, [14], home),
    boats,
    june(1),
  ) == some(:matches(Offer { yacht_id: "snug", schedule: weeks_from(5, 14) }))
}

test "if the yacht is held on the best dates, later ones are found" {
  boats = [boat("kyma", 6, bookings: [weeks_from(1, 10)])]
  bo = seeker("bo", :rhodes, :kos, [14, 29])
  expect fit_of(ann(), bo, boats, june(1)) == some(:needs_yacht(weeks_from(5, 14)))
  expect fit_of(seeker("ann", :kos, :rhodes, [5, 19]), bo, boats, june(1))
    == some(:matches(Offer { yacht_id: "kyma", schedule: weeks_from(19, 29) }))
}

test "dates that miss by a day or two are a near miss" {
  fits = [11, 12, 13, 20, 21, 22].map(
    day => fit_of(ann(), seeker("bo", :rhodes, :kos, [day]), [boat("kyma", 6)], june(1))
  )
  expect fits
    == [none, some(:days_off(2)), some(:days_off(1)), some(:days_off(1)), some(:days_off(2)), none]
}

type Day = Int where 1 <= it <= 30
type Days = List<Day> where 1 <= it.size <= 8

// The yacht is held until she's been cleaned on the 6th. After a week aboard, the next start is 9
// to 14 days on.
test "a match is found whenever a day-by-day search finds one" (outs: Days, homes: Days) {
  today = each(1, 10)
  boats = [
    boat("kyma", 6, bookings: [
      Schedule {
        outbound: Sailing { start: june(1), nights: 1 },
        homeward: Sailing { start: june(4), nights: 1 },
      },
    ]),
  ]
  held = [1, 2, 3, 4, 5, 6]
  workable = outs.filter(
    out => out >= today and not held.has(out) and homes.any(home => 9 <= home - out <= 14)
  )

  (first, second) = (
    seeker("ann", :kos, :rhodes, outs.map(it => Int(it))),
    seeker("bo", :rhodes, :kos, homes.map(it => Int(it))),
  )
  if fit_of(first, second, boats, june(today)) is some(:matches(offer)) {
    expect workable.any(out => june(out) == offer.schedule.outbound.start)
  } else {
    expect workable.is_empty()
  }
}

type Few = Int where 1 <= it <= 3

data Wish { is_from_kos: Bool, people: Few, nights: Few, days: Days }
data Hull { is_in_kos: Bool, berths: Few, booked_from: List<Day>, in_yard_on: List<Day> }

fn wishing(id: Int, wish: Wish) -> Seeker {
  (from, to) = if wish.is_from_kos { (Port.kos, Port.rhodes) } else { (Port.rhodes, Port.kos) }
  var made = seeker("{id}", from, to, wish.days.map(it => Int(it)), wish.people)
  made.plan.nights = wish.nights
  made
}

fn launched(id: Int, hull: Hull) -> Boat {
  bookings = hull.booked_from.map(day => Schedule {
    outbound: Sailing { start: june(day), nights: 1 },
    homeward: Sailing { start: dates.after(june(day), 3), nights: 1 },
  })

  var made = boat("{id}", hull.berths, if hull.is_in_kos { :kos } else { :rhodes }, bookings)
  for day in hull.in_yard_on { made.taken.push(yard(made.id, june(day), june(day)).span()) }
  made
}

fn by_trying_everything(first: Plan, second: Plan, boats: [Boat]) -> Fit? {
  if first.route == second.route { return none }
  possible = schedules.between(first, second, june(1))
  for schedule in possible {
    for it in boats.sorted_by(it => it.yacht.berths) {
      if it.yacht.home != first.route.from { continue }
      if it.yacht.berths < first.people or it.yacht.berths < second.people { continue }
      if it.taken.any(days => days.overlaps(schedule.span())) { continue }
      return :matches(Offer { yacht_id: it.id, schedule })
    }
  }

  :needs_yacht(try possible.first())
}

test "a market's matches are those that trying every date on every yacht finds" (
  wishes: [Wish; 6],
  hulls: [Hull; 4],
) {
  seekers = List.filled_by(wishes.size, i => wishing(i, wishes[i]))
  boats = List.filled_by(hulls.size, i => launched(i, hulls[i]))
  var expected = List<Candidate>()
  for first, out in seekers {
    for second, home in seekers {
      plain = by_trying_everything(out.plan, home.plan, boats) else continue
      expected.push(Candidate { first, second, fit: plain })
    }
  }

  found = candidates(seekers, boats, june(1), none)
  expect found.filter(it => it.fit is not :days_off(_)) == expected
}
