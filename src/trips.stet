// A party's trips: asking for one, changing it and withdrawing it.
import calls
import calls { Edit, Seen }
import time
import time { Date }
import server/backend { Now, Staff, Tx, User }
import server/private_rows { Private }
import ../share/dates
import ../share/plans { Party, Plan, max_days_ahead }
import ../share/schedules { Sailing, Side }
import ../share/statuses { TripStatus }
import ./access
import ./greek_time { today }
import ./holds
import ./paired_edits
import ./pairing { Pair, Pairing }
import ./party_mail
import ./state { Contact, State, Trip, max_trips_ever }

// Anyone can join, so this keeps one account from flooding the brokers' desk.
const max_open_trips = 10

const max_listed = 2_000

// What a party fills in.
pub data Details { party: Party, plan: Plan }

// While the trip is in a pairing, `sailing` has its dates, and `fee` is the one that was offered.
pub data ShownTrip {
  key id: Text,
  details: Details,
  email: Text,
  status: TripStatus,
  sailing: Sailing? = none,
  fee: Int,
  is_own: Bool,
  has_start_left: Bool,
  unavailable_yacht: Text? = none,  // as `State.unavailable_yacht` gives it
}

export query earliest_start(_: User, now: Now) -> Date { today(now) }

// The newest come first.
export query mine(user: User, db: State, now: Now) -> List<ShownTrip> {
  claim if fails {
    fails calls.CallError(refusal) and identical(refusal, access.no_such_trip())
  }

  ids = db.trips.all_with_key(it => it.owner, user.id).keys()
  ids.reversed().map(id => shown(db, user, id, today(now)))
}

export query everyones(staff: Staff, db: State, now: Now) -> List<ShownTrip> {
  listed_ids(db, today(now), max_listed).map(id => shown(db, User.of_staff(staff), id, today(now)))
}

fn listed_ids(db: State, day: Date, newest: Size) -> List<Text> {
  // However many trips come after it, none is left out while it might start or is still paired.
  claim every id: Text {
    if db.trips.row(id) is some(trip)
        and (trip.is_open(day)
          or (holds.on_trip(db, id) is some((_, held)) and not held.offer.schedule.is_over(day))) {
      result.has(id)
    }
  }

  recent = Set.of(db.trips.all().reversed().limit(newest).keys())
  db.trips.all().reversed().keys().filter(id => recent.has(id) or is_current(db, id, day))
}

fn is_current(db: State, id: Str, day: Date) -> Bool {
  (db.trips.get(id) is some(trip) and trip.is_open(day))
    or (holds.on_trip(db, id) is some((_, held)) and not held.offer.schedule.is_over(day))
}

export query one(user: User, db: State, now: Now, id: Text) -> ShownTrip {
  shown(db, user, id, today(now))
}

fn shown(db: State, user: User, id: Str, day: Date) -> ShownTrip {
  // Nobody is told that a trip is firm, and books flights, for dates that either party hasn't
  // accepted.
  claim if succeeds and result.status is :firm | :sailed {
    any pairing_id: Text {
      db.pairings.row(pairing_id) is some(saved)
        and saved.is_agreed()
        and ((saved.pair.outbound.trip_id == id and result.sailing == saved.offer.schedule.outbound)
          or (saved.pair.homeward.trip_id == id
            and result.sailing == saved.offer.schedule.homeward))
    }
  }

  claim if succeeds and holds.on_trip(db, id) is some((_, saved)) and saved.is_agreed() {
    result.status is :firm | :sailed
  }

  claim if succeeds { db.trips.row(id)?.plan == result.details.plan }

  // Every refusal is the same, so a stranger can't tell that a trip exists.
  claim if fails refusal { identical(refusal, access.no_such_trip()) }

  (trip, contact) = (access.trip(db, user, id, :see), access.contact(db, user, id))
  alone = ShownTrip {
    id,
    details: Details { party: contact.party, plan: trip.plan },
    email: contact.email,
    status: status(trip, day),
    fee: db.tariff.fee(trip.plan.route),
    is_own: access.may(user, trip, :change),
    has_start_left: trip.is_open(day),
  }

  (_, held) = holds.on_trip(db, id) else return alone
  side = held.pair.side_of(id)
  ShownTrip {
    ..alone,
    status: paired_status(held, side, day),
    sailing: held.offer.schedule.sailing(side),
    fee: held.pair.fee,
    unavailable_yacht: db.unavailable_yacht(held, side, day),
  }
}

fn paired_status(held: Pairing, side: Side, day: Date) -> TripStatus {
  spec own = held.offer.schedule.sailing(side)
  claim (result is :firm | :sailed) == held.is_agreed()
  claim (result is :sailed) == (held.is_agreed() and time.days_between(own.start, day) > own.nights)
  claim (result is :lapsed) == (held.status(day) is :lapsed)
  claim if held.status(day) is :proposed {
    if held.has_accepted(side) { result is :accepted } else { result is :offered }
  }

  if held.is_firm() {
    return if held.offer.schedule.sailing(side).end() < day { :sailed } else { :firm }
  }

  if held.status(day) is :lapsed { return :lapsed }
  if held.answer(side) is :accepted { :accepted } else { :offered }
}

fn status(trip: Trip, day: Date) -> TripStatus {
  if trip.is_withdrawn { return :withdrawn }
  if trip.is_open(day) { :looking } else { :expired }
}

export mutation add(user: User, edit db: State, edit tx: Tx, details: Details) -> Text {
  id = tx.new_id()
  plan = checked_plan(details.plan, [], today(tx.now))
  if db.trips.count_by(it => it.owner, user.id) >= max_trips_ever {
    fail calls.invalid(
      "This account has asked for {max_trips_ever} trips, which is all that it may."
    )
  }

  check_has_room(db, user, id, today(tx.now))
  email = tx.members.get(user.id)?.name else panic("a user has an account")
  db.trips.insert(id, Trip { owner_id: user.id, plan })
  db.contacts.insert(id, Private(user.id, Contact { party: details.party, email }))
  id
}

export mutation update(
  user: User,
  edit db: State,
  now: Now,
  id: Text,
  change: Edit<Details>,
) -> Details {
  // No edit costs either party its pairing, its terms or an acceptance.
  claim every pairing_id: Text {
    is_same_deal((old db).pairings.row(pairing_id), db.pairings.row(pairing_id))
  }

  claim if succeeds { db.trips.row(id)?.plan.people == result.plan.people }

  (trip, contact) = (access.trip(db, user, id, :change), access.contact(db, user, id))
  if trip.is_withdrawn { fail calls.invalid("This trip has been withdrawn.") }
  typed = change.over(Details { party: contact.party, plan: trip.plan })

  // Only the first refusal is given, so the order of these checks decides what a party is told. One
  // that has sailed hears so first, since no correction would get it a new date.
  day = today(now)
  paired_edits.check_new_starts(db, id, trip.plan.starts, typed.plan.starts, day)
  plan = checked_plan(typed.plan, trip.plan.starts, day)
  edited = Trip { ..trip, plan }
  if is_to_come(db, id, edited, day) { check_has_room(db, user, id, day) }
  paired_edits.check_plan(db, id, plan, day)

  paired_edits.save_head_count(edit db, id, plan.people, now)
  db.trips.put(id, edited)
  db.contacts.put(id, Private(user.id, Contact { ..contact, party: typed.party }))
  Details { party: typed.party, plan }
}

spec fn is_same_deal(before: Pairing?, after: Pairing?) -> Bool {
  (some(was), some(now)) = (before, after) else return before is none and after is none
  now.offer == was.offer
    and now.revision == was.revision
    and now.pair.fee == was.pair.fee
    and now.outbound_accepted == was.outbound_accepted
    and now.homeward_accepted == was.homeward_accepted
    and now.ending == was.ending
}

// A trip as someone saw it when they chose to withdraw it, which can't be undone.
pub data Request { id: Text, plan: Plan }

export mutation withdraw(user: User, edit db: State, edit tx: Tx, seen: Seen<Request>) {
  claim if succeeds { (old db).trips.row(seen.value.id)?.plan == seen.value.plan }

  id = seen.value.id
  trip = access.trip(db, user, id, :withdraw)
  seen.check_unchanged(Request { id, plan: trip.plan })
  if holds.on_trip(db, id) is not none {
    fail calls.invalid("This trip is in a pairing, which has to be declined or called off first.")
  }

  if trip.is_withdrawn { return }
  db.trips.put(id, Trip { ..trip, is_withdrawn: true })
  if trip.owner_id != user.id {
    party_mail.tell_owner(edit tx, trip.owner_id, id, trip.plan.route, :withdrawn)
  }
}

// Returns the plan with its dates in order. A date that was saved before may have passed since.
fn checked_plan(plan: Plan, saved_starts: [Date], day: Date) -> Plan {
  var starts = List<Date>()
  for start in plan.starts.sorted() {
    invariant every kept in starts { plan.starts.has(kept) }

    if not saved_starts.has(start) { check_start(start, day) }
    if not starts.has(start) { starts.push(start) }
  }

  Plan { ..plan, starts }
}

fn check_start(start: Date, day: Date) {
  if start < day {
    fail calls.invalid("{dates.long(start)} has already passed.")
  }

  if time.days_between(day, start) > max_days_ahead {
    fail calls.invalid("Choose dates within the next two years.")
  }
}

fn check_has_room(db: State, user: User, id: Str, day: Date) {
  var others = 0
  for row in db.trips.all_with_key(it => it.owner, user.id) {
    if row.key() != id and is_to_come(db, row.key(), row.value(), day) { others += 1 }
  }

  if others >= max_open_trips {
    fail calls.invalid("You already have {max_open_trips} trips to come. Withdraw one first.")
  }
}

fn is_to_come(db: State, id: Str, trip: Trip, day: Date) -> Bool {
  // A trip counts just while there's a day left on which it might start.
  claim result
    == (not trip.is_withdrawn
      and if holds.on_trip(db, id) is some((_, paired)) and paired.is_agreed() {
        day <= paired.offer.schedule.sailing(paired.pair.side_of(id)).start
      } else {
        any start in trip.plan.starts { day <= start }
      })

  if holds.on_trip(db, id) is some((_, held)) and held.is_firm() {
    own = held.offer.schedule.sailing(held.pair.side_of(id))
    return not trip.is_withdrawn and own.start >= day
  }

  trip.is_open(day)
}
