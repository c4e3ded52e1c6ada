// A broker proposes a yacht and dates to two parties, changes them, or calls the pairing off.
import calls
import calls { Seen }
import time { Date }
import server/backend { Now, Staff, Tx }
import server/members { Members }
import ../share/plans { Note }
import ../share/schedules
import ../share/schedules { Schedule }
import ../share/statuses { PairingStatus }
import ../share/yachts { Yacht }
import ./access
import ./disabling
import ./greek_time { today }
import ./holds
import ./market
import ./matching
import ./pairing { Leg, Offer, Pair, Pairing }
import ./party_mail
import ./state { State, Trip }

pub data FreeYacht { key id: Text, yacht: Yacht }
pub data Choice { schedule: Schedule, yachts: List<FreeYacht> }

// `free` has the dates that suit both trips, best first, each with the yachts that are free for
// them. It leaves out dates that have no yacht, so `has_dates` says whether any would have suited.
pub data Choices { has_dates: Bool, free: List<Choice> }

export query choices(
  _: Staff,
  db: State,
  now: Now,
  outbound_id: Text,
  homeward_id: Text,
) -> Choices {
  (first, second) = opposite_trips(db, outbound_id, homeward_id)
  boats = market.boats(db, today(now), except: holds.on_trip(db, outbound_id)?.0 else "")
  suitable = schedules.between(first.plan, second.plan, today(now))
  free = suitable.filter_map(schedule => {
    found = matching.free_boats(first.plan, second.plan, boats, schedule)
    if found.is_empty() { return none }
    some(Choice { schedule, yachts: found.map(it => FreeYacht { id: it.id, yacht: it.yacht }) })
  })

  Choices { has_dates: not suitable.is_empty(), free }
}

export mutation propose(
  _: Staff,
  edit db: State,
  edit tx: Tx,
  outbound_id: Text,
  homeward_id: Text,
  offer: Offer,
) -> Text {
  claim if succeeds {
    db.pairings.row(result) is some(saved)
      and saved.offer == offer
      and saved.pair.outbound.trip_id == outbound_id
      and saved.pair.homeward.trip_id == homeward_id
      and saved.pair.fee == db.tariff.fee(saved.pair.route)
  }

  (first, second) = opposite_trips(db, outbound_id, homeward_id)
  if holds.on_trip(db, outbound_id) is not none or holds.on_trip(db, homeward_id) is not none {
    fail calls.invalid("One of these trips is already in a pairing.")
  }

  pair = Pair {
    route: first.plan.route,
    outbound: Leg { trip_id: outbound_id, owner_id: first.owner_id, people: first.plan.people },
    homeward: Leg { trip_id: homeward_id, owner_id: second.owner_id, people: second.plan.people },
    fee: db.tariff.fee(first.plan.route),
  }

  (id, proposed) = (tx.new_id(), Pairing(pair, offer, tx.now))
  check_offer(db, id, proposed, today(tx.now))
  check_can_answer(pair, tx.members)
  db.pairings.insert(id, proposed)
  party_mail.tell_both(edit tx, pair, :offered)
  id
}

// A pairing as a broker saw it, so that they can't undo one that has become firm without knowing.
pub data Standing { id: Text, revision: Int, status: PairingStatus }

pub fn Standing.new(id: Str, saved: Pairing, day: Date) -> Standing {
  Standing { id, revision: saved.revision, status: saved.status(day) }
}

export mutation change(_: Staff, edit db: State, edit tx: Tx, seen: Seen<Standing>, offer: Offer) {
  // The new revision stops an old screen's answer, even if the offer is later changed back.
  claim if succeeds {
    db.pairings.row(seen.value.id) is some(saved)
      and (old db).pairings.row(seen.value.id) is some(was)
      and saved.offer == offer
      and saved.revision > was.revision
  }

  id = seen.value.id
  var changed = pairing_to_change(db, seen, today(tx.now))
  if offer == changed.offer {
    fail calls.invalid("That yacht and those dates are already on offer.")
  }

  changed.change_offer(offer, tx.now)
  check_offer(db, id, changed, today(tx.now))
  check_can_answer(changed.pair, tx.members)
  db.pairings.put(id, changed)
  party_mail.tell_both(edit tx, changed.pair, :changed)
}

export mutation call_off(
  _: Staff,
  edit db: State,
  edit tx: Tx,
  seen: Seen<Standing>,
  reason: Note,
) {
  held = pairing_to_change(db, seen, today(tx.now))
  save_call_off(edit db, edit tx, seen.value.id, held, reason)
}

// For the offers in an entry's way, or those of an account that has been disabled. There's no note,
// since only brokers may know of either.
pub fn call_off_offers(edit db: State, edit tx: Tx, offers: [(Text, Pairing)]) {
  claim if succeeds {
    every id: Text {
      if offers.any(it => it.0 == id) {
        is_offer_called_off((old db).pairings.row(id), db.pairings.row(id))
      } else {
        identical(db.pairings.row(id), (old db).pairings.row(id))
      }
    }
  }

  for done, (id, _) in offers {
    // The offers so far have been called off, and no other pairing has been touched.
    invariant every i in 0..done {
      is_offer_called_off((old db).pairings.row(offers[i].0), db.pairings.row(offers[i].0))
    }

    invariant every other: Text {
      identical(db.pairings.row(other), (old db).pairings.row(other))
        or (offers.any(it => it.0 == other)
          and is_offer_called_off((old db).pairings.row(other), db.pairings.row(other)))
    }

    invariant every other: Text {
      disabling.is_same_or_withdrawn((old db).trips.row(other), db.trips.row(other))
    }

    invariant every other: Text {
      identical(db.trips.row(other), (old db).trips.row(other)) or holds.is_unpaired(db, other)
    }

    held = db.pairings.get(id) else panic("a pairing is never removed")
    if held.is_firm() or not held.is_live() { panic("each is an open offer, and is listed once") }
    save_call_off(edit db, edit tx, id, held, "")
  }
}

// Whether a pairing that wasn't firm has been called off with no note, and keeps its terms and
// answers.
pub spec fn is_offer_called_off(before: Pairing?, after: Pairing?) -> Bool {
  (some(was), some(now)) = (before, after) else return false
  was.ending is none
    and not was.is_agreed()
    and now.ending == some(:called_off(""))
    and now.pair == was.pair
    and now.offer == was.offer
    and now.outbound_accepted == was.outbound_accepted
    and now.homeward_accepted == was.homeward_accepted
}

fn save_call_off(edit db: State, edit tx: Tx, id: Str, take ended: Pairing, reason: Note) {
  ended.end(:called_off(reason), tx.now)
  db.pairings.put(id, ended)
  disabling.withdraw_freed_trips(edit db, ended.pair, tx.members)
  party_mail.tell_both(edit tx, ended.pair, :called_off)
}

fn pairing_to_change(db: State, seen: Seen<Standing>, day: Date) -> Pairing {
  saved = db.pairings.get(seen.value.id) else fail calls.not_found("There's no such pairing.")
  if not saved.is_live() {
    fail calls.invalid("This pairing has been declined or called off.")
  }

  if not saved.status(day).can_change() { fail calls.invalid("The yacht has already sailed.") }
  seen.check_unchanged(Standing(seen.value.id, saved, day))
  saved
}

fn opposite_trips(db: State, outbound_id: Str, homeward_id: Str) -> (Trip, Trip) {
  (first, second) = (wanted_trip(db, outbound_id), wanted_trip(db, homeward_id))
  if first.owner_id == second.owner_id {
    fail calls.invalid("These trips belong to the same party.")
  }

  if second.plan.route != first.plan.route.reversed() {
    fail calls.invalid("These trips don't go opposite ways between the same two ports.")
  }

  (first, second)
}

fn wanted_trip(db: State, id: Str) -> Trip {
  trip = db.trips.get(id) else fail calls.not_found("There's no such trip.")
  if trip.is_withdrawn { fail calls.invalid("One of these trips has been withdrawn.") }
  trip
}

fn check_can_answer(pair: Pair, accounts: Members) {
  if access.is_either_disabled(accounts, pair) {
    fail calls.invalid("One party's account has been disabled, so it couldn't answer.")
  }
}

fn check_offer(db: State, id: Str, proposed: Pairing, day: Date) {
  (pair, offer) = (proposed.pair, proposed.offer)
  (first, second) = (wanted_trip(db, pair.outbound.trip_id), wanted_trip(db, pair.homeward.trip_id))
  if not proposed.follows(:outbound, first.plan) or not proposed.follows(:homeward, second.plan) {
    fail calls.invalid("Those aren't dates that both parties are asking for.")
  }

  if offer.schedule.first_day() < day { fail calls.invalid("That start date has already passed.") }

  yacht = db.yachts.get(offer.yacht_id) else fail calls.not_found("There's no such yacht.")
  if yacht.is_laid_up { fail calls.invalid("{yacht.name} is laid up.") }
  if not pair.can_sail(yacht) {
    fail calls.invalid(
      "This takes a yacht from {pair.route.from.label} with berths for {pair.berths_needed()}."
    )
  }

  if not holds.is_free(db, offer, id) {
    fail calls.invalid("{yacht.name} is already held for those dates.")
  }

  if not holds.is_calendar_clear(db, offer) {
    fail calls.invalid("{yacht.name} has a charter or yard time that clashes with those dates.")
  }
}
