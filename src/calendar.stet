// A broker adds, edits and removes the entries on the yachts' calendars.
import calls
import calls { Edit, Seen }
import time { Date, days_between }
import server/backend { Now, Staff, Tx, User }
import ../share/dates
import ../share/entries { Entry }
import ../share/plans { max_days_ahead }
import ./greek_time { today }
import ./holds
import ./pairing { Offer, Pairing }
import ./pairings
import ./proposals
import ./state { State }

const max_days = 366
const max_not_ended = 200

// This is none once the entry has been removed.
export query one(_: Staff, db: State, id: Text) -> Entry? { db.entries.get(id) }

// What a broker's agreement to call an offer off depends on. One party's answer isn't part of it.
pub data Clash { pairing_id: Text, offer: Offer, yacht_name: Text }

fn Clash.new(db: State, pairing_id: Str, offer: Offer) -> Clash {
  Clash { pairing_id, offer, yacht_name: db.yacht_of(offer).name }
}

pub data ShownClash { clash: Clash, text: Text }

// The offers that saving this entry would call off. `id` is that of the entry that it replaces.
// This refuses an entry that can't be saved, so that a broker isn't asked about one.
// allow(mass-assignment): Nothing is saved.
export query offers_in_way(
  staff: Staff,
  db: State,
  now: Now,
  id: Text?,
  entry: Entry,
) -> List<ShownClash> {
  (broker, day) = (User.of_staff(staff), today(now))
  check_limits(db, if id is some(it) { saved_entry(db, it) } else { none }, entry, day)
  clashing_offers(db, broker, entry, day).map(((pairing_id, held)) => ShownClash {
    clash: Clash(db, pairing_id, held.offer),
    text: describe(db, broker, pairing_id, held, day),
  })
}

// `confirmed` has the offers that the broker was shown, and has agreed to call off.
// allow(mass-assignment): A broker sets every field of an entry.
export mutation add(
  staff: Staff,
  edit db: State,
  edit tx: Tx,
  confirmed: List<Clash>,
  entry: Entry,
) -> Text {
  claim if succeeds {
    db.entries.row(result) == entry and made_way(old db, db, entry, confirmed)
  }

  id = tx.new_id()
  save(edit db, edit tx, User.of_staff(staff), id, entry, confirmed)
  id
}

// allow(mass-assignment): A broker sets every field of an entry.
export mutation update(
  staff: Staff,
  edit db: State,
  edit tx: Tx,
  id: Text,
  confirmed: List<Clash>,
  change: Edit<Entry>,
) -> Entry {
  claim if succeeds {
    db.entries.row(id) == result and made_way(old db, db, result, confirmed)
  }

  entry = change.over(saved_entry(db, id))
  save(edit db, edit tx, User.of_staff(staff), id, entry, confirmed)
  entry
}

// Whether each pairing in the entry's way was an offer that the broker confirmed, on its own dates
// and yacht, and has been called off with no note, while no other pairing has been touched.
spec fn made_way(before: State, after: State, entry: Entry, confirmed: [Clash]) -> Bool {
  every id: Text {
    if before.pairings.row(id) is some(was) and holds.is_in_way(was, entry) {
      proposals.is_offer_called_off(was, after.pairings.row(id))
        and confirmed.any(it => it.pairing_id == id and it.offer == was.offer)
    } else {
      identical(after.pairings.row(id), before.pairings.row(id))
    }
  }
}

pub data ListedEntry { key id: Text, entry: Entry }

// allow(mass-assignment): The entry is only compared.
export mutation remove(_: Staff, edit db: State, seen: Seen<ListedEntry>) {
  claim succeeds == ((old db).entries.row(seen.value.id) == seen.value.entry)
  claim identical(db.pairings, (old db).pairings)

  id = seen.value.id
  seen.check_unchanged(ListedEntry { id, entry: saved_entry(db, id) })
  db.entries.remove(id)
}

fn saved_entry(db: State, id: Str) -> Entry {
  db.entries.get(id) else fail calls.not_found("This entry has been removed.")
}

fn save(edit db: State, edit tx: Tx, broker: User, id: Str, entry: Entry, confirmed: [Clash]) {
  claim if succeeds {
    db.entries.row(id) == entry and made_way(old db, db, entry, confirmed)
  }

  claim if succeeds { holds.clashing_with(db, entry).is_empty() }
  claim db.entries.differs_only_at((old db).entries, id)

  check_limits(db, db.entries.get(id), entry, today(tx.now))
  offers = clashing_offers(db, broker, entry, today(tx.now))
  if offers.map(((pairing_id, held)) => Clash(db, pairing_id, held.offer)) != confirmed {
    fail calls.invalid(
      "The offers on those days have changed, so nothing was saved. Try again to see how they stand."
    )
  }

  prove every (pairing_id, held) in offers {
    confirmed.any(it => it.pairing_id == pairing_id and it.offer == held.offer)
  }

  proposals.call_off_offers(edit db, edit tx, offers)
  prove made_way(old db, db, entry, confirmed)
  prove holds.nothing_is_in_way(db, entry)
  db.entries.put(id, entry)
}

// Only an offer can make way for an entry, so this refuses one that clashes with anything else.
fn clashing_offers(db: State, broker: User, entry: Entry, day: Date) -> List<(Text, Pairing)> {
  claim if succeeds { identical(result, holds.clashing_with(db, entry)) }

  clashing = holds.clashing_with(db, entry)
  check_none_clash(db, broker, clashing.filter(((_, held)) => held.is_firm()), day)
  clashing
}

// `was` is the entry that this one replaces, and `unsaved` counts her others that are being added.
pub fn check_limits(db: State, was: Entry?, entry: Entry, day: Date, unsaved: Size = 0) {
  yacht = db.yachts.get(entry.yacht_id) else fail calls.not_found("There's no such yacht.")
  if was?.first != entry.first or was?.last != entry.last { check_dates(entry, day) }

  was_counted = was is some(it) and it.yacht_id == entry.yacht_id and not it.has_ended(day)
  if was_counted or entry.has_ended(day) { return }
  if not_ended(db, entry.yacht_id, day).size + unsaved >= max_not_ended {
    fail calls.invalid(
      "{yacht.name} can't have more than {max_not_ended} entries that haven't ended."
    )
  }
}

fn check_dates(entry: Entry, day: Date) {
  claim succeeds
    == (1 <= days_between(entry.first, entry.last) + 1 <= 366
      and 0 <= days_between(day, entry.last) <= 730)

  if days_between(entry.first, entry.last) >= max_days {
    fail calls.invalid("An entry can cover at most {max_days} days.")
  }

  if entry.has_ended(day) { fail calls.invalid("The last day has already passed.") }
  if days_between(day, entry.last) > max_days_ahead {
    fail calls.invalid("The last day can be at most {max_days_ahead} days ahead.")
  }
}

pub fn not_ended(db: State, yacht_id: Str, day: Date) -> List<Entry> {
  db.entries.all_with_key(it => it.yacht, yacht_id).values().filter(it => not it.has_ended(day))
}

// The refusal names the earliest of the pairings.
pub fn check_none_clash(db: State, broker: User, clashing: [(Text, Pairing)], day: Date) {
  (id, held) = clashing.min_by(((_, it)) => it.offer.schedule.first_day()) else return
  fail calls.invalid("This clashes with a pairing. {describe(db, broker, id, held, day)}")
}

fn describe(db: State, broker: User, id: Str, held: Pairing, day: Date) -> Text {
  (it, schedule) = (pairings.shown(db, broker, id, held, day), held.offer.schedule)
  parties = "{it.outbound.name}, then {it.homeward.name}"
  days = dates.span(schedule.first_day(), dates.after(schedule.last_day(), 1))
  "{it.standing.status.label}: {parties}, {it.route.both_ways()}. It needs {it.yacht.name} for {days}, with cleaning."
}
