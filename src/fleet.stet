// The yachts, which only brokers see and keep.
import calls
import calls { Edit }
import time { Date }
import unicode
import server/backend { Now, Staff, Tx }
import ../share/entries { Entry }
import ../share/schedules { Schedule }
import ../share/spans { Span }
import ../share/statuses { PairingStatus }
import ../share/yachts { Yacht }
import ./calendar
import ./calendar { ListedEntry }
import ./greek_time { today }
import ./holds
import ./state { State }

pub data Booking { key pairing_id: Text, schedule: Schedule, status: PairingStatus }

// `entry_count` is of her entries that haven't ended, and `next_entry` is the earliest of those.
pub data ListedYacht {
  key id: Text,
  yacht: Yacht,
  bookings: List<Booking>,
  next_entry: Entry?,
  entry_count: Int,
}

export query list(_: Staff, db: State, now: Now) -> List<ListedYacht> {
  day = today(now)
  db.yachts.all().to_list().map(((id, yacht)) => {
    entries = calendar.not_ended(db, id, day)
    ListedYacht {
      id,
      yacht,
      bookings: bookings(db, id, day).filter(it => not it.schedule.is_over(day)),
      next_entry: entries.min_by(it => it.first),
      entry_count: entries.size,
    }
  })
}

pub data YachtMonth {
  key id: Text,
  yacht: Yacht,
  bookings: List<Booking>,
  entries: List<ListedEntry>,
}

pub data FleetMonth { first_day: Date, today: Date, yachts: List<YachtMonth> }

// All that takes a yacht in the month of `day`, or else in this one, even if just for cleaning.
export query month(_: Staff, db: State, now: Now, day: Date?) -> FleetMonth {
  wanted = (day else today(now)).year_month()
  (days, from_then) = (Span.of_month(wanted), holds.entries_from(db, wanted.first_day()))
  yachts = db.yachts.all().to_list().map(((id, yacht)) => YachtMonth {
    id,
    yacht,
    bookings: bookings(db, id, today(now)).filter(it => it.schedule.span().overlaps(days)),
    entries: (from_then.get(id) else [])
      .filter(((_, entry)) => entry.span().overlaps(days))
      .map(((entry_id, entry)) => ListedEntry { id: entry_id, entry }),
  })

  FleetMonth { first_day: wanted.first_day(), today: today(now), yachts }
}

fn bookings(db: State, yacht_id: Str, day: Date) -> List<Booking> {
  holds.on_yacht(db, yacht_id)
    .map(((pairing_id, held)) => Booking {
      pairing_id,
      schedule: held.offer.schedule,
      status: held.status(day),
    })
    .sorted_by(it => it.schedule.first_day())
}

// allow(mass-assignment): A broker sets every field of a yacht.
export mutation add(_: Staff, edit db: State, edit tx: Tx, yacht: Yacht) -> Text {
  id = tx.new_id()
  check_name_is_free(db, id, yacht.name)
  db.yachts.insert(id, yacht)
  id
}

// allow(mass-assignment): A broker sets every field of a yacht.
export mutation update(_: Staff, edit db: State, now: Now, id: Text, change: Edit<Yacht>) -> Yacht {
  // Laying a yacht up ends no pairing, and clears no acceptance.
  claim identical(db.pairings, (old db).pairings)

  saved = db.yachts.get(id) else fail calls.not_found("There's no such yacht.")
  yacht = change.over(saved)
  check_name_is_free(db, id, yacht.name)
  if not holds.would_suit(db, id, yacht, today(now)) {
    fail calls.invalid(
      "{saved.name} has a pairing that needs her berths and her home port. Move it to another yacht first."
    )
  }

  if not yacht.is_same_boat(saved) and not holds.nobody_counts_on(db, id, today(now)) {
    fail calls.invalid(
      "A party has accepted {saved.name} as she is. Move its pairing to another yacht, or call it off, before you change her."
    )
  }

  db.yachts.put(id, yacht)
  yacht
}

// A yacht that was entered twice could be promised twice. One may always keep her name, so that a
// twin from an older release can still be laid up.
fn check_name_is_free(db: State, id: Str, name: Str) {
  wanted = as_painted(name)
  if db.yachts.get(id) is some(saved) and as_painted(saved.name) == wanted { return }
  for row in db.yachts.all() {
    if as_painted(row.value().name) == wanted {
      fail calls.invalid("The fleet already has a yacht of that name.")
    }
  }
}

// A name as it's read off a stern: in capitals, which in Greek have no accents and often look just
// like Latin ones. Gaps don't count either.
pub fn as_painted(name: Str) -> Text {
  var painted = ""
  for letter in unicode.upper(unicode.nfkd(name)).chars {
    is_gap = "{letter}".is_blank() or unicode.is_default_ignorable(letter)
    if is_gap or unicode.mark_category(letter) is not none { continue }
    painted.push_char(greek_capitals.find(letter).map(i => latin_twins[i]) else letter)
  }

  painted
}

const greek_capitals = "ΑΒΕΖΗΙΚΜΝΟΡΤΥΧ".chars.list()
const latin_twins = "ABEZHIKMNOPTYX".chars.list()
