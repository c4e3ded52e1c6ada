// A broker pastes a season's entries, one to a line. They're saved together or not at all.
import calls
import time { Date }
import unicode
import server/backend { Staff, Tx, User }
import ../share/entries { Entry, EntryKind, EntryNote }
import ./calendar
import ./fleet { as_painted }
import ./greek_time { today }
import ./holds
import ./state { State }

const max_lines = 500

pub data BadLine { key number: Int, reason: Text }
pub type Pasted = saved(added: Int, skipped: Int) | refused(List<BadLine>)

export mutation paste(staff: Staff, edit db: State, edit tx: Tx, text: Text) -> Pasted {
  claim identical(db.pairings, (old db).pairings)
  claim if succeeds and result is :refused(_) { identical(db, old db) }

  season = read_season(db, User.of_staff(staff), text, today(tx.now))
  if not season.bad.is_empty() { return :refused(season.bad) }
  for entry in season.fresh {
    invariant every id: Text {
      identical(db.entries.row(id), (old db).entries.row(id))
        or (db.entries.row(id) is some(added) and holds.nothing_is_in_way(old db, added))
    }

    db.entries.insert(tx.new_id(), entry)
  }

  :saved(season.fresh.size, season.skipped)
}

data Season { fresh: List<Entry> = [], skipped: Int = 0, bad: List<BadLine> = [] }

fn read_season(db: State, broker: User, text: Str, day: Date) -> Season {
  claim if succeeds {
    every entry in result.fresh { holds.nothing_is_in_way(db, entry) }
  }

  lines = text.lines()
  if lines.count(line => not is_blank(line)) > max_lines {
    fail calls.invalid("Paste at most {max_lines} lines at a time.")
  }

  names = ids_by_name(db)
  var season = Season {}, known = Set.of(db.entries.all().map(row => Slot(row.value())))
  for index, line in lines {
    invariant every entry in season.fresh { holds.nothing_is_in_way(db, entry) }

    if is_blank(line) { continue }
    {
      if fresh_entry(line, names, edit known) is some(entry) {
        check_fits(db, broker, entry, season.fresh, day)
        season.fresh.push(entry)
      } else {
        season.skipped += 1
      }
    } catch refusal {
      season.bad.push(BadLine { number: index + 1, reason: refusal.message })
    }
  }

  season
}

fn is_blank(line: Str) -> Bool { unicode.trim(line).is_empty() }

fn check_fits(db: State, broker: User, entry: Entry, earlier: [Entry], day: Date) {
  calendar.check_limits(
    db,
    none,
    entry,
    day,
    unsaved: earlier.count(it => it.yacht_id == entry.yacht_id),
  )
  calendar.check_none_clash(db, broker, holds.clashing_with(db, entry), day)
}

// ## Reading one line

// What makes a line a repeat, whatever its note.
data Slot { yacht_id: Text, first: Date, last: Date, kind: EntryKind }

fn Slot.new(entry: Entry) -> Slot {
  Slot { yacht_id: entry.yacht_id, first: entry.first, last: entry.last, kind: entry.kind }
}

// An older release let two yachts share a name.
type Names = Map<Text, List<Text>>

fn ids_by_name(db: State) -> Names {
  var names = Names()
  for row in db.yachts.all() {
    names.get_or_insert(as_painted(row.value().name), []).push(row.key())
  }

  names
}

// Returns none if the line repeats one of `known`, and otherwise adds it to them.
fn fresh_entry(line: Str, names: Names, edit known: Set<Slot>) -> Entry? {
  (slot, note) = parse(line, names)
  if known.has(slot) { return none }
  known.add(slot)

  Slot { yacht_id, first, last, kind } = slot
  if last < first {
    fail calls.invalid("The last day can't be before the first.")
  }

  Entry {
    yacht_id,
    kind,
    first,
    last,
    note: EntryNote.of(note) else fail calls.invalid("Keep the note to 200 characters."),
  }
}

fn parse(line: Str, names: Names) -> (Slot, Text) {
  separator: Str = if line.has('\t') { "\t" } else { "," }
  fields = line.split_text(separator).list()
  [name, first, last, kind, ..] = fields.map(it => unicode.trim(it))
    else fail calls.invalid("A line needs a yacht, a first day, a last day, and charter or yard.")

  slot = Slot {
    yacht_id: find_yacht(name, names),
    first: parse_date(first),
    last: parse_date(last),
    kind: parse_kind(kind),
  }

  (slot, unicode.trim(fields[4..].join(separator)))
}

fn find_yacht(name: Str, names: Names) -> Text {
  ids = names.get(as_painted(name)) else fail calls.invalid("No yacht is called “{name}”.")
  [id] = ids else fail calls.invalid("More than one yacht is called “{name}”.")
  id
}

fn parse_date(field: Str) -> Date {
  Date.parse(field)
    else fail calls.invalid("“{field}” isn't a date that exists, written like 2027-07-03.")
}

fn parse_kind(field: Str) -> EntryKind {
  EntryKind.from_name(field.lower_ascii())
    else fail calls.invalid("“{field}” should be charter or yard.")
}
