// An entry on a yacht's calendar: days on which she's let to someone else, or is in the yard.
import json { Json }
import time { Date }
import ./dates
import ./schedules { Schedule }
import ./spans { Span }

pub table EntryKind | label: Str {
  charter           | "Charter"
  yard              | "Yard time"
}

pub type EntryNote = Text where it.char_count() <= 200, "Keep it to 200 characters."

// Both days are included.
pub data Entry { yacht_id: Text, kind: EntryKind, first: Date, last: Date, note: EntryNote = "" }
  where first <= last, "The last day can't be before the first."

// Brokers may see and set all of it.
pub Entry is Json

pub fn Entry.label(self) -> Text {
  days = if @first == @last {
    "{dates.short(@first)} {@first.year}"
  } else {
    dates.span(@first, @last)
  }

  "{@kind.label}: {days}"
}

pub fn Entry.has_ended(self, today: Date) -> Bool { @last < today }

// A yacht is cleaned on the day after a charter.
pub fn Entry.span(self) -> Span {
  cleaning_days = if @kind is :charter { 1 } else { 0 }
  Span { first: @first.day_number(), last: @last.day_number() + cleaning_days }
}

pub fn Entry.clashes_with(self, schedule: Schedule) -> Bool { @span().overlaps(schedule.span()) }

// ## What a clash means
// The store's rules rest on `clashes_with`, so this says it again, a day at a time.

spec fn takes(entry: Entry, day: Int) -> Bool {
  entry.first.day_number() <= day <= entry.last.day_number()
    or (entry.kind is :charter and day == entry.last.day_number() + 1)
}

spec fn needs(schedule: Schedule, day: Int) -> Bool {
  home_again = schedule.homeward.start.day_number() + schedule.homeward.nights
  schedule.outbound.start.day_number() <= day <= home_again + 1
}

pub proof fn a_clash_is_a_shared_day(entry: Entry, schedule: Schedule, day: Int) {
  claim if takes(entry, day) and needs(schedule, day) { entry.clashes_with(schedule) }

  spec later_start = max(entry.first.day_number(), schedule.outbound.start.day_number())
  claim if entry.clashes_with(schedule) {
    takes(entry, later_start) and needs(schedule, later_start)
  }
}

// No party finds its yacht away or in the yard, and no charterer or party finds her uncleaned.
pub proof fn nobody_finds_her_taken(entry: Entry, schedule: Schedule, away: Date, aboard: Date) {
  require not entry.clashes_with(schedule) and entry.first <= away <= entry.last
  require schedules.is_aboard(schedule.outbound, aboard.day_number())
    or schedules.is_aboard(schedule.homeward, aboard.day_number())

  claim away != aboard
  claim if entry.kind is :charter { time.days_between(away, aboard).abs() >= 2 }
}
