// What a party asks for.
import time { Date }
import ./passages { Route }

pub const max_days_ahead = 730

pub type HeadCount = Int where 1 <= it <= 12, "Enter from 1 to 12 people."
pub type Nights = Int where 1 <= it <= 28, "Enter from 1 to 28 nights."
pub type StartDates = List<Date> where 1 <= it.size <= 60, "Choose from 1 to 60 start dates."

pub data Plan { route: Route, people: HeadCount, nights: Nights = 7, starts: StartDates }
  where route.from != route.to, "A one-way trip has to end at a different port."

pub type PartyName = Text
  where not it.is_blank() and it.char_count() <= 60, "Enter a name of up to 60 characters."

pub type Phone = Text where it.char_count() <= 30, "Enter a number of up to 30 characters."
pub type Note = Text where it.char_count() <= 500, "Keep it to 500 characters."

// Only the party itself and the brokers see this.
pub data Party { name: PartyName, phone: Phone = "", note: Note = "" }
