// One yacht's month, with a bar for each pairing and entry. Each kind has its own icon and edge, so
// none depends on its color.
import icons { Icon }
import time { Date, YearMonth }
import ../../share/dates
import ../../share/spans { Span }
import ../../src/calendar { ListedEntry }
import ../../src/fleet { Booking, YachtMonth }

table Look | label: Str {
  offer    | "Offer"
  firm     | "Firm"
  charter  | "Charter"
  yard     | "Yard time"
}

table Look.icon(self) -> icons.Drawing {
  :offer   => icons.hourglass
  :firm    => icons.handshake
  :charter => icons.sailboat
  :yard    => icons.wrench
}

// `id` is a pairing's or an entry's, and `days` includes any cleaning day.
data Bar { key id: Text, look: Look, days: Span, text: Text, note: Text = "" }

// The note comes first, since a short bar is cut off and the note says whose it is.
fn Bar.caption(self, is_only_cleaning: Bool) -> Text {
  what = if is_only_cleaning { "Cleaning after {@text}" } else { @text }
  if @note.is_blank() { what } else { "{@note} · {what}" }
}

fn pairing_bar(booking: Booking) -> Bar {
  (status, schedule) = (booking.status, booking.schedule)
  Bar {
    id: booking.pairing_id,
    look: if status is :proposed | :lapsed { :offer } else { :firm },
    days: schedule.span(),
    text: "{status.label}: {schedule.label()}",
  }
}

fn entry_bar(listed: ListedEntry) -> Bar {
  entry = listed.entry
  Bar {
    id: listed.id,
    look: if entry.kind is :charter { :charter } else { :yard },
    days: entry.span(),
    text: entry.label(),
    note: entry.note,
  }
}

pub view MonthBars(listed: YachtMonth, month: YearMonth, on.open_entry: Text) {
  live bars = (listed.bookings.map(pairing_bar) + listed.entries.map(entry_bar)).sorted_by(
    it => it.days.first
  )
  live whole = Span.of_month(month)

  <ul class="bars" class.laid-up={listed.yacht.is_laid_up} style.--days={month.last_day().day}>
    for bar in @bars {
      (first, last) = (max(bar.days.first, @whole.first), min(bar.days.last, @whole.last))
      is_cleaned = bar.look is not :yard and last == bar.days.last
      is_only_cleaning = is_cleaned and first == last
      text = bar.caption(is_only_cleaning)
      <li
        class="bar-{bar.look.name}"
        class.is-cleaned={is_cleaned}
        class.only-cleaning={is_only_cleaning}
        style.--first={first - @whole.first + 1}
        style.--length={last - first + 1}
      >
        if bar.look is :offer | :firm {
          <a class="bar" href="/pairings/{bar.id}" data-tip={text}>
            <Caption look={bar.look} text={text}/>
          </a>
        } else {
          <button class="bar" data-tip={text} on.click={on.open_entry(bar.id)}>
            <Caption look={bar.look} text={text}/>
          </button>
        }
      </li>
    }
  </ul>
  if @bars.is_empty() { <span class="muted nothing">"Nothing this month"</span> }
}

view Caption(look: Look, text: Str) { <Icon name={look.icon()}/><span>{text}</span> }

pub view DayRuler(month: YearMonth, today: Date) {
  <div class="ruler" aria-hidden="true" style.--days={month.last_day().day}>
    for day in month.first_day().through(month.last_day()) key day {
      <span class.today={day == today}>
        <small>{dates.weekday(day).first_bytes(2)}</small>"{day.day}"
      </span>
    }
  </div>
}

pub view Legend() {
  <ul class="chips legend" aria-label="Key">
    for look in Look.all key look {
      <li class="bar-{look.name}">
        <span class="bar"><Icon name={look.icon()}/>{look.label}</span>
      </li>
    }
    <li class="cleaning">"Cleaning day"</li>
  </ul>
}
