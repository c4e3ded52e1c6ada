// A calendar in which a party ticks each day that it could start on.
import editing { Draft }
import icons { Icon }
import time
import time { Date, YearMonth }
import ../../share/dates
import ../../share/plans { StartDates, max_days_ahead }

pub view StartCalendar(edit starts: Draft<StartDates>, today: Date) {
  live chosen = @starts.filter_map(start => start.value()).sorted()
  live months = today.year_month().through(dates.after(today, max_days_ahead).year_month())
  var first = today.year_month()
    .months_until((@chosen.first_where(it => it >= today) else today).year_month())

  <div class="calendar">
    <button
      type="button"
      class="ghost icon small earlier"
      aria-label="Earlier month"
      disabled={@first <= 0}
      on.click={@first -= 1}
    >
      <Icon name={icons.chevron_left}/>
    </button>
    <button
      type="button"
      class="ghost icon small later"
      aria-label="Later month"
      disabled={@first + 2 >= @months.size}
      on.click={@first += 1}
    >
      <Icon name={icons.chevron_right}/>
    </button>
    for i, month in @months if @first <= i <= @first + 1 key i {
      <Month month={month} today={today} starts={edit @starts}/>
    }
  </div>
  <ul class="chips" aria-label="Chosen dates">
    for day in @chosen key day {
      <li>
        <button
          type="button"
          class="small"
          aria-label="Remove {dates.long(day)}"
          on.click={@starts.retain(start => start.value() != day)}
        >
          {dates.long(day)}
          <Icon name={icons.x}/>
        </button>
      </li>
    }
  </ul>
}

view Month(month: YearMonth, today: Date, edit starts: Draft<StartDates>) {
  first_day = month.first_day()

  <div class="month">
    <h3>{dates.month_name(month)}</h3>
    for name in dates.weekday_names { <small aria-hidden="true">{name}</small> }
    for _ in 0..time.days_between(first_day.monday(), first_day) { <span></span> }
    for day in first_day.through(month.last_day()) key day {
      <label>
        if 0 <= time.days_between(today, day) <= max_days_ahead {
          <input type="checkbox" aria-label={dates.long(day)} value={day} checked={edit @starts}/>
        } else {
          // If a disabled box were tied to the draft, Autosave would take the dates to be locked,
          // and bring none of the form back.
          is_chosen = @starts.any(start => start.value() == day)
          <input type="checkbox" aria-label={dates.long(day)} checked={is_chosen} disabled/>
        }
        <span aria-hidden="true">"{day.day}"</span>
      </label>
    }
  </div>
}
