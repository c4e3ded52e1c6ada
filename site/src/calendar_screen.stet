// The brokers' calendar of the fleet, a month at a time.
import fields
import icons { Icon }
import time { YearMonth }
import extra/data_table
import widgets/tooltips
import ../../share/dates
import ../../src/fleet { FleetMonth }
import ./entry_dialogs { EditEntryDialog, NewEntryDialog }
import ./layout { Shell }
import ./month_bars { DayRuler, Legend, MonthBars }
import ./paste_dialog { PasteDialog }

view CalendarScreen(month: YearMonth? = none) at "/calendar" in Shell {
  live shown = await Server.fleet.month(month?.first_day())
  var is_adding = false
  var is_pasting = false
  var edited_id: Text? = none

  <title>"Calendar"</title>
  <header>
    <h1>"Calendar"</h1>
    <div class="row">
      <button on.click={@is_pasting = true}>"Paste a season"</button>
      <button class="primary" on.click={@is_adding = true}>
        <Icon name={icons.plus}/>"Add an entry"
      </button>
    </div>
  </header>
  <div class="spread">
    <MonthLinks month={@shown.first_day.year_month()}/>
    <Legend/>
  </div>
  <MonthTable shown={@shown} on.open_entry={@edited_id = value}/>
  <tooltips.Tooltips/>
  if @is_adding {
    <NewEntryDialog yachts={@shown.yachts} on.close={@is_adding = false}/>
  }
  if @is_pasting { <PasteDialog on.close={@is_pasting = false}/> }
  if @edited_id is some(id) {
    <EditEntryDialog id={id} yachts={@shown.yachts} on.close={@edited_id = none}/>
  }
}

view MonthLinks(month: YearMonth) {
  <div class="row">
    <MonthLink month={month.plus_months(-1)} icon={icons.chevron_left} label="Earlier month"/>
    <MonthLink month={month.plus_months(1)} icon={icons.chevron_right} label="Later month"/>
    <h2 aria-live="polite">{dates.month_name(month)}</h2>
  </div>
}

view MonthLink(month: YearMonth?, icon: icons.Drawing, label: Str) {
  target = month else return

  <a class="button icon" href="/calendar?month={target}" aria-label={label}><Icon name={icon}/></a>
}

data YachtRow { id: Text, name: Text }

YachtRow is fields.Fields

view MonthTable(shown: FleetMonth, on.open_entry: Text) {
  live month = shown.first_day.year_month()
  live columns = [
    data_table.column("name", "Yacht", cell_class: "wrap"),
    data_table.column("days", "Days", cell_class: "month-days", has_data: false),
  ]
  live rows = shown.yachts.map(it => YachtRow { id: it.id, name: it.yacht.name })
  var query = data_table.Query { page_size: 100 }
  live table = data_table.table(
    @rows,
    row => row.id,
    @columns,
    @query,
    default_sort: "name",
    on.query: @query = value,
  )

  <data_table.Table
    table={@table}
    label="Calendar"
    class="fleet-month"
    empty="Add a yacht under Fleet, and she gets a row here."
  >
    view header(index, column) {
      if column.field == "days" {
        <th scope="col" class="month-days" aria-label="Days">
          <DayRuler month={@month} today={shown.today}/>
        </th>
      } else {
        <data_table.Header table={@table} index={index} column={column}/>
      }
    }
    view cell(row, field) {
      listed = shown.yachts.first_where(it => it.id == row.id) else return
      if field == "days" {
        <MonthBars listed={listed} month={@month} on.open_entry={on.open_entry(value)}/>
      } else {
        <strong>{row.name}</strong>
        if listed.yacht.is_laid_up { " " <span class="badge">"Laid up"</span> }
      }
    }
  </data_table.Table>
  if @table.page_count > 1 { <data_table.Footer table={@table}/> }
}
