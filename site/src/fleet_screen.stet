// The brokers' list of yachts, and the fee for bringing one home.
import fields
import icons { Icon }
import extra/data_table
import ../../src/fleet { ListedYacht }
import ../../src/tariff
import ./layout { Shell }
import ./tariff_form { TariffForm }
import ./yacht_dialogs { EditYachtDialog, NewYachtDialog }

view FleetScreen() at "/fleet" in Shell {
  live yachts = await Server.fleet.list()
  live rates = await Server.tariff.current()
  var is_adding = false
  var edited_id: Text? = none

  <title>"Fleet"</title>
  <header>
    <hgroup>
      <h1>"Fleet"</h1>
      <p>"Each pairing begins and ends at its yacht's home port."</p>
    </hgroup>
    <button class="primary" on.click={@is_adding = true}>
      <Icon name={icons.plus}/>"Add a yacht"
    </button>
  </header>
  <YachtTable yachts={@yachts} on.open={@edited_id = value}/>
  <section>
    <hgroup>
      <h2>"Return fee"</h2>
      <p>"What a party pays for a crew to bring its yacht home, if nobody sails it back."</p>
    </hgroup>
    <TariffForm saved={@rates}/>
  </section>
  if @is_adding { <NewYachtDialog on.close={@is_adding = false}/> }
  if @yachts.first_where(it => it.id == @edited_id) is some(listed) {
    <EditYachtDialog listed={listed} on.close={@edited_id = none}/>
  }
}

data YachtRow { id: Text, name: Text, model: Text, home: Text, berths: Int, is_laid_up: Bool }

YachtRow is fields.Fields

fn YachtRow.new(listed: ListedYacht) -> YachtRow {
  yacht = listed.yacht
  YachtRow {
    id: listed.id,
    name: yacht.name,
    model: yacht.model,
    home: yacht.home.label,
    berths: yacht.berths,
    is_laid_up: yacht.is_laid_up,
  }
}

view YachtTable(yachts: [ListedYacht], on.open: Text) {
  live columns = [
    data_table.column("name", "Yacht"),
    data_table.column("model", "Model"),
    data_table.column("home", "Home port"),
    data_table.column("berths", "Berths"),
    data_table.column("bookings", "Held for", cell_class: "wrap", has_data: false),
    data_table.actions_column("Edit"),
  ]
  live rows = yachts.map(it => YachtRow(it))
  live table = data_table.table(@rows, row => row.id, @columns, default_sort: "name")

  <data_table.DataTable
    table={@table}
    label="Yachts"
    empty="Add your first yacht, and matching can begin."
  >
    view cell(row, field) {
      match field {
        "name" => {
          <strong>{row.name}</strong>
          if row.is_laid_up { " " <span class="badge">"Laid up"</span> }
        }
        "bookings" => {
          if yachts.first_where(it => it.id == row.id) is some(listed) {
            <Bookings listed={listed}/>
          }
        }
        "actions" => {
          <button class="ghost icon small" aria-label="Edit {row.name}" on.click={on.open(row.id)}>
            <Icon name={icons.pencil}/>
          </button>
        }
        else => "{@table.cell_text(row, field)}"
      }
    }
  </data_table.DataTable>
}

view Bookings(listed: ListedYacht) {
  <div class="chips">
    if listed.bookings.is_empty() and listed.next_entry is none {
      <span class="muted">"Free"</span>
    }
    for booking in listed.bookings {
      <a class="badge {booking.status.tone}" href="/pairings/{booking.pairing_id}">
        "{booking.status.label}: {booking.schedule.label()}"
      </a>
    }
    if listed.next_entry is some(entry) {
      <a class="badge" href="/calendar?month={entry.first.year_month()}">{entry.label()}</a>
    }
    if listed.entry_count > 1 {
      <span class="muted">"and {listed.entry_count - 1} more"</span>
    }
  </div>
}
