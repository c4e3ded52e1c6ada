// The brokers' table of pairings.
import fields
import time { Date }
import extra/data_table
import ../../share/dates
import ../../share/fees { euros }
import ../../share/statuses { PairingStatus }
import ../../src/pairings { ShownPairing }
import ./layout { Shell }

data PairingRow {
  id: Text,
  route: Text,
  outbound: Text,
  homeward: Text,
  yacht: Text,
  first_day: Date,
  last_day: Date,
  status: PairingStatus,
  saving: Int?,
}

PairingRow is fields.Fields

fn PairingRow.new(pairing: ShownPairing) -> PairingRow {
  status = pairing.standing.status
  PairingRow {
    id: pairing.standing.id,
    route: pairing.route.both_ways(),
    outbound: pairing.outbound.name,
    homeward: pairing.homeward.name,
    yacht: pairing.yacht.name,
    first_day: pairing.offer.schedule.first_day(),
    last_day: pairing.offer.schedule.last_day(),
    status,
    saving: if status.has_ended() { none } else { pairing.saving },
  }
}

view PairingsScreen() at "/pairings" in Shell {
  live listed = await Server.pairings.list()
  live rows = @listed.map(it => PairingRow(it))
  live statuses =
    PairingStatus.all.map(it => data_table.FilterOption { value: it.name, label: it.label })
  live columns = [
    data_table.column("route", "Route"),
    data_table.column("outbound", "Parties", cell_class: "wrap", also_shows: ["homeward"]),
    data_table.column("yacht", "Yacht", filter: true),
    data_table.column("first_day", "Dates"),
    data_table.column("status", "Status", options: @statuses),
    data_table.column("saving", "Saving"),
  ]
  live table = data_table.table(@rows, row => row.id, @columns)

  <title>"Pairings"</title>
  <h1>"Pairings"</h1>
  <data_table.DataTable table={@table} label="Pairings" empty="Nothing has been proposed yet.">
    view cell(row, field) {
      match field {
        "route" => <a class="row-link" href="/pairings/{row.id}">{row.route}</a>
        "outbound" => "{row.outbound}, then {row.homeward}"
        "first_day" => "{dates.span(row.first_day, row.last_day)}"
        "status" => <span class="badge {row.status.tone}">{row.status.label}</span>
        "saving" => "{row.saving.map(euros) else "–"}"
        else => "{@table.cell_text(row, field)}"
      }
    }
  </data_table.DataTable>
}
