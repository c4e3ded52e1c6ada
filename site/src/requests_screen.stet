// The brokers' table of every party's trips.
import fields
import time { Date }
import extra/data_table
import ../../share/statuses { TripStatus }
import ../../src/trips { ShownTrip }
import ./layout { Shell }
import ./trip_parts { TripBadge, dates_of }

data TripRow {
  id: Text,
  party: Text,
  from: Text,
  to: Text,
  people: Int,
  nights: Int,
  first_day: Date?,
  dates: Text,
  status: TripStatus,
}

TripRow is fields.Fields

fn TripRow.new(trip: ShownTrip) -> TripRow {
  plan = trip.details.plan
  TripRow {
    id: trip.id,
    party: trip.details.party.name,
    from: plan.route.from.label,
    to: plan.route.to.label,
    people: plan.people,
    nights: plan.nights,
    first_day: if trip.sailing is some(sailing) { sailing.start } else { plan.starts.min() },
    dates: dates_of(trip),
    status: trip.status,
  }
}

view RequestsScreen() at "/requests" in Shell {
  live listed = await Server.trips.everyones()
  live rows = @listed.map(it => TripRow(it))
  live statuses =
    TripStatus.all.map(it => data_table.FilterOption { value: it.name, label: it.label })
  live columns = [
    data_table.column("party", "Party", cell_class: "wrap"),
    data_table.column("from", "From", filter: true),
    data_table.column("to", "To", filter: true),
    data_table.column("people", "People"),
    data_table.column("nights", "Nights"),
    data_table.column("first_day", "Dates", also_shows: ["dates"]),
    data_table.column("status", "Status", options: @statuses),
  ]
  live table = data_table.table(@rows, row => row.id, @columns)

  <title>"Requests"</title>
  <h1>"Requests"</h1>
  <data_table.DataTable table={@table} label="Requests" empty="No party has asked for a trip yet.">
    view cell(row, field) {
      match field {
        "party" => <a class="row-link" href="/trips/{row.id}">{row.party}</a>
        "first_day" => "{row.dates}"
        "status" => <TripBadge status={row.status}/>
        else => "{@table.cell_text(row, field)}"
      }
    }
  </data_table.DataTable>
}
