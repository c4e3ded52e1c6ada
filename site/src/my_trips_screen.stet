// A sailor's own trips.
import icons { Icon }
import ../../share/fees { euros }
import ../../src/trips { ShownTrip }
import ./chart { Chart }
import ./layout { Shell }
import ./trip_parts { TripBadge, UnavailableYacht, dates_of, party_and_length }

view MyTripsScreen() at "/trips" in Shell {
  live own_trips = await Server.trips.mine()

  <title>"Your trips"</title>
  <header>
    <h1>"Your trips"</h1>
    <a class="button primary" href="/trips/new"><Icon name={icons.plus}/>"Plan a trip"</a>
  </header>
  if @own_trips.is_empty() {
    <div class="empty">
      <Icon name={icons.compass}/>
      <h2>"Where would you like to sail?"</h2>
      <p>"Tell us your ports and dates, and we'll look for a party that's going the other way."</p>
    </div>
  }
  <ul class="cards">
    for trip in @own_trips { <TripCard trip={trip}/> }
  </ul>
}

view TripCard(trip: ShownTrip) {
  plan = trip.details.plan

  <li class="card stack">
    <Chart routes={[plan.route]}/>
    <div class="spread">
      <h2><a class="covers-card" href="/trips/{trip.id}">{plan.route.label()}</a></h2>
      <TripBadge status={trip.status}/>
    </div>
    <div class="muted">
      <p>{party_and_length(plan)}</p>
      <p>{dates_of(trip)}</p>
    </div>
    match trip.status {
      _ if trip.unavailable_yacht is some(name) => <UnavailableYacht name={name}/>
      :looking => <p>"A pairing would save you {euros(trip.fee)}."</p>
      :offered => <p><strong>"Answer the broker's offer, and save {euros(trip.fee)}."</strong></p>
      :accepted => <p>"Waiting for the other party to answer."</p>
      :firm | :sailed => <p class="success">"You've saved {euros(trip.fee)}."</p>
      :lapsed | :expired | :withdrawn => {}
    }
  </li>
}
