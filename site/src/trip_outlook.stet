// What comes next for a trip: its offer, or else its prospects.
import icons { Icon }
import ../../share/fees { euros }
import ../../src/matches
import ../../src/offers { ShownOffer }
import ../../src/trips { ShownTrip }
import ./match_list { MatchList }
import ./offer_card { EndedOffer, OfferCard }

pub view PartyOutlook(trip: ShownTrip, offer: ShownOffer?) {
  if offer is some(current) and not current.status.has_ended() {
    <OfferCard trip={trip} offer={current}/>
  } else {
    if offer is some(ended) { <EndedOffer offer={ended}/> }
    if trip.status is :looking { <Looking trip={trip}/> } else { <Closed trip={trip}/> }
  }
}

pub view BrokerOutlook(trip: ShownTrip, offer: ShownOffer?) {
  if offer is some(current) and not current.status.has_ended() {
    <div class="card empty">
      <Icon name={icons.handshake}/>
      <h2>"This trip is in a pairing aboard {current.terms.yacht}"</h2>
      <a class="button" href="/pairings/{current.terms.pairing_id}">"Open the pairing"</a>
    </div>
  } else {
    if offer is some(ended) {
      <p class="alert">
        <span>
          "This trip's "
          <a href="/pairings/{ended.terms.pairing_id}">"last pairing"</a>
          " was {ended.status.label.lower_ascii()}."
        </span>
      </p>
    }
    if trip.status is :looking { <MatchesFor trip_id={trip.id}/> } else { <Closed trip={trip}/> }
  }
}

view MatchesFor(trip_id: Text) {
  live found = Server.matches.list(trip_id)

  if @found is some(found) { <MatchList found={found}/> }
}

view Looking(trip: ShownTrip) {
  live match_count = Server.matches.count_for(trip.id)

  <div class="card empty">
    <Icon name={icons.binoculars}/>
    <h2>"Looking for a party sailing {trip.details.plan.route.reversed().label()}"</h2>
    <p class="saving">"A pairing would save you " <strong>{euros(trip.fee)}</strong></p>
    match @match_count {
      none => {}
      some(0) => <p>"Nothing matches yet. More start dates would improve your chances."</p>
      some(count) => <p>
        "{count.with_noun("trip matches", "trips match")} yours. It's now for the broker to propose a yacht."
      </p>
    }
  </div>
}

view Closed(trip: ShownTrip) {
  <div class="card empty">
    <Icon name={icons.anchor}/>
    if trip.status is :withdrawn {
      <h2>"This trip has been withdrawn"</h2>
    } else {
      <h2>"Every start date has passed"</h2>
      <p>"With a later one, this trip can be matched again."</p>
    }
  </div>
}
