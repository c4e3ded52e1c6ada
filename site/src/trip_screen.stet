// One trip, as its party or a broker sees it.
import icons { Icon }
import widgets/dialog
import ../../share/dates
import ../../share/fees { euros }
import ../../src/offers { ShownOffer }
import ../../src/trips { ShownTrip }
import ./chart { Chart }
import ./layout { Shell }
import ./offer_card { EndedOffer, OfferCard }
import ./trip_parts { TripBadge, party_and_length }

view TripScreen(id: Text) at "/trips/{id}" in Shell {
  live trip = await Server.trips.one(id)
  live offer = await Server.offers.latest(id)
  live plan = @trip.details.plan

  <title>{@plan.route.label()}</title>
  <header>
    <hgroup>
      <h1>{@plan.route.label()} " " <TripBadge status={@trip.status}/></h1>
      <p>"{@trip.details.party.name} · {party_and_length(@plan)}"</p>
    </hgroup>
    if @trip.status is not :withdrawn { <TripButtons trip={@trip}/> }
  </header>
  <div class="with-aside">
    <div class="stack">
      if @trip.is_own { <ForParty trip={@trip} offer={@offer}/> }
    </div>
    <TripFacts trip={@trip}/>
  </div>
}

view TripButtons(trip: ShownTrip) {
  <div class="row">
    if trip.is_own {
      <a class="button" href="/trips/{trip.id}/edit"><Icon name={icons.pencil}/>"Edit"</a>
    }
    if trip.sailing is none { <WithdrawButton trip={trip}/> }
  </div>
}

view WithdrawButton(trip: ShownTrip) {
  <button
    class="ghost"
    on.click={
      if await dialog.confirm(
        "Withdraw this trip?",
        detail: "It won't be matched again.",
        accept: "Withdraw it",
        is_destructive: true,
      ) {
        await Server.trips.withdraw(trip.id)
      }
    }
  >
    "Withdraw"
  </button>
}

view ForParty(trip: ShownTrip, offer: ShownOffer?) {
  if offer is some(current) and trip.sailing is not none {
    <OfferCard offer={current}/>
  } else {
    if offer is some(ended) { <EndedOffer offer={ended}/> }
    <Outlook trip={trip}/>
  }
}

view Outlook(trip: ShownTrip) {
  <div class="card empty">
    <Icon name={icons.binoculars}/>
    match trip.status {
      :withdrawn => <h2>"This trip has been withdrawn"</h2>
      :expired => {
        <h2>"Every start date has passed"</h2>
        <p>"With a later one, this trip can be matched again."</p>
      }
      else => {
        <h2>"Looking for a party sailing {trip.details.plan.route.reversed().label()}"</h2>
        <p>"A pairing would save the {euros(trip.fee)} return fee."</p>
      }
    }
  </div>
}

view TripFacts(trip: ShownTrip) {
  (party, plan) = (trip.details.party, trip.details.plan)

  <aside class="card stack">
    <Chart routes={[plan.route]}/>
    <dl class="facts">
      <dt>"Distance"</dt>
      <dd>"{plan.route.miles()} nautical miles"</dd>
      <dt>"Could start on"</dt>
      <dd class="chips">
        for start in plan.starts key start { <span class="badge">{dates.long(start)}</span> }
      </dd>
      <dt>"Email"</dt>
      <dd><a href="mailto:{trip.email}">{trip.email}</a></dd>
      if not party.phone.is_blank() {
        <dt>"Phone"</dt>
        <dd>{party.phone}</dd>
      }
      if not party.note.is_blank() {
        <dt>"Notes"</dt>
        <dd class="typed">{party.note}</dd>
      }
    </dl>
  </aside>
}
