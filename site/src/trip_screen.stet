// One trip, as its party or a broker sees it.
import calls
import icons { Icon }
import widgets/dialog
import ../../share/dates
import ../../src/offers
import ../../src/trips { Request, ShownTrip }
import ./chart { Chart }
import ./layout { Shell }
import ./trip_outlook { BrokerOutlook, PartyOutlook }
import ./trip_parts { TripBadge, party_and_length }

view TripScreen(id: Text) at "/trips/{id}" in Shell {
  live trip = await Server.trips.one(id)
  live offer = await Server.offers.latest(id)
  live plan = @trip.details.plan

  <title>{@plan.route.label()}</title>
  <header>
    <hgroup>
      <h1>{@plan.route.label()} " " <TripBadge status={@trip.status}/></h1>
      <p>"{@trip.details.party.name} · {party_and_length(@plan)}"</p>
    </hgroup>
    if @trip.status is not :withdrawn { <TripButtons trip={@trip}/> }
  </header>
  <div class="with-aside">
    <div class="stack">
      if @trip.is_own {
        <PartyOutlook trip={@trip} offer={@offer}/>
      } else {
        <BrokerOutlook trip={@trip} offer={@offer}/>
      }
    </div>
    <TripFacts trip={@trip}/>
  </div>
}

view TripButtons(trip: ShownTrip) {
  <div class="row">
    if trip.is_own {
      <a class="button" href="/trips/{trip.id}/edit"><Icon name={icons.pencil}/>"Edit"</a>
    }
    if trip.sailing is none { <WithdrawButton trip={trip}/> }
  </div>
}

view WithdrawButton(trip: ShownTrip) {
  live decision = calls.deciding_on(Request { id: trip.id, plan: trip.details.plan })

  <button
    class="ghost"
    on.click={
      if await dialog.confirm(
        "Withdraw this trip?",
        detail: "It won't be matched again.",
        accept: "Withdraw it",
        is_destructive: true,
      ) {
        await Server.trips.withdraw(@decision.seen)
      }
    }
  >
    "Withdraw"
  </button>
}

view TripFacts(trip: ShownTrip) {
  (party, plan) = (trip.details.party, trip.details.plan)

  <aside class="card stack">
    <Chart routes={[plan.route]}/>
    <dl class="facts">
      <dt>"Distance"</dt>
      <dd>"{plan.route.miles()} nautical miles"</dd>
      <dt>"Could start on"</dt>
      <dd class="chips">
        for start in plan.starts key start { <span class="badge">{dates.long(start)}</span> }
      </dd>
      <dt>"Email"</dt>
      <dd><a href="mailto:{trip.email}">{trip.email}</a></dd>
      if not party.phone.is_blank() {
        <dt>"Phone"</dt>
        <dd>{party.phone}</dd>
      }
      if not party.note.is_blank() {
        <dt>"Notes"</dt>
        <dd class="typed">{party.note}</dd>
      }
    </dl>
  </aside>
}
