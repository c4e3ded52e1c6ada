// Where a broker turns a match into a proposal.
import router
import ../../share/fees { euros }
import ../../src/proposals
import ../../src/trips { ShownTrip }
import ./chart { ThereAndBack }
import ./layout { Shell }
import ./offer_form { OfferForm }
import ./trip_parts { party_and_length }

view ProposeScreen(
  outbound_id: Text,
  homeward_id: Text,
) at "/propose/{outbound_id}/{homeward_id}" in Shell {
  live choices = await Server.proposals.choices(outbound_id, homeward_id)
  live first = await Server.trips.one(outbound_id)
  live second = await Server.trips.one(homeward_id)
  live route = @first.details.plan.route

  <title>"Propose a pairing"</title>
  <header>
    <hgroup>
      <h1>{@route.both_ways()}</h1>
      <p>"Propose a yacht and dates. She's held for both parties while they answer."</p>
    </hgroup>
    <p class="saving">"Saves " <strong>{euros(@first.fee + @second.fee)}</strong></p>
  </header>
  <div class="with-aside">
    <OfferForm
      route={@route}
      outbound={@first.details.party.name}
      homeward={@second.details.party.name}
      choices={@choices}
      send_label="Send to both parties"
      on.send={
        id = await Server.proposals.propose(outbound_id, homeward_id, value)
        router.replace("/pairings/{id}")
      }
      on.cancel={router.return_to("/desk")}
    />
    <aside class="card stack">
      <ThereAndBack route={@route}/>
      <PartyNotes trip={@first}/>
      <PartyNotes trip={@second}/>
    </aside>
  </div>
}

view PartyNotes(trip: ShownTrip) {
  party = trip.details.party

  <div>
    <a href="/trips/{trip.id}">{party.name}</a>
    <p class="muted">{party_and_length(trip.details.plan)}</p>
    if not party.note.is_blank() { <p class="typed">"“{party.note}”"</p> }
  </div>
}
