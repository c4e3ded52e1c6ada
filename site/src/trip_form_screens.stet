// The forms in which a party asks for a trip, or edits one.
import drafts
import editing { Draft }
import router
import time { Date }
import ../../share/dates
import ../../share/fees { Tariff, euros }
import ../../share/passages { Route }
import ../../src/offers { ShownOffer }
import ../../src/tariff
import ../../src/trips { Details }
import ./chart { Chart }
import ./form_parts { Field, PortField }
import ./layout { Shell }
import ./start_calendar { StartCalendar }

view NewTripScreen(edit is_unkept: Bool = false) at "/trips/new" in Shell {
  live today = await Server.trips.earliest_start()
  live rates = await Server.tariff.current()
  var draft = Draft<Details>.blank()

  <title>"Plan a trip"</title>
  <h1>"Plan a one-way trip"</h1>
  <div class="with-aside">
    <form
      edits={edit @draft}
      key={1}
      on.submit={
        id = await Server.trips.add(form)
        router.push("/trips/{id}")
      }
    >
      <TripFields trip={edit @draft} today={@today}/>
      <drafts.Autosave name="trip"/>
      <UnkeptWarning is_unkept={edit @is_unkept}/>
      <footer>
        <button
          type="button"
          on.click={
            form.reset()
            router.push("/trips")
          }
        >
          "Cancel"
        </button>
        <button class="primary">"Send to the broker"</button>
      </footer>
    </form>
    <FeePreview route={@draft.plan.route.value()} rates={@rates}/>
  </div>
}

view EditTripScreen(id: Text, edit is_unkept: Bool = false) at "/trips/{id}/edit" in Shell {
  live trip = await Server.trips.one(id)
  live offer = await Server.offers.latest(id)
  live today = await Server.trips.earliest_start()
  live rates = await Server.tariff.current()
  var draft = Draft.of(@trip.details)

  <title>"Edit your trip"</title>
  <h1>"Edit your trip"</h1>
  if @offer is some(current) and not current.status.has_ended() {
    <p class="alert">{pairing_notice(current)}</p>
  }
  <div class="with-aside">
    <form
      edits={edit @draft}
      key={id}
      on.submit={
        await Server.trips.update(id, form)
        router.push("/trips/{id}")
      }
    >
      <TripFields
        trip={edit @draft}
        today={@today}
        wants_starts={@offer?.status.allows_new_starts() else true}
      />
      <drafts.Autosave name="trip"/>
      <UnkeptWarning is_unkept={edit @is_unkept}/>
      <footer>
        <button
          type="button"
          on.click={
            form.reset()
            router.push("/trips/{id}")
          }
        >
          "Cancel"
        </button>
        <button class="primary">"Save"</button>
      </footer>
    </form>
    <FeePreview route={@draft.plan.route.value()} rates={@rates}/>
  </div>
}

fn pairing_notice(offer: ShownOffer) -> Text {
  terms = offer.terms
  own_start = dates.long(terms.schedule.sailing(terms.side).start)
  about_people = if offer.status.allows_new_head_count() {
    "You can change your head count through {dates.long(terms.schedule.first_day())}, as long as {terms.yacht} has berths for you all."
  } else {
    "The pairing's first day has passed, so your head count has to stay too."
  }

  about_dates = if offer.status.allows_new_starts() {
    "You can add other dates for the broker to offer."
  } else {
    "Plan a new trip for other dates."
  }

  "This trip is in a pairing, so its ports and length have to stay, and so does {own_start}. {about_people} {about_dates}"
}

view TripFields(edit trip: Draft<Details>, today: Date, wants_starts: Bool = true) {
  <div class="field-pair">
    <PortField label="From" value={edit @trip.plan.route.from}/>
    <PortField label="To" value={edit @trip.plan.route.to}/>
    <Field label="People" type="number" value={edit @trip.plan.people} required/>
    <Field label="Nights aboard" type="number" value={edit @trip.plan.nights} required/>
  </div>
  <fieldset>
    <legend>"Which days could you start on?"</legend>
    if wants_starts {
      <p class="muted">"Tick every day that would do. The more you tick, the likelier a match."</p>
    }
    <StartCalendar starts={edit @trip.plan.starts} today={today}/>
  </fieldset>
  <div class="field-pair">
    <Field label="Party name" value={edit @trip.party.name} required placeholder="The Lindqvists"/>
    <Field label="Phone (optional)" type="tel" autocomplete="tel" value={edit @trip.party.phone}/>
  </div>
  <div>
    <label>
      "Notes for the broker (optional)" <textarea value={edit @trip.party.note}></textarea>
    </label>
    <small class="muted">"Other parties never see your name, number or notes."</small>
  </div>
}

// A device that fills up keeps only the start of an edit. `is_unkept` is part of the screen's
// address, since nothing else could then last through a reload.
view UnkeptWarning(edit is_unkept: Bool) {
  task notice_full_device {
    run while drafts.all.any(it => it.has_form and not it.is_stored)

    @is_unkept = true
  }

  if @is_unkept {
    <p class="alert warning" role="status">
      "This device couldn't keep all that you entered, so check the whole form before you send it."
    </p>
  }
}

view FeePreview(route: Route?, rates: Tariff) {
  <aside class="card stack">
    if route is some(chosen) and chosen.from != chosen.to {
      <Chart routes={[chosen]}/>
      <h2>{chosen.label()}</h2>
      <p>
        "A crew would charge "
        <strong>{euros(rates.fee(chosen))}</strong>
        " to bring the yacht {chosen.miles()} miles home. If you're paired, you don't pay it."
      </p>
    } else {
      <Chart routes={[]}/>
      <p class="muted">"Choose two ports to see the return fee that you could save."</p>
    }
  </aside>
}
