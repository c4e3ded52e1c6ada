// The forms in which a party asks for a trip, or edits one.
import drafts
import editing { Draft }
import router
import time { Date }
import ../../share/dates
import ../../share/fees { Tariff, euros }
import ../../share/passages { Route }
import ../../src/offers { ShownOffer }
import ../../src/tariff
import ../../src/trips { Details }
import ./chart { Chart }
import ./form_parts { Field, PortField }
import ./layout { Shell }
import ./start_calendar { StartCalendar }

// Each screen has a <form> of its own, since that has to be in the view that declares its draft.
view NewTripScreen(edit device_was_full: Bool = false) at "/trips/new" in Shell {
  live today = await Server.trips.earliest_start()
  live rates = await Server.tariff.current()
  var draft = Draft<Details>.blank()

  <title>"Plan a trip"</title>
  <h1>"Plan a one-way trip"</h1>
  <BesideFee route={@draft.plan.route.value()} rates={@rates}>
    <form
      edits={edit @draft}
      key={1}
      on.submit={
        id = await Server.trips.add(form)
        router.push("/trips/{id}")
      }
    >
      <TripFields trip={edit @draft} today={@today}/>
      <drafts.Autosave name="trip"/>
      <FormEnd
        device_was_full={edit @device_was_full}
        send_label="Send to the broker"
        on.cancel={router.push("/trips")}
      />
    </form>
  </BesideFee>
}

view EditTripScreen(id: Text, edit device_was_full: Bool = false) at "/trips/{id}/edit" in Shell {
  live trip = await Server.trips.one(id)
  live offer = await Server.offers.latest(id)
  live today = await Server.trips.earliest_start()
  live rates = await Server.tariff.current()
  var draft = Draft.of(@trip.details)

  <title>"Edit your trip"</title>
  <h1>"Edit your trip"</h1>
  if @offer is some(current) and not current.status.has_ended() {
    <p class="alert">{pairing_notice(current)}</p>
  }
  <BesideFee route={@draft.plan.route.value()} rates={@rates}>
    <form
      edits={edit @draft}
      key={id}
      on.submit={
        await Server.trips.update(id, form)
        router.push("/trips/{id}")
      }
    >
      <TripFields
        trip={edit @draft}
        today={@today}
        suggests_more_dates={@offer?.status.allows_new_starts() else true}
      />
      <drafts.Autosave name="trip"/>
      <FormEnd
        device_was_full={edit @device_was_full}
        send_label="Save"
        on.cancel={router.push("/trips/{id}")}
      />
    </form>
  </BesideFee>
}

fn pairing_notice(offer: ShownOffer) -> Text {
  terms = offer.terms
  own_start = dates.long(terms.schedule.sailing(terms.side).start)
  about_people = if offer.status.allows_new_head_count() {
    "You can change your head count through {dates.long(terms.schedule.first_day())}, as long as {terms.yacht} has berths for you all."
  } else {
    "The pairing's first day has passed, so your head count has to stay too."
  }

  about_dates = if offer.status.allows_new_starts() {
    "You can add other dates for the broker to offer."
  } else {
    "Plan a new trip for other dates."
  }

  "This trip is in a pairing, so its ports and length have to stay, and so does {own_start}. {about_people} {about_dates}"
}

view TripFields(edit trip: Draft<Details>, today: Date, suggests_more_dates: Bool = true) {
  <div class="field-pair">
    <PortField label="From" value={edit @trip.plan.route.from}/>
    <PortField label="To" value={edit @trip.plan.route.to}/>
    <Field label="People" type="number" value={edit @trip.plan.people} required/>
    <Field label="Nights aboard" type="number" value={edit @trip.plan.nights} required/>
  </div>
  <fieldset>
    <legend>"Which days could you start on?"</legend>
    if suggests_more_dates {
      <p class="muted">"Tick every day that would do. The more you tick, the likelier a match."</p>
    }
    <StartCalendar starts={edit @trip.plan.starts} today={today}/>
  </fieldset>
  <div class="field-pair">
    <Field label="Party name" value={edit @trip.party.name} required placeholder="The Lindqvists"/>
    <Field label="Phone (optional)" type="tel" autocomplete="tel" value={edit @trip.party.phone}/>
  </div>
  <div>
    <label>
      "Notes for the broker (optional)" <textarea value={edit @trip.party.note}></textarea>
    </label>
    <small class="muted">"Other parties never see your name, number or notes."</small>
  </div>
}

// A device that fills up keeps only the start of an edit. `device_was_full` is part of the screen's
// address, since nothing else could then last through a reload.
view FormEnd(edit device_was_full: Bool, send_label: Str, on.cancel) {
  task notice_full_device {
    run while drafts.all.any(it => it.has_form and not it.is_stored)

    @device_was_full = true
  }

  if @device_was_full {
    <p class="alert warning" role="status">
      "This device couldn't keep all that you entered, so check the whole form before you send it."
    </p>
  }
  <footer>
    <button
      type="button"
      on.click={
        form.reset()  // This discards what Autosave has kept, which would otherwise come back.
        on.cancel()
      }
    >
      "Cancel"
    </button>
    <button class="primary">{send_label}</button>
  </footer>
}

view BesideFee(route: Route?, rates: Tariff, children: view()) {
  <div class="with-aside">
    children()
    <aside class="card stack">
      if route is some(chosen) and chosen.from != chosen.to {
        <Chart routes={[chosen]}/>
        <h2>{chosen.label()}</h2>
        <p>
          "A crew would charge "
          <strong>{euros(rates.fee(chosen))}</strong>
          " to bring the yacht {chosen.miles()} miles home. If you're paired, you don't pay it."
        </p>
      } else {
        <Chart routes={[]}/>
        <p class="muted">"Choose two ports to see the return fee that you could save."</p>
      }
    </aside>
  </div>
}
