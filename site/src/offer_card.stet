// An offer as its party sees it, with the buttons to answer it.
import calls
import icons { Icon }
import ../../share/dates
import ../../share/fees { euros }
import ../../src/offers { ShownOffer }
import ../../src/trips { ShownTrip }
import ./itinerary { Itinerary }
import ./reason_dialog { ReasonDialog }
import ./trip_parts { UnavailableYacht }

pub view OfferCard(trip: ShownTrip, offer: ShownOffer) {
  live terms = offer.terms

  <article class="card stack">
    <div class="spread">
      <hgroup>
        <h2>"Aboard {@terms.yacht}"</h2>
        <p>{@terms.yacht_summary}</p>
      </hgroup>
      <p class="saving">"You save " <strong>{euros(@terms.fee)}</strong></p>
    </div>
    <Itinerary
      route={@terms.route}
      schedule={@terms.schedule}
      outbound={if @terms.side is :outbound { "You" } else { "The other party" }}
      homeward={if @terms.side is :homeward { "You" } else { "The other party" }}
    />
    if offer.unavailable_yacht is some(name) { <UnavailableYacht name={name}/> }
    if offer.status is :lapsed {
      <p class="alert {offer.status.tone}" role="status">
        <span>
          "The first day passed before both parties had accepted. "
          if trip.has_start_left {
            "Wait for new dates, or decline to be matched again."
          } else {
            <AddStartDate trip_id={trip.id}/>
          }
        </span>
      </p>
    } else if not (offer.unavailable_yacht is not none and offer.status is :proposed) {
      // A party isn't urged to accept what it can't.
      <p class="alert {offer.status.tone}" role="status">{progress(offer)}</p>
    }
    if offer.status is :proposed | :lapsed { <AnswerButtons trip={trip} offer={offer}/> }
  </article>
}

// For an offer that's open or firm.
fn progress(offer: ShownOffer) -> Text {
  match offer.status {
    :proposed if offer.own_answer is :accepted =>
      "You've accepted. It isn't firm until the other party does too."
    :proposed if offer.other_answer is :accepted =>
      "The other party has accepted. If you do too, it's firm."
    :proposed if offer.terms.revision > 1 =>
      "The broker has changed this offer, so both parties have to answer afresh."
    :proposed => "This is firm once both parties have accepted."
    else => "Both parties have accepted, so this pairing is firm."
  }
}

// A broker can only offer a party one of its own start dates.
view AddStartDate(trip_id: Text) {
  "All your start dates have passed. "
  <a href="/trips/{trip_id}/edit">"Add a start date"</a>
  " if you still want to sail."
}

view AnswerButtons(trip: ShownTrip, offer: ShownOffer) {
  live decision = calls.deciding_on(offer.terms)
  var is_declining = false

  <div class="row">
    if offer.status is :proposed
        and offer.own_answer is :waiting
        and offer.unavailable_yacht is none {
      <button class="primary" on.click={await Server.offers.accept(@decision.seen)}>
        <Icon name={icons.check}/>
        "Accept these dates"
      </button>
    }
    <button on.click={@is_declining = true}>"Decline"</button>
  </div>
  if @is_declining {
    <ReasonDialog
      title="Decline this offer?"
      label="What would suit you better? Only the brokers see this."
      accept="Decline the offer"
      on.confirm={await Server.offers.decline(@decision.seen, value.text)}
      on.close={@is_declining = false}
    >
      if trip.has_start_left {
        "The yacht is released, and your trip goes back to looking for a match."
      } else {
        "The yacht is released. "
        <AddStartDate trip_id={trip.id}/>
      }
    </ReasonDialog>
  }
}

// Tells a party why its trip is looking again.
pub view EndedOffer(offer: ShownOffer) {
  start = dates.long(offer.terms.schedule.sailing(offer.terms.side).start)
  who_did = match (offer.status, offer.own_answer) {
    (:called_off, _) => "The broker called off"
    (_, :declined) => "You declined"
    else => "The other party declined"
  }

  <div class="alert" role="status">
    <div>
      <p>"{who_did} the offer of {offer.terms.yacht} from {start}."</p>
      if not offer.brokers_note.is_blank() { <p class="typed">"“{offer.brokers_note}”"</p> }
    </div>
  </div>
}
