// An offer as its party sees it, with the buttons to answer it.
import calls
import icons { Icon }
import ../../share/dates
import ../../share/fees { euros }
import ../../src/offers { ShownOffer, Terms }
import ../../src/trips { ShownTrip }
import ./itinerary { Itinerary }
import ./reason_dialog { ReasonDialog }
import ./trip_parts { UnavailableYacht }

// What a party should do next, which decides the card's words, its buttons and its Decline dialog.
type Advice =
  | answer
  | answer_afresh
  | answer_last
  | wait_for_other_party
  | wait_for_yacht
  | wait_for_new_dates
  | add_start_date
  | firm

// For an offer that hasn't been declined or called off.
fn advice_for(trip: ShownTrip, offer: ShownOffer) -> Advice {
  match offer.status {
    :lapsed if trip.has_start_left => :wait_for_new_dates
    :lapsed => :add_start_date
    :proposed if offer.unavailable_yacht is not none => :wait_for_yacht
    :proposed if offer.own_answer is :accepted => :wait_for_other_party
    :proposed if offer.other_answer is :accepted => :answer_last
    :proposed if offer.terms.revision > 1 => :answer_afresh
    :proposed => :answer
    else => :firm
  }
}

fn Advice.text(self) -> Text? {
  lapsed = "The first day passed before both parties had accepted."
  match self {
    :answer => "This is firm once both parties have accepted."
    :answer_afresh => "The broker has changed this offer, so both parties have to answer afresh."
    :answer_last => "The other party has accepted. If you do too, it's firm."
    :wait_for_other_party => "You've accepted. It isn't firm until the other party does too."
    :wait_for_yacht => none  // The warning that she's unavailable says it all.
    :wait_for_new_dates => "{lapsed} Wait for new dates, or decline to be matched again."
    :add_start_date => lapsed
    :firm => "Both parties have accepted, so this pairing is firm."
  }
}

pub view OfferCard(trip: ShownTrip, offer: ShownOffer) {
  live terms = offer.terms
  live advice = advice_for(trip, offer)

  <article class="card stack">
    <div class="spread">
      <hgroup>
        <h2>"Aboard {@terms.yacht}"</h2>
        <p>{@terms.yacht_summary}</p>
      </hgroup>
      <p class="saving">"You save " <strong>{euros(@terms.fee)}</strong></p>
    </div>
    <Itinerary
      route={@terms.route}
      schedule={@terms.schedule}
      outbound={if @terms.side is :outbound { "You" } else { "The other party" }}
      homeward={if @terms.side is :homeward { "You" } else { "The other party" }}
    />
    if offer.unavailable_yacht is some(name) { <UnavailableYacht name={name}/> }
    if @advice.text() is some(text) {
      <p class="alert {offer.status.tone}" role="status">
        <span>
          {text}
          if @advice is :add_start_date { " " <AddStartDate trip_id={trip.id}/> }
        </span>
      </p>
    }
    if @advice is not :firm {
      <AnswerButtons trip_id={trip.id} terms={@terms} advice={@advice}/>
    }
  </article>
}

// A broker can only offer a party one of its own start dates.
view AddStartDate(trip_id: Text) {
  "All your start dates have passed. "
  <a href="/trips/{trip_id}/edit">"Add a start date"</a>
  " if you still want to sail."
}

view AnswerButtons(trip_id: Text, terms: Terms, advice: Advice) {
  live decision = calls.deciding_on(terms)
  var is_declining = false

  <div class="row">
    if advice is :answer | :answer_afresh | :answer_last {
      <button class="primary" on.click={await Server.offers.accept(@decision.seen)}>
        <Icon name={icons.check}/>
        "Accept these dates"
      </button>
    }
    <button on.click={@is_declining = true}>"Decline"</button>
  </div>
  if @is_declining {
    <ReasonDialog
      title="Decline this offer?"
      label="What would suit you better? Only the brokers see this."
      accept="Decline the offer"
      on.confirm={await Server.offers.decline(@decision.seen, value.text)}
      on.close={@is_declining = false}
    >
      if advice is :add_start_date {
        "The yacht is released. "
        <AddStartDate trip_id={trip_id}/>
      } else {
        "The yacht is released, and your trip goes back to looking for a match."
      }
    </ReasonDialog>
  }
}

// Tells a party why its trip is looking again.
pub view EndedOffer(offer: ShownOffer) {
  start = dates.long(offer.terms.schedule.sailing(offer.terms.side).start)
  who_did = match (offer.status, offer.own_answer) {
    (:called_off, _) => "The broker called off"
    (_, :declined) => "You declined"
    else => "The other party declined"
  }

  <div class="alert" role="status">
    <div>
      <p>"{who_did} the offer of {offer.terms.yacht} from {start}."</p>
      if not offer.brokers_note.is_blank() { <p class="typed">"“{offer.brokers_note}”"</p> }
    </div>
  </div>
}
