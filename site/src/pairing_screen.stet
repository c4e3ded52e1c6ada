// One pairing, where a broker follows the answers, changes the offer or calls it off.
import calls
import widgets/dialog
import widgets/relative_time { RelativeTime }
import ../../share/fees { euros }
import ../../src/pairing { Offer }
import ../../src/pairings { HistoryLine, PairedParty, ShownPairing }
import ../../src/proposals
import ./chart { ThereAndBack }
import ./itinerary { Itinerary }
import ./layout { Shell }
import ./offer_form { OfferForm }
import ./reason_dialog { ReasonDialog }
import ./trip_parts { head_count }

view PairingScreen(id: Text) at "/pairings/{id}" in Shell {
  live details = await Server.pairings.one(id)
  live pairing = @details.pairing
  live status = @pairing.standing.status

  <title>{@pairing.route.both_ways()}</title>
  <header>
    <h1>
      "{@pairing.route.both_ways()} " <span class="badge {@status.tone}">{@status.label}</span>
    </h1>
    if @status.can_change() { <PairingButtons pairing={@pairing}/> }
  </header>
  <div class="with-aside">
    <PairingCard pairing={@pairing}/>
    <aside class="card stack">
      <ThereAndBack route={@pairing.route}/>
      <History lines={@details.history}/>
    </aside>
  </div>
}

view PairingButtons(pairing: ShownPairing) {
  live decision = calls.deciding_on(pairing.standing)
  var is_changing = false
  var is_calling_off = false

  <div class="row">
    <button on.click={@is_changing = true}>"Change dates or yacht"</button>
    <button class="ghost" on.click={@is_calling_off = true}>"Call off"</button>
  </div>
  if @is_changing {
    <ChangeDialog
      shown={pairing}
      on.send={
        await Server.proposals.change(@decision.seen, value)
        @is_changing = false
      }
      on.close={@is_changing = false}
    />
  }
  if @is_calling_off {
    <ReasonDialog
      title="Call off this pairing?"
      label="A note for both parties"
      accept="Call it off"
      on.confirm={await Server.proposals.call_off(@decision.seen, value.text)}
      on.close={@is_calling_off = false}
    >
      "The yacht is released, and both trips go back to looking for a match."
    </ReasonDialog>
  }
}

view ChangeDialog(shown: ShownPairing, on.send: Offer, on.close) {
  live choices = Server.proposals.choices(shown.outbound.trip_id, shown.homeward.trip_id)

  <dialog.Dialog class="roomy" aria-label="Change the offer" on.close={on.close()}>
    <div class="stack">
      <h2>"Change the offer"</h2>
      <p class="alert warning">
        "Any change clears both acceptances, and the parties are asked again."
      </p>
      if @choices is some(choices) {
        <OfferForm
          route={shown.route}
          outbound={shown.outbound.name}
          homeward={shown.homeward.name}
          choices={choices}
          current={shown.offer}
          send_label="Send the new offer"
          on.send={await on.send(value)}
          on.cancel={on.close()}
        />
      }
    </div>
  </dialog.Dialog>
}

view PairingCard(pairing: ShownPairing) {
  <article class="card stack">
    <div class="spread">
      <hgroup>
        <h2>"Aboard {pairing.yacht.name}"</h2>
        <p>{pairing.yacht.summary()}</p>
      </hgroup>
      if not pairing.standing.status.has_ended() {
        <p class="saving">"Saves " <strong>{euros(pairing.saving)}</strong></p>
      }
    </div>
    <Itinerary
      route={pairing.route}
      schedule={pairing.offer.schedule}
      outbound={pairing.outbound.name}
      homeward={pairing.homeward.name}
    />
    <h3>"Answers"</h3>
    <ul class="list answers">
      <AnswerRow party={pairing.outbound}/>
      <AnswerRow party={pairing.homeward}/>
    </ul>
  </article>
}

view AnswerRow(party: PairedParty) {
  <li>
    <div>
      <a href="/trips/{party.trip_id}">{party.name}</a><small>{head_count(party.people)}</small>
    </div>
    <span class="badge {party.answer.tone}">{party.answer.label}</span>
  </li>
}

view History(lines: [HistoryLine]) {
  <h2>"History"</h2>
  <ol class="list history">
    for i, line in lines key i {
      <li>
        <div>
          <p>{line.text}</p>
          if not line.reason.is_blank() { <p class="typed">"“{line.reason}”"</p> }
          <small><RelativeTime at={line.at} is_past={true}/></small>
        </div>
      </li>
    }
  </ol>
}
