// One pairing, where a broker follows the answers, changes the offer or calls it off.
import calls
import widgets/relative_time { RelativeTime }
import ../../share/fees { euros }
import ../../src/pairings { HistoryLine, PairedParty, ShownPairing }
import ../../src/proposals
import ./chart { ThereAndBack }
import ./itinerary { Itinerary }
import ./layout { Shell }
import ./reason_dialog { ReasonDialog }
import ./trip_parts { head_count }

view PairingScreen(id: Text) at "/pairings/{id}" in Shell {
  live details = await Server.pairings.one(id)
  live pairing = @details.pairing
  live status = @pairing.standing.status

  <title>{@pairing.route.both_ways()}</title>
  <header>
    <h1>
      "{@pairing.route.both_ways()} " <span class="badge {@status.tone}">{@status.label}</span>
    </h1>
    if @status.can_change() { <PairingButtons pairing={@pairing}/> }
  </header>
  <div class="with-aside">
    <PairingCard pairing={@pairing}/>
    <aside class="card stack">
      <ThereAndBack route={@pairing.route}/>
      <History lines={@details.history}/>
    </aside>
  </div>
}

view PairingButtons(pairing: ShownPairing) {
  live decision = calls.deciding_on(pairing.standing)
  var is_calling_off = false

  <div class="row">
    <button class="ghost" on.click={@is_calling_off = true}>"Call off"</button>
  </div>
  if @is_calling_off {
    <ReasonDialog
      title="Call off this pairing?"
      detail="The yacht is released, and both trips go back to looking for a match."
      label="A note for both parties"
      accept="Call it off"
      on.confirm={await Server.proposals.call_off(@decision.seen, value.text)}
      on.close={@is_calling_off = false}
    />
  }
}

view PairingCard(pairing: ShownPairing) {
  <article class="card stack">
    <div class="spread">
      <hgroup>
        <h2>"Aboard {pairing.yacht.name}"</h2>
        <p>"{pairing.yacht.model} · {pairing.yacht.berths.with_noun("berth", "berths")}"</p>
      </hgroup>
      if not pairing.standing.status.has_ended() {
        <p class="saving">"Saves " <strong>{euros(pairing.saving)}</strong></p>
      }
    </div>
    <Itinerary
      route={pairing.route}
      schedule={pairing.offer.schedule}
      outbound={pairing.outbound.name}
      homeward={pairing.homeward.name}
    />
    <h3>"Answers"</h3>
    <ul class="list answers">
      <AnswerRow party={pairing.outbound}/>
      <AnswerRow party={pairing.homeward}/>
    </ul>
  </article>
}

view AnswerRow(party: PairedParty) {
  <li>
    <div>
      <a href="/trips/{party.trip_id}">{party.name}</a><small>{head_count(party.people)}</small>
    </div>
    <span class="badge {party.answer.tone}">{party.answer.label}</span>
  </li>
}

view History(lines: [HistoryLine]) {
  <h2>"History"</h2>
  <ol class="list history">
    for i, line in lines key i {
      <li>
        <div>
          <p>{line.text}</p>
          if not line.reason.is_blank() { <p class="typed">"“{line.reason}”"</p> }
          <small><RelativeTime at={line.at} is_past={true}/></small>
        </div>
      </li>
    }
  </ol>
}
