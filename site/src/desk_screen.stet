// A broker's first screen: the fees saved, the pairings that can't be sailed, the matches, and the
// offers that await an answer.
import ../../share/dates
import ../../share/fees { euros }
import ../../src/desk { Summary, Trouble, Warning }
import ../../src/matches
import ../../src/pairings { ShownPairing }
import ./chart { Chart }
import ./layout { Shell }
import ./match_list { MatchList }

view DeskScreen() at "/desk" in Shell {
  live summary = await Server.desk.summary()
  live warnings = await Server.desk.warnings()
  live found = await Server.matches.list(none)

  <title>"Broker's desk"</title>
  <h1>"Broker's desk"</h1>
  <Figures summary={@summary} match_count={@found.ready_count}/>
  if not @warnings.is_empty() { <Warnings warnings={@warnings}/> }
  <div class="with-aside">
    <div class="stack"><MatchList found={@found}/></div>
    <aside class="stack">
      <h2>"Where parties want to sail"</h2>
      <Chart routes={@summary.wanted_routes}/>
      <h2>"Awaiting answers"</h2>
      if @summary.unanswered.is_empty() { <p class="muted">"No offers are out."</p> }
      <ul class="list unanswered">
        for pairing in @summary.unanswered key pairing.standing.id {
          <Unanswered pairing={pairing}/>
        }
      </ul>
    </aside>
  </div>
}

view Figures(summary: Summary, match_count: Int) {
  on_offer = summary.unanswered.filter(it => it.standing.status is :proposed)

  <dl class="stats">
    <div>
      <dt>"Fees saved"</dt>
      <dd>{euros(summary.saved)}</dd>
      <dd>{summary.firm_count.with_noun("firm pairing", "firm pairings")}</dd>
    </div>
    <div>
      <dt>"Savings on offer"</dt>
      <dd>{euros(on_offer.sum(it => it.saving))}</dd>
      <dd>{on_offer.size.with_noun("proposal", "proposals")}</dd>
    </div>
    <div>
      <dt>"Trips looking"</dt>
      <dd>"{summary.looking_count}"</dd>
      <dd>{match_count.with_noun("match", "matches")}</dd>
    </div>
  </dl>
}

view Warnings(warnings: [Warning]) {
  <div class="card stack warnings">
    <h2 class="danger">"Pairings that need your attention"</h2>
    <ul class="list">
      for warning in warnings key warning.pairing.standing.id {
        <WarningRow pairing={warning.pairing} troubles={warning.troubles}/>
      }
    </ul>
  </div>
}

view WarningRow(pairing: ShownPairing, troubles: [Trouble]) {
  (status, start) = (pairing.standing.status, pairing.offer.schedule.first_day())

  <li>
    <div>
      <a href="/pairings/{pairing.standing.id}">
        "{pairing.route.both_ways()}, {dates.long(start)}"
      </a>
      <small>{troubles.map(it => describe(it, pairing)).join(" ")}</small>
    </div>
    <span class="badge {status.tone}">{status.label}</span>
  </li>
}

fn describe(trouble: Trouble, pairing: ShownPairing) -> Text {
  match trouble {
    :laid_up => "{pairing.yacht.name} is laid up."
    :disabled(side) => {
      party = if side is :outbound { pairing.outbound } else { pairing.homeward }
      "The account of {party.name} is disabled."
    }
  }
}

view Unanswered(pairing: ShownPairing) {
  silent = [pairing.outbound, pairing.homeward].filter(it => it.answer is :waiting)

  <li>
    <div>
      <a href="/pairings/{pairing.standing.id}">{pairing.route.both_ways()}</a>
      <small>"Waiting for {silent.map(it => Text(it.name)).join(" and ")}"</small>
    </div>
    if pairing.standing.status is :lapsed {
      <span class="badge danger">"Lapsed"</span>
    } else {
      <span class="muted">{dates.short(pairing.offer.schedule.first_day())}</span>
    }
  </li>
}
