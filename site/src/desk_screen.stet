// A broker's first screen: the fees saved, the matches, and the offers that await an answer.
import ../../share/dates
import ../../share/fees { euros }
import ../../src/desk { Summary }
import ../../src/matches
import ../../src/pairings { ShownPairing }
import ./chart { Chart }
import ./layout { Shell }
import ./match_list { MatchList }

view DeskScreen() at "/desk" in Shell {
  live summary = await Server.desk.summary()
  live found = await Server.matches.list(none)

  <title>"Broker's desk"</title>
  <h1>"Broker's desk"</h1>
  <Figures summary={@summary} match_count={@found.ready_count}/>
  <div class="with-aside">
    <div class="stack"><MatchList found={@found}/></div>
    <aside class="stack">
      <h2>"Where parties want to sail"</h2>
      <Chart routes={@summary.wanted_routes}/>
      <h2>"Awaiting answers"</h2>
      if @summary.unanswered.is_empty() { <p class="muted">"No offers are out."</p> }
      <ul class="list unanswered">
        for pairing in @summary.unanswered key pairing.standing.id {
          <Unanswered pairing={pairing}/>
        }
      </ul>
    </aside>
  </div>
}

view Figures(summary: Summary, match_count: Int) {
  <dl class="stats">
    <div>
      <dt>"Fees saved"</dt>
      <dd>{euros(summary.saved)}</dd>
      <dd>{summary.firm_count.with_noun("firm pairing", "firm pairings")}</dd>
    </div>
    <div>
      <dt>"Savings on offer"</dt>
      <dd>{euros(summary.unanswered.sum(it => it.saving))}</dd>
      <dd>{summary.unanswered.size.with_noun("proposal", "proposals")}</dd>
    </div>
    <div>
      <dt>"Trips looking"</dt>
      <dd>"{summary.looking_count}"</dd>
      <dd>{match_count.with_noun("match", "matches")}</dd>
    </div>
  </dl>
}

view Unanswered(pairing: ShownPairing) {
  silent = [pairing.outbound, pairing.homeward].filter(it => it.answer is :waiting)

  <li>
    <div>
      <a href="/pairings/{pairing.standing.id}">{pairing.route.both_ways()}</a>
      <small>"Waiting for {silent.map(it => Text(it.name)).join(" and ")}"</small>
    </div>
    if pairing.standing.status is :lapsed {
      <span class="badge danger">"Lapsed"</span>
    } else {
      <span class="muted">{dates.short(pairing.offer.schedule.outbound.start)}</span>
    }
  </li>
}
