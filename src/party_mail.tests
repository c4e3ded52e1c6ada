import server/scenarios
import server/scenarios { checkpoint, last_as_reply, wait }
import ./cast { Cast }
import ./main { play }
import ./proposals

// Returns the subjects of the mail that `step` leads to, Ann's first.
fn mail_after(step: fn()) -> List<Text> {
  since = checkpoint()
  step()
  wait(10s)
  ["ann", "bo"].flat_map(name => {
    since.outgoing_calls("MAIL {name}@example.com").map(it => "{name}: {it.header("subject")}")
  })
}

test "each party is mailed the news of its own trip" with scenarios {
  play(() => {
    (cast, since) = (Cast(), checkpoint())
    expect mail_after(() => { _ = cast.propose() })
      == ["ann: You have an offer: Athens to Mykonos", "bo: You have an offer: Mykonos to Athens"]
    expect last_as_reply(since.outgoing_calls("MAIL bo@example.com"))
      .contains("https://app.example/trips/{cast.home}")
    expect mail_after(() => cast.accept(:outbound)).is_empty()
    expect mail_after(() => cast.accept(:homeward)).count(it => it.contains("is firm")) == 2
    expect mail_after(() => cast.accept(:homeward)).is_empty()
    expect mail_after(() => cast.change(cast.later_offer()))
        .count(it => it.contains("answer again"))
      == 2
    expect mail_after(() => cast.decline(:outbound))
      == ["bo: The other party has declined: Mykonos to Athens"]

    _ = mail_after(() => { _ = cast.propose() })
    calling_off = Server.proposals.call_off(cast.standing(), "")
    expect mail_after(() => cast.broker.send(calling_off)).count(it => it.contains("called off"))
      == 2
  })
}
