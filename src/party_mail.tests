import server/scenarios
import server/scenarios { checkpoint, last_as_reply, set_peer, wait }
import ./cast { Cast, anns_trip }
import ./main { play }
import ./proposals
import ./trips { withdraw_as }

// Returns the subjects of the mail that `step` leads to, Ann's first.
pub fn mail_after(step: fn()) -> List<Text> {
  since = checkpoint()
  step()
  wait(10s)
  ["ann", "bo"].flat_map(name => {
    since.outgoing_calls("MAIL {name}@example.com").map(it => "{name}: {it.header("subject")}")
  })
}

test "each party is mailed the news of its own trip" with scenarios {
  play(() => {
    (cast, since) = (Cast(), checkpoint())
    expect mail_after(() => { _ = cast.propose() })
      == ["ann: You have an offer: Athens to Mykonos", "bo: You have an offer: Mykonos to Athens"]
    expect last_as_reply(since.outgoing_calls("MAIL bo@example.com"))
      .contains("https://app.example/trips/{cast.home}")
    expect mail_after(() => cast.accept(:outbound)).is_empty()
    expect mail_after(() => cast.accept(:homeward)).count(it => it.contains("is firm")) == 2
    expect mail_after(() => cast.accept(:homeward)).is_empty()
    expect mail_after(() => cast.change(cast.later_offer()))
        .count(it => it.contains("answer again"))
      == 2
    expect mail_after(() => cast.decline(:outbound))
      == ["bo: The other party has declined: Mykonos to Athens"]

    _ = mail_after(() => { _ = cast.propose() })
    calling_off = Server.proposals.call_off(cast.standing(), "")
    expect mail_after(() => cast.broker.send(calling_off)).count(it => it.contains("called off"))
      == 2
  })
}

test "a party is mailed once if a broker withdraws its trip, and not if it does so itself"
    with scenarios {
  play(() => {
    (cast, since) = (Cast(), checkpoint())
    expect mail_after(() => withdraw_as(cast.broker, cast.out))
      == ["ann: A broker has withdrawn your trip: Athens to Mykonos"]
    expect last_as_reply(since.outgoing_calls("MAIL ann@example.com"))
      .contains("https://app.example/trips/{cast.out}")

    withdraw_as(cast.bo, cast.home)
    brokers_own = cast.broker.send(Server.trips.add(anns_trip()))
    for id in [cast.out, cast.home, brokers_own] { withdraw_as(cast.broker, id) }
    wait(10s)
    expect since.outgoing_calls("MAIL").size == 1
  })
}

test "after an outage, a party isn't told that a pairing is firm once it's been called off"
    with scenarios {
  play(() => {
    (cast, since) = (Cast(), checkpoint())
    set_peer("smtp", :down)
    _ = cast.make_firm()
    wait(20m)
    set_peer("smtp", :ok)
    cast.broker.send(Server.proposals.call_off(cast.standing(), ""))
    wait(30m)
    expect since.outgoing_calls("MAIL bo@example.com").last()?.header("subject")
      == "Your pairing has been called off: Mykonos to Athens"
  })
}

type Relay = working | down | slow
type Minutes = Int where 0 <= it <= 15

// How the relay behaves from one piece of news until the next.
data Spell { relay: Relay, minutes: Minutes }

type Spells = List<Spell> where 1 <= it.size <= 8

test "whatever the relay does, a party's last mail is its latest news" (spells: Spells)
    with scenarios {
  set_time_limit(5m)
  story: List<News> = [
    :offered, :firm, :changed, :declined, :offered, :firm, :called_off, :withdrawn,
  ]
  play(() => {
    (cast, since) = (Cast(), checkpoint())
    for i, spell in spells {
      set_peer("smtp", behavior(spell.relay), optional: true)
      make_news(cast, story[i])
      wait(1m * spell.minutes + 1s)
    }

    set_peer("smtp", :ok)
    wait(30m)
    last = since.outgoing_calls("MAIL bo@example.com").last() else panic("no mail came")
    expect last.header("subject") == "{story[spells.size - 1].headline}: Mykonos to Athens"
  })
}

table behavior(relay: Relay) -> scenarios.PeerResponse {
  :working => :ok
  :down    => :down
  :slow    => :slow(5s)
}

fn make_news(cast: Cast, news: News) {
  match news {
    :offered => { _ = cast.propose() }
    :firm => {
      for side in Side.all { cast.accept(side) }
    }
    :changed => cast.change(cast.later_offer())
    :declined => cast.decline(:outbound)
    :called_off => cast.broker.send(Server.proposals.call_off(cast.standing(), ""))
    :withdrawn => withdraw_as(cast.broker, cast.home)
  }
}

// two_worlds doesn't compare mail, so this reads all of a letter.
test "a letter has only its news and a link, and nothing about the other party" with scenarios {
  play(() => {
    (cast, since) = (Cast(), checkpoint())
    _ = mail_after(() => { _ = cast.make_firm() })
    _ = mail_after(() => cast.change(cast.later_offer()))
    _ = mail_after(() => cast.decline(:outbound, "Too dear"))
    headlines = [
      "You have an offer",
      "Your pairing is firm",
      "Your offer has changed, so please answer again",
      "The other party has declined",
    ]
    letters = since.outgoing_calls("MAIL bo@example.com")
    expect letters.size == headlines.size
    for i, headline in headlines {
      subject: Text = "{headline}: Mykonos to Athens"
      expect letters[i].header("subject") == subject
      expect last_as_reply(letters[..=i]).body.lines() == [
        "{subject}.",
        "",
        "See where your trip stands now:",
        "https://app.example/trips/{cast.home}",
      ]
    }
  })
}
