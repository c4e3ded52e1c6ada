import calls { Seen }
import tasks
import test_tabs { css }
import server/scenarios
import ../share/dates { june, march }
import ../share/entries { charter, yard }
import ../share/ports { Port }
import ../share/schedules { Side }
import ../share/yachts { Berths, YachtName }
import ./account { joined, signed_in }
import ./cast { Cast }
import ./main { play }
import ./offers
import ./pairing { Offer }
import ./proposals

pub fn yacht(name: YachtName, berths: Berths, home: Port) -> Yacht {
  Yacht { name, model: "Bavaria 46", berths, home }
}

test "a sailor can't see or change the fleet" with scenarios {
  play(() => {
    (ann, kyma) = (joined("ann"), yacht("Kyma", 6, :paros))
    id = signed_in("admin").send(Server.fleet.add(kyma))
    expect ann.send(Server.fleet.list()) fails e and e.kind is :forbidden
    expect ann.send(Server.fleet.add(kyma)) fails e and e.kind is :forbidden
    expect ann.send(Server.fleet.update(id, Edit.of(kyma, kyma))) fails e and e.kind is :forbidden
  })
}

test "two yachts can't share a name, however it's typed" with scenarios {
  play(() => {
    (broker, avra) = (signed_in("admin"), yacht("Avra", 6, :kos))
    _ = broker.send(Server.fleet.add(yacht("Kyma", 6, :paros)))
    id = broker.send(Server.fleet.add(avra))
    twin = yacht(" KYMA", 8, :kos)
    expect broker.send(Server.fleet.add(twin)) fails e and e.message.contains("already has")
    expect broker.send(Server.fleet.update(id, Edit.of(avra, twin))) fails e
      and e.message.contains("already has")
  })
}

test "a Greek name is the same in capitals, which have no accents, and on a Latin keyboard"
    with scenarios {
  twin: YachtName = each("ΚΥΜΑ", "KYMA")
  play(() => {
    broker = signed_in("admin")
    _ = broker.send(Server.fleet.add(yacht("Κύμα", 6, :paros)))
    expect broker.send(Server.fleet.add(yacht(twin, 6, :paros))) fails e
      and e.message.contains("already has")
  })
}

// Each row has ways to type what looks like one capital.
const spellings: List<List<Text>> = [
  ["A", "a", "á", "Α", "α", "ά"],
  ["B", "b", "Β", "β"],
  ["E", "e", "é", "Ε", "ε", "έ"],
  ["Z", "z", "Ζ", "ζ"],
  ["H", "h", "Η", "η", "ή"],
  ["I", "i", "Ι", "ι", "ΐ"],
  ["K", "k", "Κ", "κ"],
  ["M", "m", "Μ", "μ"],
  ["N", "n", "Ν", "ν"],
  ["O", "o", "Ο", "ο", "ο\u{301}"],
  ["P", "p", "Ρ", "ρ"],
  ["T", "t", "Τ", "τ"],
  ["Y", "y", "Υ", "υ", "ύ"],
  ["X", "x", "Χ", "χ"],
  ["Σ", "σ", "ς"],
  ["S", "s"],
  ["2"],
]

const gaps: List<Text> = ["", " ", "  ", "\u{a0}", "\u{ad}", "\u{200b}"]

type Letter = Int where 0 <= it < spellings.size

// One letter, how it's typed, and what follows it.
data Stroke { letter: Letter, way: u8, gap: u8 }

fn typed(strokes: [Stroke]) -> YachtName {
  strokes
    .map(it => {
      ways = spellings[it.letter]
      ways[Int(it.way) % ways.size] + gaps[Int(it.gap) % gaps.size]
    })
    .join("")
}

test "a name is taken just when its letters are, however either is typed" (
  first: [Stroke; 3],
  other: [Stroke; 3],
) {
  var db = State {}, second = copy other
  for i in 0..each(2, 3) { second[i].letter = first[i].letter }
  db.yachts.insert("first", yacht(typed(first), 6, :kos))
  expect (check_name_is_free(db, "second", typed(second)) fails _)
    == (second[2].letter == first[2].letter)
}

test "a yacht that's already in the fleet twice may keep her name" {
  var db = State {}
  db.yachts.insert("first", yacht("Κύμα", 6, :kos))
  db.yachts.insert("twin", yacht("ΚΥΜΑ", 6, :kos))
  expect check_name_is_free(db, "twin", "ΚΥΜΑ") succeeds
}

// Each of these would still suit the cast's pairing, which needs 6 berths in Athens.
fn avra_as_another_boat(change: Int) -> Edit<Yacht> {
  avra = yacht("Avra", 8, :athens)
  Edit.of(avra, match change {
    0 => Yacht { ..avra, name: "Tub" }
    1 => Yacht { ..avra, model: "Bavaria 30" }
    else => Yacht { ..avra, berths: 6 }
  })
}

fn propose_avra(cast: Cast) {
  offer = Offer { ..cast.first_offer(), yacht_id: cast.avra }
  _ = cast.broker.send(Server.proposals.propose(cast.out, cast.home, offer))
}

test "a yacht that a party has accepted can be laid up, but not edited into another"
    with scenarios {
  accepting: List<Side> = each([:outbound], [:homeward], [:outbound, :homeward])
  play(() => {
    (cast, avra) = (Cast(), yacht("Avra", 8, :athens))
    propose_avra(cast)
    for side in accepting { cast.accept(side) }
    accepted = cast.offer(:outbound)
    for change in 0..3 {
      expect cast.broker.send(Server.fleet.update(cast.avra, avra_as_another_boat(change))) fails e
        and e.message.contains("has accepted Avra as she is")
    }

    laying_up = Edit.of(avra, Yacht { ..avra, is_laid_up: true })
    _ = cast.broker.send(Server.fleet.update(cast.avra, laying_up))
    expect cast.offer(:outbound) == offers.ShownOffer { ..accepted, unavailable_yacht: "Avra" }
  })
}

test "a yacht can be edited until she's accepted, and an older screen then can't accept her"
    with scenarios {
  change = each(0..3)
  play(() => {
    cast = Cast()
    propose_avra(cast)
    seen = Seen.of(cast.offer(:outbound).terms)
    _ = cast.broker.send(Server.fleet.update(cast.avra, avra_as_another_boat(change)))
    expect cast.ann.send(Server.offers.accept(seen)) fails e
      and e.message.contains("has changed this offer")
    cast.accept(:outbound)
  })
}

test "of an acceptance and an edit of its yacht at once, just one is saved" with scenarios {
  set_time_limit(3m)
  simulate(only: [], () => play(() => {
    cast = Cast()
    propose_avra(cast)
    terms = cast.offer(:outbound).terms
    (was_accepted, was_edited) = tasks.all(
      () => cast.ann.send(Server.offers.accept(Seen.of(terms))) succeeds,
      () => cast.broker.send(Server.fleet.update(cast.avra, avra_as_another_boat(0))) succeeds,
    )

    expect was_accepted != was_edited
    offer = cast.offer(:outbound)
    expect (offer.terms == terms) == was_accepted
      and (offer.own_answer is :accepted) == was_accepted
  }))
}

test "a yacht can be laid up while her pairing is lapsed, under way or over" with scenarios {
  (is_firm, day) = (each(true, false), each(6, 22))
  play(() => {
    var cast = Cast()
    _ = if is_firm { cast.make_firm() } else { cast.propose() }
    cast.skip_to(june(day))
    status = cast.offer(:homeward).status
    cast.set_kyma_laid_up(true)
    expect cast.offer(:homeward).status == status
  })
}

test "laying up a yacht as her last acceptance comes succeeds, and doesn't undo it" with scenarios {
  set_time_limit(3m)
  simulate(only: [], () => play(() => {
    cast = Cast()
    _ = cast.propose()
    cast.accept(:outbound)
    accepting = Server.offers.accept(Seen.of(cast.offer(:homeward).terms))
    (was_accepted, was_laid_up) =
      tasks.all(() => cast.bo.send(accepting) succeeds, () => cast.set_kyma_laid_up(true) succeeds)

    expect was_laid_up
    expect cast.trip_statuses() == if was_accepted { [:firm, :firm] } else { [:accepted, :offered] }
  }))
}

test "a broker adds a yacht, corrects it and lays it up" with scenarios, test_tabs {
  play(() => {
    tab = signed_in("admin").open_tab("/fleet")
    expect tab.is_visible("Add your first yacht, and matching can begin.")
    tab.click("Add a yacht")
    tab.type("Name", "Kyma")
    tab.type(css("input[placeholder^=Bavaria]"), "Dufour 390")
    tab.type("Based at", "Paros")
    tab.type("Number of berths", "0")
    tab.click("Add to the fleet")
    expect tab.is_visible("Enter from 1 to 12 berths.")
    tab.type("Number of berths", "6")
    tab.click("Add to the fleet")
    expect tab.texts(css("tbody td")) == ["Kyma", "Dufour 390", "Paros", "6", "Free", ""]

    tab.click("Edit Kyma")
    tab.type("Number of berths", "8")
    expect tab.has_text(css("dialog"), "Planned work belongs on the calendar.")
    tab.click("Laid up, and not to be offered")
    tab.click("Save")
    expect tab.texts(css("tbody td")) == ["Kyma Laid up", "Dufour 390", "Paros", "8", "Free", ""]
  })
}

test "the fleet shows the dates that each yacht is held for" with scenarios, test_tabs {
  play(() => {
    cast = Cast()
    _ = cast.propose()
    tab = cast.broker.open_tab("/fleet")
    expect tab.texts(css("tbody .chips")) == ["Free", "Proposed: 5 Jun – 21 Jun 2027"]
    cast.decline(:outbound)
    tab.reload()
    expect tab.texts(css("tbody .chips")) == ["Free", "Free"]
  })
}

test "a yacht isn't called free until her entries have ended" with scenarios, test_tabs {
  play(() => {
    cast = Cast()
    _ = cast.enter(yard(cast.avra, june(28), june(28)))
    _ = cast.enter(charter(cast.avra, june(26), june(30)))
    _ = cast.enter(charter(cast.kyma, march(1), march(1)))
    tab = cast.broker.open_tab("/fleet")
    expect tab.texts(css("tbody .chips > *"))
      == ["Charter: 26 Jun – 30 Jun 2027", "and 1 more", "Charter: 1 Mar 2027"]
    scenarios.move_clock(24h)
    tab.reload()
    expect tab.texts(css("tbody .chips > *"))
      == ["Charter: 26 Jun – 30 Jun 2027", "and 1 more", "Free"]
    tab.click("Charter: 26 Jun – 30 Jun 2027")
    expect tab.is_visible("June 2027")
  })
}
