// The people, trips and yachts that most scenes start with.
import calls { Edit, Seen }
import test_tabs { css }
import time { Date, days_between }
import server/scenarios { TestClient, move_clock }
import ../share/dates
import ../share/dates { june, march }
import ../share/entries { Entry }
import ../share/plans { HeadCount, Note }
import ../share/schedules { Side, weeks_from }
import ../share/statuses { TripStatus }
import ../share/yachts { Yacht, YachtName }
import ./account { joined, signed_in }
import ./calendar { Clash, ListedEntry }
import ./fleet { yacht }
import ./offers { ShownOffer }
import ./pairing { Offer }
import ./pairings
import ./people { id_of }
import ./proposals { Standing }
import ./trips { Details, trip_of }

// `out` is Ann's trip and `home` is Bo's. Kyma has 6 berths and Avra 8, and both are in Athens.
pub data Cast {
  broker: TestClient,
  ann: TestClient,
  bo: TestClient,
  out: Text,
  home: Text,
  kyma: Text,
  avra: Text,
  today: Date = march(1),
}

pub fn anns_trip() -> Details {
  trip_of("The Lindqvists", :athens, :mykonos, [june(5), june(12)])
}

pub fn bos_trip() -> Details {
  trip_of("Cork Sailing Club", :mykonos, :athens, [june(14), june(23)], people: 6)
}

fn kyma_as_added() -> Yacht { yacht("Kyma", 6, :athens) }
fn avra_as_added() -> Yacht { yacht("Avra", 8, :athens) }

pub fn Cast.new() -> Cast {
  (broker, ann, bo) = (signed_in("admin"), joined("ann"), joined("bo"))
  avra = broker.send(Server.fleet.add(avra_as_added()))
  kyma = broker.send(Server.fleet.add(kyma_as_added()))
  out = ann.send(Server.trips.add(anns_trip()))
  home = bo.send(Server.trips.add(bos_trip()))
  Cast { broker, ann, bo, out, home, kyma, avra }
}

// Two more such trips, by these parties, with a new yacht in Kyma's place.
pub fn Cast.another(self, outbound: TestClient, homeward: TestClient, name: YachtName) -> Cast {
  Cast {
    ..self,
    ann: outbound,
    bo: homeward,
    out: outbound.send(Server.trips.add(anns_trip())),
    home: homeward.send(Server.trips.add(bos_trip())),
    kyma: @broker.send(Server.fleet.add(yacht(name, 6, :athens))),
  }
}

// Keeps the time of day. Sessions may end meanwhile, so most scenes want `skip_to`.
pub fn Cast.move_clock_to(edit self, day: Date) {
  move_clock(24h * days_between(@today, day))
  @today = day
}

pub fn Cast.skip_to(edit self, day: Date) {
  @move_clock_to(day)
  (@broker, @ann, @bo) = (signed_in("admin"), signed_in("ann"), signed_in("bo"))
}

const last_minutes = 10m

// A scene begins just after 09:00 UTC, which in summer is noon in Greece. So this reaches 23:50
// there, and 20:50 in UTC.
pub fn Cast.skip_to_last_minutes_of(edit self, summer_day: Date) {
  @skip_to(summer_day)
  move_clock(12h - last_minutes)
}

// Goes on from those last minutes to the next day in Greece, while UTC still has the old one.
pub fn Cast.pass_midnight(edit self) {
  move_clock(last_minutes)
  @today = dates.after(@today, 1)
}

pub fn Cast.first_offer(self) -> Offer { Offer { yacht_id: @kyma, schedule: weeks_from(5, 14) } }
pub fn Cast.later_offer(self) -> Offer { Offer { yacht_id: @kyma, schedule: weeks_from(12, 23) } }

// Returns the pairing's id.
pub fn Cast.propose(self) -> Text {
  @broker.send(Server.proposals.propose(@out, @home, @first_offer()))
}

pub fn Cast.make_firm(self) -> Text {
  id = @propose()
  for side in Side.all { @accept(side) }
  id
}

pub fn Cast.party(self, side: Side) -> TestClient {
  if side is :outbound { @ann } else { @bo }
}

pub fn Cast.trip_id(self, side: Side) -> Text {
  if side is :outbound { @out } else { @home }
}

pub fn Cast.offer(self, side: Side) -> ShownOffer {
  @party(side).send(Server.offers.latest(@trip_id(side))) else panic("nothing has been proposed")
}

pub fn Cast.trip_statuses(self) -> List<TripStatus> {
  Side.all.map(side => @party(side).send(Server.trips.one(@trip_id(side))).status)
}

// What a party's card in "Your trips" says, apart from its head count and dates.
pub fn Cast.card(self, side: Side) -> List<Text> {
  tab = @party(side).open_tab("/trips")
  lines = tab.texts(css(".cards .badge, .cards li > p"))
  tab.close()
  lines
}

// A disabled party can't ask for its own.
pub fn Cast.statuses_for_broker(self) -> List<TripStatus> {
  Side.all.map(side => @broker.send(Server.trips.one(@trip_id(side))).status)
}

pub fn Cast.accept(self, side: Side) {
  @party(side).send(Server.offers.accept(Seen.of(@offer(side).terms)))
}

pub fn Cast.decline(self, side: Side, reason: Note = "") {
  @party(side).send(Server.offers.decline(Seen.of(@offer(side).terms), reason))
}

pub fn Cast.details(self, side: Side) -> Details {
  @party(side).send(Server.trips.one(@trip_id(side))).details
}

pub fn Cast.edit_trip(self, side: Side, make_edit: fn(edit Details)) {
  seen = @details(side)
  var typed = copy seen
  make_edit(edit typed)
  _ = @party(side).send(Server.trips.update(@trip_id(side), Edit.of(seen, typed)))
}

pub fn Cast.set_people(self, side: Side, people: HeadCount) {
  @edit_trip(side, it => { it.plan.people = people })
}

// The head counts that a broker is sent for the two trips.
pub fn Cast.people_on_trips(self) -> List<Int> {
  Side.all.map(side => Int(@broker.send(Server.trips.one(@trip_id(side))).details.plan.people))
}

pub fn Cast.people_on_pairing(self, id: Str) -> List<Int> {
  shown = @broker.send(Server.pairings.one(id)).pairing
  [shown.outbound.people, shown.homeward.people]
}

pub fn Cast.history(self, pairing_id: Str) -> List<Text> {
  @broker.send(Server.pairings.one(pairing_id)).history.map(it => copy it.text)
}

pub fn Cast.standing(self) -> Seen<Standing> {
  shown = @offer(:homeward)
  Seen.of(Standing {
    id: shown.terms.pairing_id,
    revision: shown.terms.revision,
    status: shown.status,
  })
}

pub fn Cast.change(self, offer: Offer) { @broker.send(Server.proposals.change(@standing(), offer)) }

pub const kyma_is_unavailable = "Kyma is unavailable. Your broker will be in touch."

pub fn Cast.set_kyma_laid_up(self, is_laid_up: Bool) {
  @set_laid_up(@kyma, kyma_as_added(), is_laid_up)
}

pub fn Cast.set_both_laid_up(self, is_laid_up: Bool) {
  @set_kyma_laid_up(is_laid_up)
  @set_laid_up(@avra, avra_as_added(), is_laid_up)
}

fn Cast.set_laid_up(self, id: Str, boat: Yacht, is_laid_up: Bool) {
  change = Edit.of(Yacht { ..boat, is_laid_up: not is_laid_up }, Yacht { ..boat, is_laid_up })
  _ = @broker.send(Server.fleet.update(id, change))
}

pub fn Cast.set_disabled(self, name: Str, is_disabled: Bool) {
  @broker.send(Server.people.set_disabled(id_of(@broker, name), is_disabled))
}

pub fn Cast.offers_in_way(self, entry: Entry) -> List<Clash> {
  @broker.send(Server.calendar.offers_in_way(none, entry)).map(it => it.clash)
}

// Returns the entry's id.
pub fn Cast.enter(self, entry: Entry, confirmed: List<Clash> = []) -> Text {
  @broker.send(Server.calendar.add(confirmed, entry))
}

pub fn Cast.entry(self, id: Str) -> Entry? { @broker.send(Server.calendar.one(id)) }

pub fn Cast.edit_entry(self, id: Str, seen: Entry, wanted: Entry, confirmed: List<Clash> = []) {
  _ = @broker.send(Server.calendar.update(id, confirmed, Edit.of(seen, wanted)))
}

pub fn Cast.remove_entry(self, id: Str, seen: Entry) {
  @broker.send(Server.calendar.remove(Seen.of(ListedEntry { id, entry: seen })))
}
