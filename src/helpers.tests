// What the scenes share: a small ditch whose figures can be worked out by hand, what people do on
// it, and ways to read it back.
import calls { Edit, ExportCall, Seen }
import test_tabs { BrowserTab, css }
import time
import server/scenarios { TestClient, anonymous, wait }
import ../share/ditch { Ditch }
import ../share/plan
import ../share/units
import ../share/units { AcreFeet, Miles, MinutesAgo, Shares, Supply }
import ./account { joined, signed_in }
import ./board
import ./corrections { Correctable, TurnDetails }
import ./farms { FarmDetails }
import ./gates
import ./people { id_of }
import ./seasons { SeasonDetails }
import ./turns { Version }

// ## The ditch

pub data Grower { client: TestClient, farm_id: Text }

// | Farm   | Grower | Miles | Shares | Travel | Seepage |
// | Head   | ann    | 0     | 10     | none   | none    |
// | Middle | bo     | 3     | 20     | 1h     | 6%      |
// | Tail   | cy     | 9     | 10     | 3h     | 18%     |
pub data Valley { rider: TestClient, ann: Grower, bo: Grower, cy: Grower }

// The season has just started, and an acre-foot leaves the headgate each hour.
pub fn valley(supply: Supply = 100, is_catching: Bool = false) -> Valley {
  rider = signed_in("rider")
  ann = grower_of(rider, "ann", "Head", 0, 10)
  bo = grower_of(rider, "bo", "Middle", 3, 20)
  cy = grower_of(rider, "cy", "Tail", 9, 10)
  rider.send(new_season(supply: supply, is_catching: is_catching))
  rider.send(Server.seasons.post_flow(12.1))
  Valley { rider, ann, bo, cy }
}

pub fn grower_of(rider: TestClient, name: Str, farm: Str, miles: Miles, shares: Shares) -> Grower {
  client = joined(name)
  details = FarmDetails { name: farm, miles, shares, grower_id: id_of(rider, name) }
  Grower { client, farm_id: rider.send(Server.farms.add(details)) }
}

// Supplies for a test to draw, which are small enough to run out.
pub type SupplyUpTo3 = Int where 1 <= it <= 3
pub type SupplyUpTo30 = Int where 1 <= it <= 30
pub type SupplyUpTo40 = Int where 1 <= it <= 40

// ## Times

// Scenes start just after nine in the morning.
pub fn at(hour: Int) -> Moment {
  (time.parse("2027-03-01T00:00:00Z") else panic("it's a time")) + 1h * hour
}

pub fn hours(opened: Int, closed: Int) -> TurnDetails {
  TurnDetails { opened: at(opened), closed: at(closed) }
}

// Tail's 13-hour turn, had it closed half an hour earlier.
pub fn closed_earlier() -> TurnDetails { TurnDetails { opened: at(9), closed: at(22) - 30m } }

// ## What growers do

pub fn Grower.open(self, minutes_ago: MinutesAgo = 0) {
  @client.send(Server.gates.open(@farm_id, minutes_ago))
}

pub fn Grower.close(self, minutes_ago: MinutesAgo = 0) {
  _ = @client.send(Server.gates.close(@farm_id, running_id(), minutes_ago))
}

// Returns the turn's id.
pub fn Grower.take_turn(self, length: Duration) -> Text {
  @open()
  id = running_id()
  wait(length)
  @close()
  id
}

// ## What the rider does

// These three make a call and don't send it, so that anyone can try it, or race it with another.

// `ending` is the current season's number. By default each season has the same name and figures, so
// that the server can only tell them apart by that.
pub fn new_season(
  ending: Int = 0,
  supply: Supply = 100,
  is_catching: Bool = false,
  name: Str = "Summer 2027",
) -> ExportCall<()> {
  Server.seasons.start(ending, SeasonDetails { name }, supply, is_catching)
}

// `was` is the supply that the rider saw.
pub fn supply_change(
  was: Int,
  supply: Supply,
  season: Int = 1,
  reason: Str = "Weather",
) -> ExportCall<()> {
  Server.seasons.set_supply(season, Seen.of(was), supply, reason)
}

// The reply is the turn's id.
pub fn Grower.missed_turn(self, details: TurnDetails, season: Int = 1) -> ExportCall<Text> {
  Server.corrections.add_missed(season, @farm_id, details, "Nobody reported it")
}

pub fn add_farm_by_form(tab: BrowserTab, name: Str, miles: Str, shares: Str) {
  tab.click("Add a farm")
  tab.type("Name", name)
  tab.type("Miles below the headgate", miles)
  tab.type("Shares", shares)
  tab.click("Add")
}

pub fn Valley.move_gate(self, grower: Grower, miles: Miles) {
  listed = @rider.send(Server.farms.list())
  was = listed.first_where(it => it.id == grower.farm_id)?.details else panic("it's on the ditch")
  _ = @rider.send(Server.farms.update(grower.farm_id, Edit.of(was, FarmDetails { ..was, miles })))
}

// This leaves the distance as the form starts it.
pub fn correct_as(client: TestClient, id: Str, was: TurnDetails, now: TurnDetails) {
  miles = logged(client, id).miles
  change = Edit.of(Correctable { details: was, miles }, Correctable { details: now, miles })
  _ = client.send(Server.corrections.correct(id, change, "The gate log says so"))
}

pub fn correct_distance(client: TestClient, id: Str, miles: Miles) {
  shown = logged(client, id)
  was = Correctable { details: shown.details, miles: shown.miles }
  change = Edit.of(was, Correctable { ..was, miles })
  _ = client.send(Server.corrections.correct(id, change, "It was mistyped"))
}

// ## Later in the season

// Tail has had 8.2 acre-feet and lost 4.8, Head has had 5, and Middle has had 9.4 and lost 1.6. So
// 93.6 are there to be shared, and it's 2 PM on Tuesday.
pub fn after_a_round() -> Valley {
  v = valley()
  _ = v.cy.take_turn(13h)
  _ = v.ann.take_turn(5h)
  _ = v.bo.take_turn(11h)
  v
}

// Tail closed an hour ago, having drawn 3.75 acre-feet, and the rider has just cut the supply.
pub fn after_a_cut(supply: Supply) -> Valley {
  v = valley()
  _ = v.cy.take_turn(3h + 45m)
  wait(1h)
  v.rider.send(supply_change(100, supply))
  v
}

pub const too_late_for_cut =
  "The supply has been cut to less than had run by then. The rider has to put it right."

// Head has 9 AM to 2 PM on Monday, and Middle midnight to 5 AM on Tuesday. A new season of 100 then
// starts on Thursday, at hour 81.
pub fn in_second_season(is_middle_struck: Bool = false) -> Valley {
  v = valley()
  _ = v.ann.take_turn(5h)
  wait(10h)
  id = v.bo.take_turn(5h)
  if is_middle_struck {
    correct_as(v.rider, id, hours(24, 29), TurnDetails { ..hours(24, 29), is_struck: true })
  }

  wait(52h)
  v.rider.send(new_season(ending: 1))
  v
}

// ## What the server sends

// The ditch as a visitor is sent it.
pub fn ditch_shown() -> Ditch {
  copy (anonymous().send(Server.board.current()) else panic("there's no season")).ditch
}

pub fn running_id() -> Text { ditch_shown().running?.id else panic("no gate is open") }

// The cubic feet that the farms have had in finished turns, from the head to the tail.
pub fn deliveries() -> List<Int> {
  ditch_shown().gates.sorted_by(gate => gate.miles).map(gate => Int(gate.delivered))
}

// What Head, Middle and Tail have had in finished turns, in acre-feet.
pub fn credits() -> List<AcreFeet> { deliveries().map(it => units.acre_feet(it)) }

// What's delivered, lost and unshared.
pub fn totals() -> (AcreFeet, AcreFeet, AcreFeet) { ditch_shown().books.in_acre_feet() }

// What the running turn has caught so far, and what it's credited.
pub fn so_far() -> (AcreFeet, AcreFeet) {
  had = ditch_shown().running_water(units.minute_of(Clock.now()))
  (units.acre_feet(had.caught), units.acre_feet(had.delivered))
}

// How long after it opened the running turn is due.
pub fn due_after() -> Duration? {
  shown = ditch_shown()
  1m * ((try plan.due(shown)) - (try shown.running?.opened))
}

pub fn logged(client: TestClient, id: Str) -> Version {
  copy client.send(Server.turns.one(id)).turn.version
}

// ## What a page shows

pub fn page_of(grower: Grower) -> BrowserTab { grower.client.open_tab("/gates/{grower.farm_id}") }

// Each line of a card's figures, as "label: figure".
pub fn sums(tab: BrowserTab, card: Str) -> List<Text> {
  (labels, figures) = (tab.texts(css("{card} dt")), tab.texts(css("{card} dd")))
  List.filled_by(labels.size, i => "{labels[i]}: {figures[i]}")
}

// Each line of the comparison with other gates, as "farm: length".
pub fn comparison(tab: BrowserTab) -> List<Text> {
  (farms, lengths) = (tab.texts(css(".comparison a")), tab.texts(css(".comparison li > span")))
  List.filled_by(farms.size, i => "{farms[i]}: {lengths[i]}")
}

// How much of a bar each of its parts takes up on the screen, in whole percent.
pub fn widths(tab: BrowserTab, bar: Str) -> List<Int> {
  whole = tab.bounding_box(css("{bar} .meter")).width
  tab.bounding_boxes(css("{bar} .meter > span"))
    .map(part => (100.0 * part.width / whole).round().to_int_clamped(0, 100))
}

// Reads a length such as "3h 8m", or "−1h".
pub fn duration_of(length: Str) -> Duration {
  if length.strip_prefix("−") is some(rest) { return -duration_of(rest) }

  var total = 0m
  for part in length.split(' ') {
    count = part[..part.size - 1].to_int() else panic("it's a length")
    total += count * if part.ends_with("h") { 1h } else { 1m }
  }

  total
}
