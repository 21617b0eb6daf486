// A small ditch for scenes, whose figures can be worked out by hand.
import calls { Edit }
import server/scenarios { TestClient, anonymous, wait }
import ../share/ditch { Ditch }
import ../share/units { Miles, MinutesAgo, Shares, Supply }
import ./account { joined, signed_in }
import ./board
import ./farms { FarmDetails }
import ./gates
import ./people { id_of }
import ./seasons { SeasonDetails }

pub data Grower { client: TestClient, farm_id: Text }

// | Farm   | Grower | Miles | Shares | Travel | Seepage |
// | Head   | ann    | 0     | 10     | none   | none    |
// | Middle | bo     | 3     | 20     | 1h     | 6%      |
// | Tail   | cy     | 9     | 10     | 3h     | 18%     |
pub data Valley { rider: TestClient, ann: Grower, bo: Grower, cy: Grower }

// The season has just started, and an acre-foot leaves the headgate each hour.
pub fn valley(supply: Supply = 100, is_catching: Bool = false) -> Valley {
  rider = signed_in("rider")
  ann = grower_of(rider, "ann", "Head", 0, 10)
  bo = grower_of(rider, "bo", "Middle", 3, 20)
  cy = grower_of(rider, "cy", "Tail", 9, 10)
  start_season(rider, supply, is_catching: is_catching)
  rider.send(Server.seasons.post_flow(12.1))
  Valley { rider, ann, bo, cy }
}

pub fn grower_of(rider: TestClient, name: Str, farm: Str, miles: Miles, shares: Shares) -> Grower {
  client = joined(name)
  details = FarmDetails { name: farm, miles, shares, grower_id: id_of(rider, name) }
  Grower { client, farm_id: rider.send(Server.farms.add(details)) }
}

pub fn start_season(rider: TestClient, supply: Supply, is_catching: Bool = false) {
  rider.send(Server.seasons.start(0, SeasonDetails { name: "Summer 2027" }, supply, is_catching))
}

pub fn Valley.move_gate(self, grower: Grower, miles: Miles) {
  listed = @rider.send(Server.farms.list())
  was = listed.first_where(it => it.id == grower.farm_id)?.details else panic("it's on the ditch")
  _ = @rider.send(Server.farms.update(grower.farm_id, Edit.of(was, FarmDetails { ..was, miles })))
}

// The ditch as a visitor is sent it.
pub fn ditch_shown() -> Ditch {
  copy (anonymous().send(Server.board.current()) else panic("there's no season")).ditch
}

pub fn running_id() -> Text { ditch_shown().running?.id else panic("no gate is open") }

// The cubic feet that the farms have had in finished turns, from the head to the tail.
pub fn deliveries() -> List<Int> {
  ditch_shown().gates.sorted_by(gate => gate.miles).map(gate => Int(gate.delivered))
}

pub fn Grower.open(self, minutes_ago: MinutesAgo = 0) {
  @client.send(Server.gates.open(@farm_id, minutes_ago))
}

pub fn Grower.close(self, minutes_ago: MinutesAgo = 0) {
  _ = @client.send(Server.gates.close(@farm_id, running_id(), minutes_ago))
}

// Returns the turn's id.
pub fn Grower.take_turn(self, length: Duration) -> Text {
  @open()
  id = running_id()
  wait(length)
  @close()
  id
}
