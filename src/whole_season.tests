// People do things in any order, allowed or not. Each call has to be made or refused with a reason,
// and never trip one of the rules in rules.stet, which would be a 500.
import calls { Edit, ExportCall, Seen }
import server/scenarios { TestClient, wait }
import ../share/ditch { acre_foot }
import ../share/units { Tenths }
import ./corrections { TurnDetails, at }
import ./gates
import ./helpers { Valley, deliveries, ditch_shown, valley }
import ./main { play }
import ./seasons
import ./turns { LoggedTurn }

type Step =
  | report(grower: u8)  // They open their gate, or close it if it's open.
  | stand_aside(grower: u8, is_aside: Bool)
  | let_time_pass(minutes: u8)
  | post_flow(tenths: u8)
  | set_supply(acre_feet: u8)
  | correct(turn: u8, minutes_later: i8, is_struck: Bool)
  | add_missed(grower: u8, hour: u8)

fn attempt<T: Owned>(client: TestClient, call: ExportCall<T>) {
  expect client.post_call(call).status() < 500
}

fn logged(v: Valley) -> List<LoggedTurn> { v.rider.send(Server.turns.log(none))?.turns else [] }

fn perform(v: Valley, step: Step) {
  growers = [copy v.ann, copy v.bo, copy v.cy]
  match step {
    :report(number) => {
      grower = growers[number % 3]
      if ditch_shown().running is some(running) and running.farm_id == grower.farm_id {
        grower.close()
      } else {
        attempt(grower.client, Server.gates.open(grower.farm_id))
      }
    }
    :stand_aside(number, is_aside) =>
      v.rider.send(Server.gates.stand_aside(growers[number % 3].farm_id, is_aside))
    :let_time_pass(minutes) => wait(3m * Int(minutes))
    :post_flow(tenths) => v.rider.send(Server.seasons.post_flow(Tenths.units(Int(tenths))))
    :set_supply(acre_feet) => {
      (seen, before) = (Seen.of(ditch_shown().books.supply / acre_foot), deliveries())
      attempt(v.rider, Server.seasons.set_supply(seen, Int(acre_feet) % 30 + 1, "Weather"))
      expect deliveries() == before
    }
    :correct(number, minutes_later, is_struck) => {
      log = logged(v)
      turn = log.get(Int(number) % max(1, log.size)) else return
      was = turn.version.details
      now = TurnDetails { ..was, closed: was.closed + 1m * Int(minutes_later), is_struck }
      attempt(v.rider, Server.corrections.correct(turn.id, Edit.of(was, now), "A slip"))
    }
    :add_missed(number, hour) => {
      details = TurnDetails { opened: at(hour % 24), closed: at(hour % 24 + 2), flow: 12.1 }
      attempt(
        v.rider,
        Server.corrections.add_missed(growers[number % 3].farm_id, details, "Missed"),
      )
    }
  }
}

test "whatever people do, the farms' water and the log add up to the books" (steps: [Step; 24])
    with scenarios {
  set_time_limit(120s)
  play(() => {
    v = valley(supply: 12)
    for step in steps { perform(v, step) }

    (books, log) = (ditch_shown().books, logged(v))
    expect deliveries().sum() == books.delivered
    expect log.sum(turn => turn.version.water.drawn()) + books.unshared() == books.supply
  })
}
