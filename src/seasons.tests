import server/scenarios { anonymous, wait }
import ../share/ditch { acre_foot }
import ./account { joined, signed_in }
import ./helpers { ditch_shown, start_season }
import ./main { play }
import ./board

test "there's no board until the rider starts a season" with scenarios {
  play(() => {
    rider = signed_in("rider")
    expect anonymous().send(Server.board.current()) is none
    expect rider.send(Server.seasons.post_flow(12.1)) fails e
      and e.message == "The season hasn't started yet."
    start_season(rider, 100)
    expect ditch_shown().books == Books { supply: 100 * acre_foot }
    expect start_season(rider, 200) fails e
      and e.message == "Someone has just started a new season."
  })
}

test "the latest reading is the flow, and a slip is replaced within the minute" with scenarios {
  play(() => {
    rider = signed_in("rider")
    start_season(rider, 100)
    rider.send(Server.seasons.post_flow(10))
    wait(1h)
    rider.send(Server.seasons.post_flow(121))
    rider.send(Server.seasons.post_flow(12.1))
    expect ditch_shown().flow() == 12.1
    desk = rider.send(Server.seasons.desk()) else panic("it has started")
    expect desk.latest_readings.map(it => "{it.flow}") == ["12.1", "10.0"]
  })
}

test "a change to the supply is announced, and isn't made from a stale screen" with scenarios {
  play(() => {
    rider = signed_in("rider")
    start_season(rider, 100)
    rider.send(Server.seasons.set_supply(Seen.of(100), 80, "No snow"))
    expect rider.send(Server.seasons.set_supply(Seen.of(100), 90, "Little snow")) fails e
      and e.message.contains("Someone has just changed the supply")
    board = anonymous().send(Server.board.current()) else panic("it has started")
    expect board.ditch.books.supply == 80 * acre_foot
    expect board.supply_notices.map(it => (it.was, it.supply, it.reason)) == [(100, 80, "No snow")]
  })
}

test "a grower can't post the flow, or touch the supply or the season" with scenarios {
  play(() => {
    start_season(signed_in("rider"), 100)
    (ann, details) = (joined("ann"), SeasonDetails { name: "Summer 2027" })
    expect ann.send(Server.seasons.post_flow(1)) fails e and e.kind is :forbidden
    expect ann.send(Server.seasons.set_supply(Seen.of(100), 900, "Mine")) fails e
      and e.kind is :forbidden
    expect ann.send(Server.seasons.update(Edit.of(details, details))) fails e
      and e.kind is :forbidden
    expect ann.send(Server.seasons.start(1, details, 900)) fails e and e.kind is :forbidden
  })
}
