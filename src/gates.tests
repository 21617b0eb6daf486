import tasks
import server/scenarios { anonymous, kill, start, wait }
import ../share/ditch { Books }
import ../share/fixtures { acre_foot }
import ./account { joined }
import ./helpers { deliveries, ditch_shown, hours, running_id, supply_change, valley }
import ./main { play }
import ./seasons

with scenarios

test "each farm is credited with what reaches it, and the rest is lost" {
  play(() => {
    v = valley()
    _ = v.cy.take_turn(13h)
    _ = v.ann.take_turn(5h)
    expect deliveries() == [5 * acre_foot, 0, 357_192]
    expect ditch_shown().books
      == Books { supply: 100 * acre_foot, delivered: 574_992, lost: 209_088 }
  })
}

test "a turn follows the readings that are posted while it runs" {
  play(() => {
    v = valley()
    wait(1h)
    v.ann.open()
    wait(2h)
    v.rider.send(Server.seasons.post_flow(24.2))
    wait(1h)
    v.ann.close()
    expect deliveries() == [4 * acre_foot, 0, 0]
  })
}

test "of three farms that claim the turn together, one gets it and the others are told who" {
  play(() => {
    v = valley()
    growers = [v.ann, v.bo, v.cy]
    simulate(only: [], () => {
      replies =
        tasks.map_index(3, i => growers[i].client.post_call(Server.gates.open(growers[i].farm_id)))
      expect replies.count(reply => reply.status() == 200) == 1
      winner = replies.find_where(reply => reply.status() == 200) else panic("there's one")
      expect ditch_shown().running?.farm_id == growers[winner].farm_id
      name = ["Head", "Middle", "Tail"][winner]
      expect replies.count(reply => reply.contains("{name} has the turn.")) == 2
    })
  })
}

test "a turn that its grower and the rider close together is credited once" {
  play(() => {
    v = valley()
    v.ann.open()
    wait(2h)
    (clients, closing) = ([v.ann.client, v.rider], Server.gates.close(v.ann.farm_id, running_id()))
    simulate(only: [], () => {
      replies = tasks.map_index(2, i => clients[i].post_call(closing))
      expect replies.count(reply => reply.status() == 200) == 1
      expect replies.count(reply => reply.contains("That turn has already been closed.")) == 1
      expect deliveries() == [2 * acre_foot, 0, 0]
    })
  })
}

test "of a cut and an added turn that come together and can't both fit, just one is made" {
  play(() => {
    v = valley(supply: 10)
    wait(5h)
    changes = [
      v.rider.new_call(supply_change(10, 4)),
      v.rider.new_call(v.ann.missed_turn(hours(9, 14))),
    ]

    simulate(only: [], () => {
      statuses = tasks.map_index(2, i => changes[i].send().status())
      expect statuses.sorted() == [200, 400]
      expect ditch_shown().books
        == if statuses[0] == 200 {
          Books { supply: 4 * acre_foot }
        } else {
          Books { supply: 10 * acre_foot, delivered: 5 * acre_foot }
        }
    })
  })
}

test "a farm that's ahead can't take the turn, even through the rider, until the others stand aside" {
  play(() => {
    v = valley()
    _ = v.ann.take_turn(1h)
    for client in [v.ann.client, v.rider] {
      expect client.send(Server.gates.open(v.ann.farm_id)) fails e
        and e.message == "Tail is further behind, and is called first."
    }

    v.cy.client.send(Server.gates.stand_aside(v.cy.farm_id, true))
    v.rider.send(Server.gates.stand_aside(v.bo.farm_id, true))
    expect v.cy.open() fails e and e.message == "Tail is standing aside. Rejoin the line first."
    v.ann.open()
  })
}

test "a grower can't report for another's gate, and nor can a stranger" {
  play(() => {
    v = valley()
    (other, tail) =
      (if each(true, false) { copy v.ann.client } else { joined("mal") }, v.cy.farm_id)
    expect other.send(Server.gates.open(tail)) fails e
      and e.message == "You can only report for your own gate."
    expect other.send(Server.gates.stand_aside(tail, true)) fails e and e.kind is :forbidden
    expect anonymous().send(Server.gates.open(tail)) fails e and e.kind is :signed_out

    v.cy.open()
    expect other.send(Server.gates.close(tail, running_id())) fails e and e.kind is :forbidden
    expect other.send(Server.gates.close(v.ann.farm_id, running_id())) fails _
    expect ditch_shown().running?.farm_id == tail
  })
}

test "a close that comes after the rider's doesn't end the farm's next turn" {
  play(() => {
    v = valley()
    v.cy.open()
    closing = Server.gates.close(v.cy.farm_id, running_id())
    _ = v.rider.send(closing)
    v.cy.open()
    expect v.cy.client.send(closing) fails e and e.message == "That turn has already been closed."
    expect ditch_shown().running is not none
  })
}

test "a grower can't fill the log with empty turns, and the rider can still open her gate" {
  set_time_limit(120s)
  play(() => {
    v = valley()
    for _ in 0..48 { _ = v.ann.take_turn(0s) }
    expect v.ann.open() fails e
      and e.message == "This gate has opened 48 times in a day. Ask the rider to open it."
    _ = v.cy.take_turn(0s)
    v.rider.send(Server.gates.open(v.ann.farm_id))
    v.ann.close()
    wait(24h)
    v.ann.open()
  })
}

test "a grower may take a turn every half hour, around the clock" {
  set_time_limit(120s)
  play(() => {
    v = valley(supply: 1_000)
    for other in [v.bo, v.cy] { v.rider.send(Server.gates.stand_aside(other.farm_id, true)) }
    for _ in 0..60 { _ = v.ann.take_turn(30m) }
    expect deliveries() == [30 * acre_foot, 0, 0]
  })
}

test "no gate opens on a dry ditch" {
  play(() => {
    v = valley()
    v.rider.send(Server.seasons.post_flow(0))
    expect v.cy.open() fails e and e.message.starts_with("The ditch is dry.")
  })
}

test "a gate that's left open for days draws no more than the supply" {
  play(() => {
    v = valley()
    v.ann.open()
    wait(120h)
    expect v.rider.send(supply_change(100, 200)) fails e
      and e.message == "The supply ran out during the turn that's running. Close its gate first."
    v.ann.close()
    expect deliveries() == [100 * acre_foot, 0, 0]
    expect v.cy.open() fails e and e.message == "The season's supply has all been shared out."

    v.rider.send(supply_change(100, 200))
    expect v.ann.open() fails e and e.message == "Head has had its whole share."
    v.cy.open()
  })
}

test "a cut leaves past deliveries untouched, and can't take back what a running turn has had" {
  play(() => {
    v = valley()
    _ = v.cy.take_turn(13h)
    v.ann.open()
    wait(150m)
    expect v.rider.send(supply_change(100, 15)) fails e
      and e.message.ends_with("The least that it can be is 16 acre-feet.")
    v.rider.send(supply_change(100, 16))
    expect deliveries() == [0, 0, 357_192]

    wait(5h)
    v.ann.close()
    expect deliveries() == [3 * acre_foot, 0, 357_192] and ditch_shown().books.unshared() == 0
  })
}

test "the supply can be cut to just what has gone, and a running turn keeps all of that" {
  play(() => {
    v = valley()
    v.ann.open()
    wait(3h)
    v.rider.send(supply_change(100, 3))
    wait(1h)
    v.ann.close()
    expect deliveries() == [3 * acre_foot, 0, 0]
  })
}

test "a turn keeps running through a restart" {
  play(() => {
    v = valley()
    v.ann.open()
    wait(1h)
    kill()
    wait(1h)
    start([])
    expect v.cy.open() fails e and e.message.starts_with("Head has the turn.")
    v.ann.close()
    expect deliveries() == [2 * acre_foot, 0, 0]
  })
}

test "a turn is credited once, even if the server crashes or its disk fails as it closes" {
  set_time_limit(120s)
  play(() => {
    v = valley(supply: 2)
    v.ann.open()
    wait(2h)  // That's all of the supply, so the time that a restart takes changes nothing.
    closing = Server.gates.close(v.ann.farm_id, running_id())
    same_call = v.ann.client.with_header("idempotency-key", "closing")
    _ = simulate(() => same_call.post_call(closing))
    expect same_call.send(closing).delivered == 2 * acre_foot
    expect deliveries() == [2 * acre_foot, 0, 0] and ditch_shown().running is none
  })
}
