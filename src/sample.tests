import server/scenarios
import ./account { joined, signed_in }
import ./helpers { ditch_shown, valley }
import ./main { play }
import ./turns

with scenarios

test "the sample has nine farms, whose water adds up to the books, and a turn that's running" {
  play(() => {
    signed_in("rider").send(Server.sample.load())
    shown = ditch_shown()
    expect shown.gates.size == 9 and shown.gates.all(gate => gate.delivered > 0)
    expect shown.gates.sum(gate => gate.delivered) == shown.books.delivered
    expect shown.running is not none
  })
}

test "the sample's gates catch the water left in the ditch" {
  play(() => {
    rider = signed_in("rider")
    rider.send(Server.sample.load())
    turns = (rider.send(Server.turns.log(none)) else panic("it has a log")).turns
    expect ditch_shown().is_catching
      and turns.count(it => it.version.water.caught > 0) > turns.size / 2
  })
}

test "only the rider loads the sample, and never over real farms" {
  play(() => {
    expect joined("mal").send(Server.sample.load()) fails e and e.kind is :forbidden
    expect valley().rider.send(Server.sample.load()) fails e
      and e.message.starts_with("The sample can only be loaded before")
  })
}
