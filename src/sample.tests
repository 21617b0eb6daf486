import server/scenarios
import ./account { joined, signed_in }
import ./helpers { ditch_shown, valley }
import ./main { play }

with scenarios

test "the sample has nine farms, whose water adds up to the books, and a turn that's running" {
  play(() => {
    signed_in("rider").send(Server.sample.load())
    shown = ditch_shown()
    expect shown.gates.size == 9 and shown.gates.all(gate => gate.delivered > 0)
    expect shown.gates.sum(gate => gate.delivered) == shown.books.delivered
    expect shown.running is not none
  })
}

test "only the rider loads the sample, and never over real farms" {
  play(() => {
    expect joined("mal").send(Server.sample.load()) fails e and e.kind is :forbidden
    expect valley().rider.send(Server.sample.load()) fails e
      and e.message.starts_with("The sample can only be loaded before")
  })
}
