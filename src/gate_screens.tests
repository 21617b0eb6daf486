// Growers and the rider report for gates through the board.
import test_tabs { css, open_tab }
import server/scenarios { becomes_true, wait }
import ../share/plan
import ../share/units
import ./account { joined }
import ./gates
import ./helpers { SupplyUpTo30, after_a_round, deliveries, ditch_shown, supply_change, valley }
import ./main { play }
import ./seasons

with scenarios, test_tabs

test "the grower at the tail sees why her turn is long, opens, watches it and closes" {
  play(() => {
    tab = valley().cy.client.open_tab("/")
    expect tab.texts(css("h1")) == ["Tail is called next"]
    expect tab.is_visible("3 farms are level, and the first to open takes the turn.")
    expect tab.texts(css(".standings li:has(.badge) b")) == ["Tail"]
    expect tab.texts(css(".next-card dd")) == ["3h", "5h", "1h 6m", "9h 6m"]

    tab.click("Open the gate at Tail")
    expect tab.texts(css("h1")) == ["Tail has the water"]
    expect tab.is_visible("The water gets there at 12:00 PM. Due to close at 6:06 PM, in 9h 6m.")
    expect tab.texts(css(".next-card hgroup > *")) == ["Up next, at about 6:06 PM", "Middle"]

    wait(8h)
    expect tab.texts(css(".running-card dd")) == ["4.10 of 5.00 ac-ft", "0.90 ac-ft", "3.00 ac-ft"]
    wait(2h)
    expect tab.texts(css(".own-gate p > span")) == ["It's time to close. This turn is 54m over."]
    tab.click("Close the gate at Tail")
    expect tab.is_visible("Closed. 5.74 ac-ft reached the gate.")
    expect tab.texts(css("h1")) == ["Middle is called next"]
  })
}

test "closing early is confirmed first" {
  play(() => {
    v = valley()
    v.ann.open()
    wait(1h)
    tab = v.ann.client.open_tab("/")
    tab.click("Close the gate at Head")
    expect tab.is_visible("This turn has 4h still to run.")
    tab.click("Cancel")
    expect deliveries() == [0, 0, 0]
    tab.click("Close the gate at Head")
    tab.click("Close it now")
    expect deliveries() == [43_560, 0, 0]
  })
}

test "of two growers who both press Open, the slower is told who has the turn" {
  play(() => {
    v = valley()
    (ann, cy) = (v.ann.client.open_tab("/"), v.cy.client.open_tab("/"))
    cy.set_network(:late_request(2s))
    cy.click("Open the gate at Tail")
    ann.click("Open the gate at Head")
    expect becomes_true(
      10s,
      () => cy.is_visible("Head has the turn. Only one gate can be open at a time."),
    )
    expect becomes_true(10s, () => cy.texts(css("h1")) == ["Head has the water"])
  })
}

test "a gate opens once, whatever the network does" {
  play(() => {
    tab = valley().cy.client.open_tab("/")
    tab.set_network(each(:lost_request(1), :lost_reply(1), :repeat(5s)))
    tab.click("Open the gate at Tail")
    wait(45s)
    expect tab.texts(css("h1")) == ["Tail has the water"]
    expect not tab.has_text(css("body"), "Only one gate")
  })
}

test "a grower stands aside, and the call passes on until he rejoins" {
  play(() => {
    v = after_a_round()
    (bo, ann) = (v.bo.client.open_tab("/"), v.ann.client.open_tab("/"))
    expect ann.is_visible("The next turn should start at about Wed 1:39 AM, and run for 5h.")
    expect not ann.is_visible("Open the gate at Head")
    bo.click("Stand aside: Middle")
    expect becomes_true(10s, () => ann.is_visible("Open the gate at Head"))
    expect bo.texts(css(".standings .turn"))[..2] == ["Standing aside", "Called"]
    bo.click("Rejoin the line: Middle")
    expect bo.is_visible("Open the gate at Middle")
  })
}

test "if every farm stands aside, none is called" {
  play(() => {
    v = valley()
    for it in [v.ann, v.bo, v.cy] { it.client.send(Server.gates.stand_aside(it.farm_id, true)) }
    tab = v.ann.client.open_tab("/")
    expect tab.texts(css("h1")) == ["No farm is waiting for water"]
    expect tab.count(css(".next-card")) == 0 and tab.texts(css(".season-water dd"))[2] == "100.00"
    expect tab.texts(css(".own-gate p > span"))
      == ["The call passes over this farm until it rejoins the line."]
  })
}

test "a farm that has had its whole share is ranked last, and has no turn to explain" {
  play(() => {
    v = valley()
    _ = v.ann.take_turn(26h)
    tab = v.ann.client.open_tab("/")
    last =
      ["b", ".percent", ".turn"].flat_map(it => tab.texts(css(".standings li:last-child {it}")))
    expect last == ["Head", "104.0%", "Share filled"]

    tab.visit("/gates/{v.ann.farm_id}")
    expect tab.is_visible("This farm has had its whole share.") and tab.count(css(".why")) == 0
    expect tab.texts(css(".stats dd")).last() == "0.00 ac-ft"
  })
}

test "the rider has buttons for the farm that's called, and onlookers have none" {
  play(() => {
    v = valley()
    (rider, newcomer, visitor) = (v.rider.open_tab("/"), joined("di").open_tab("/"), open_tab("/"))
    expect newcomer.count(css("main button")) == 0 and visitor.count(css("main button")) == 0
    expect newcomer.has_text(css("main"), "You don't have a gate yet.")
    rider.click("Open the gate at Tail")
    expect becomes_true(10s, () => visitor.texts(css("h1")) == ["Tail has the water"])
    expect rider.is_visible("Close the gate at Tail") and visitor.count(css("main button")) == 0
  })
}

test "the board says when the ditch is dry, and when the water has all gone" {
  play(() => {
    v = valley(supply: 1)
    v.rider.send(Server.seasons.post_flow(0))
    tab = v.ann.client.open_tab("/")
    expect tab.texts(css(".own-gate p > span"))
      == ["The ditch is dry until the rider posts a flow."]
    expect not tab.is_visible("Open the gate at Head")

    v.rider.send(Server.seasons.post_flow(12.1))
    _ = v.cy.take_turn(1h)
    expect becomes_true(10s, () => tab.texts(css("h1")) == ["The season's water is all shared out"])
    expect tab.texts(css(".standings .percent")) == ["0.0%", "0.0%", "0.0%"]
  })
}

test "a cut shortens the turn that's running, so that what's left goes round" {
  play(() => {
    v = valley()
    v.ann.open()
    wait(1h)
    v.rider.send(supply_change(100, 12))

    // Reaching Middle and Tail takes 4 acre-feet. After seepage, the other 8 make 0.184 a share.
    tab = v.ann.client.open_tab("/")
    expect tab.texts(css(".running-card dd"))[0] == "1.00 of 1.84 ac-ft"
    expect tab.texts(css(".own-gate p > span")) == ["Due to close at 10:51 AM, in 51m."]
    tab.click("See how the turn is worked out")
    expect tab.is_visible("Why the turn takes 1h 51m")
  })
}

test "the last turn promises no more than what's left can bring" {
  play(() => {
    v = valley(supply: 20)
    _ = v.ann.take_turn(10h)
    _ = v.bo.take_turn(9h)
    tab = v.cy.client.open_tab("/")
    expect tab.texts(css(".next-card dt")).last() == "A turn of 0.82 ac-ft"
    expect tab.texts(css(".next-card dd")) == ["3h", "50m", "10m", "4h"]
  })
}

test "while a turn takes the last of the supply, the others are told so" {
  play(() => {
    v = valley(supply: 3)
    v.cy.open()
    wait(30m)
    tab = v.ann.client.open_tab("/")
    expect tab.texts(css(".next-card")) == []
    expect tab.texts(css(".own-gate p > span"))
      == ["What's left of the supply isn't expected to stretch to a turn for this farm."]
  })
}

test "a farm that's far ahead isn't told that the supply will run out" {
  play(() => {
    v = valley(supply: 1_000)
    _ = v.ann.take_turn(50h)
    expect v.ann.client.open_tab("/").texts(css(".own-gate p > span"))
      == ["Farms that are further behind have the next 6 turns."]
  })
}

test "in a season that's run to plan, all that the board foretells comes true" (
  supply: SupplyUpTo30,
) {
  set_time_limit(120s)
  play(() => {
    v = valley(supply: supply, is_catching: each(false, true))
    growers = [v.ann, v.bo, v.cy]
    var promised = Set<Text>()
    while ditch_shown().next() is some(called) {
      holder = growers.first_where(it => it.farm_id == called.id) else panic("each farm has one")
      holder.open()
      _ = promised.swap_remove(called.id)
      for grower in growers {
        tab = grower.client.open_tab("/")
        if tab.has_text(css(".own-gate"), "next turn") { _ = promised.add(grower.farm_id) }
        tab.close()
      }

      board = open_tab("/")
      expect not board.has_text(css("main"), "The ditch is dry")
      up_next = board.texts(css(".next-card h2"))
      board.close()

      due = plan.due(ditch_shown()) else panic("the ditch is flowing")
      wait(1m * (due - units.minute_of(Clock.now())))
      holder.close()
      expect up_next.first() == ditch_shown().next()?.name
    }

    expect promised.is_empty()
  })
}

test "a farm's own page explains its share, and compares its turn with the others" {
  play(() => {
    tab = after_a_round().cy.client.open_tab("/")
    tab.click("See how the turn is worked out")
    expect tab.texts(css(".stats dd")) == [
      "35.0%",
      "8.20 ac-ft at the gate",
      "23.40 ac-ft",
      "10 of 40 shares in the 93.60 ac-ft not lost",
      "15.20 ac-ft",
    ]
    expect tab.has_text(css(".why"), "Water takes 3h to get here, and 18.0% of it seeps away.")
    expect tab.texts(css(".why dd")) == ["3h", "5h", "1h 6m", "9h 6m"]
    expect tab.texts(css(".comparison li > span")) == ["5h", "6h 20m", "9h 6m"]
    expect tab.is_visible("Stand aside: Tail")

    tab.click("Head")
    expect tab.texts(css("h1")) == ["Head"] and tab.count(css("main button")) == 0
    tab.visit("/gates/nowhere")
    expect tab.is_visible("That farm isn't on the board.")
  })
}
