import test_tabs { css }
import server/scenarios { anonymous }
import ./account { joined, signed_in }
import ./helpers { add_farm_by_form, ditch_shown, new_season, valley }
import ./main { play }
import ./people { id_of }
import ./turns
import ./gates

test "the rider adds farms, and gives one to a grower" with scenarios, test_tabs {
  set_time_limit(120s)
  play(() => {
    (rider, _) = (signed_in("rider"), joined("ann"))
    tab = rider.open_tab("/farms")
    expect tab.is_visible("There are no farms on the ditch yet.")
    add_farm_by_form(tab, "Tail", "10.5", "8")
    add_farm_by_form(tab, "Head", "2", "12")
    tab.click("Edit Tail")
    tab.type("Grower", id_of(rider, "ann"))
    tab.click("Save")
    expect tab.texts(css("tbody td"))
      == ["Head", "Nobody yet", "2.0", "12", "Edit", "Tail", "ann", "10.5", "8", "Edit"]
    expect tab.is_visible("20 shares in all")
  })
}

test "a mistake in a farm is explained" with scenarios, test_tabs {
  set_time_limit(120s)
  play(() => {
    tab = signed_in("rider").open_tab("/farms")
    add_farm_by_form(tab, "Head", "1", "10")
    add_farm_by_form(tab, " HEAD", "26", "0")
    expect tab.is_visible("Enter a distance from 0 to 25 miles.")
    expect tab.is_visible("Enter a whole number from 1 to 10,000.")
    tab.type("Miles below the headgate", "25")
    tab.type("Shares", "1")
    tab.click("Add")
    expect tab.is_visible("Another farm already has that name.")
  })
}

test "only the rider keeps the farms" with scenarios {
  play(() => {
    (rider, ann) = (signed_in("rider"), joined("ann"))
    details = FarmDetails { name: "Head", miles: 1, shares: 10, grower_id: id_of(rider, "ann") }
    id = rider.send(Server.farms.add(details))
    more_shares = Edit.of(details, FarmDetails { ..details, shares: 99 })
    expect ann.send(Server.farms.update(id, more_shares)) fails e and e.kind is :forbidden
    expect ann.send(Server.farms.remove(id, Seen.of(details))) fails e and e.kind is :forbidden
    expect ann.send(Server.farms.add(details)) fails e and e.kind is :forbidden
    expect anonymous().send(Server.farms.list()) fails e and e.kind is :signed_out
  })
}

test "a withdrawn invitation frees the gate that was waiting for it" with scenarios {
  play(() => {
    rider = signed_in("rider")
    rider.send(Server.people.invite("Ann", "ann@example.com", :grower))
    ann_id = id_of(rider, "ann")
    details = FarmDetails { name: "Head", miles: 1, shares: 10, grower_id: ann_id }
    _ = rider.send(Server.farms.add(details))
    rider.send(Server.people.withdraw(ann_id))
    expect rider.send(Server.farms.list())[0].details.grower_id is none
    expect rider.send(Server.farms.add(FarmDetails { ..details, name: "Tail" })) fails e
      and e.message == "That person no longer has an account."
  })
}

test "a farm that has had water is removed only in a later season, and stays in the log"
    with scenarios, test_tabs {
  set_time_limit(120s)
  play(() => {
    v = valley()
    id = v.cy.take_turn(1h)
    tab = v.rider.open_tab("/farms")
    tab.click("Edit Tail")
    tab.click("Remove")
    tab.click("Take it off")
    expect tab.is_visible("Tail has had a turn this season, so it stays until the next.")

    v.rider.send(new_season(ending: 1, supply: 50))
    tab.click("Remove")
    tab.click("Take it off")
    expect tab.is_visible("30 shares in all") and ditch_shown().gates.size == 2
    expect v.cy.open() fails e and e.message == "That farm isn't on the ditch."
    expect v.ann.client.send(Server.turns.one(id)).turn.farm == "Tail"
  })
}

test "the ditch holds forty farms" with scenarios {
  play(() => {
    rider = signed_in("rider")
    for number in 1..=40 {
      _ = rider.send(Server.farms.add(FarmDetails { name: "Farm {number}", miles: 1, shares: 1 }))
    }

    expect rider.send(Server.farms.add(FarmDetails {
      name: "One more",
      miles: 1,
      shares: 1,
    })) fails e and e.message == "The board has room for 40 farms, and it's full."
  })
}

test "an edit leaves a farm standing aside, and one whose gate is open can't be removed"
    with scenarios {
  play(() => {
    v = valley()
    v.ann.open()
    v.ann.client.send(Server.gates.stand_aside(v.ann.farm_id, true))
    details = copy v.rider.send(Server.farms.list())[0].details
    expect v.rider.send(Server.farms.remove(v.ann.farm_id, Seen.of(details))) fails e
      and e.message.starts_with("Head has had a turn this season")

    _ = v.rider.send(Server.farms.update(v.ann.farm_id, Edit.of(details, FarmDetails {
      ..details,
      shares: 5,
    })))

    expect ditch_shown().gate(v.ann.farm_id) is some(gate)
      and gate.is_standing_aside
      and gate.shares == 5
  })
}
