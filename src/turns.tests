import calls { Edit }
import test_tabs { css, open_blank_tab, open_tab }
import server/scenarios { anonymous, wait }
import ../share/fixtures { acre_foot }
import ./account { sign_in_by_form }
import ./corrections { TurnDetails }
import ./farms { FarmDetails }
import ./helpers {
  after_a_round, correct_as, correct_distance, deliveries, ditch_shown, hours, in_second_season,
  new_season, totals, valley,
}
import ./main { play }

with scenarios, test_tabs

test "the log lists the turns, newest first, and one opens to show where its water went" {
  set_time_limit(120s)
  play(() => {
    tab = after_a_round().ann.client.open_tab("/turns")
    expect tab.is_visible("3 finished turns: 22.60 ac-ft delivered, and 6.40 lost")
    expect tab.texts(css("tbody td")).chunks(6).map(cells => cells.join(" | ")) == [
      "Middle | Mar 2, 3:00 AM | 11h | 9.40 | 1.60 | As reported",
      "Head | Mar 1, 10:00 PM | 5h | 5.00 | 0.00 | As reported",
      "Tail | Mar 1, 9:00 AM | 13h | 8.20 | 4.80 | As reported",
    ]

    tab.click(css("tbody a", text: "Tail"))
    expect tab.is_visible("Mar 1, 9:00 AM to 10:00 PM (13h)")
    expect tab.texts(css(".turn-water dd")) == ["8.20", "1.80", "3.00", "13.00"]
    expect tab.is_visible("Opened by cy, and closed by cy. Measured by the posted readings.")
  })
}

test "every grower can see what a correction changed, and why" {
  play(() => {
    v = valley()
    id = v.cy.take_turn(13h)
    correct_as(v.rider, id, hours(9, 22), hours(9, 17))
    tab = v.ann.client.open_tab("/turns/{id}")
    expect tab.texts(css(".turn-water dd")) == ["4.10", "0.90", "3.00", "8.00"]
    expect not tab.is_visible("Correct it")
    expect tab.has_text(css(".corrections"), "The gate log says so")
    expect tab.texts(css(".corrections small")) == [
      "Ditch rider, Mar 1, 10:00 PM",
      "Before: Mar 1, 9:00 AM to 10:00 PM (13h), with 8.20 ac-ft delivered.",
    ]
  })
}

test "a turn's page gives the distance before each correction that changed it, and no other" {
  play(() => {
    v = valley()
    (id, struck) = (v.cy.take_turn(13h), TurnDetails { ..hours(9, 21), is_struck: true })
    correct_as(v.rider, id, hours(9, 22), hours(9, 21))
    correct_distance(v.rider, id, 1)
    correct_as(v.rider, id, hours(9, 21), struck)
    correct_distance(v.rider, id, 2)
    tab = v.ann.client.open_tab("/turns/{id}")
    expect tab.texts(css(".corrections small")).filter(it => it.starts_with("Before")) == [
      "Before: it was struck out, at 1.0 miles.",
      "Before: Mar 1, 9:00 AM to 9:00 PM (12h), with 11.43 ac-ft delivered.",
      "Before: Mar 1, 9:00 AM to 9:00 PM (12h), at 9.0 miles, with 7.38 ac-ft delivered.",
      "Before: Mar 1, 9:00 AM to 10:00 PM (13h), with 8.20 ac-ft delivered.",
    ]
  })
}

test "a turn that's measured by the rider's own flow says so" {
  play(() => {
    v = valley()
    id = v.cy.take_turn(13h)
    correct_as(v.rider, id, hours(9, 22), TurnDetails { ..hours(9, 22), flow: 24.2 })
    tab = v.ann.client.open_tab("/turns/{id}")
    expect tab.texts(css(".turn-water dd")) == ["16.40", "3.60", "6.00", "26.00"]
    expect tab.has_text(css(".turn-water"), "Measured at the rider's figure of 24.2 cfs.")
    expect totals().2 == 74.00
  })
}

test "a turn that ran dry says why it holds less than its hours" {
  play(() => {
    v = valley(supply: 3)
    tab = v.rider.open_tab("/turns/{v.ann.take_turn(10h)}")
    expect tab.texts(css(".turn-water dd")) == ["3.00", "0.00", "0.00", "3.00"]
    expect tab.has_text(css(".turn-water"), "The supply ran out during this turn")
  })
}

test "an old season's turns stay in the log" {
  set_time_limit(120s)
  play(() => {
    v = after_a_round()
    v.rider.send(new_season(ending: 1, supply: 50))
    tab = v.ann.client.open_tab("/turns")
    expect tab.is_visible("No turn has finished yet.") and not tab.is_visible("Add a missed turn")
    tab.type("Season", "1")
    expect tab.texts(css("tbody a")) == ["Middle", "Head", "Tail"]
  })
}

test "a renamed farm has its new name in an old season's log too" {
  play(() => {
    v = valley()
    _ = v.cy.take_turn(1h)
    v.rider.send(new_season(ending: 1, supply: 50))
    tail = copy v.rider.send(Server.farms.list())[2].details
    _ = v.rider.send(Server.farms.update(v.cy.farm_id, Edit.of(tail, FarmDetails {
      ..tail,
      name: "Sold",
    })))

    expect v.rider.send(Server.turns.log(1))?.turns.map(it => it.farm) == ["Sold"]
  })
}

test "a visitor has to sign in to read the log" {
  play(() => {
    id = valley().cy.take_turn(1h)
    expect anonymous().send(Server.turns.log(none)) fails e and e.kind is :signed_out
    expect anonymous().send(Server.turns.one(id)) fails e and e.kind is :signed_out
    expect open_tab("/turns").is_visible("Welcome back")
  })
}

test "the rider corrects a turn by his own clock, and then strikes it out" {
  play(() => {
    v = valley()
    id = v.cy.take_turn(13h)
    tab = open_blank_tab()
    tab.set_time_zone("America/Denver")
    tab.visit("/turns/{id}")
    sign_in_by_form(tab, "rider", "a-password")
    tab.click("Correct it")
    expect tab.value("Gate closed") == "2027-03-01T15:00"
    tab.type("Gate closed", "2027-03-01T16:00")
    tab.type("Why", "She closed it at ten")
    tab.click("Save the correction")
    expect tab.is_visible("That time hasn't come yet.")
    expect tab.attribute("Gate closed", "aria-invalid") == "true"
    tab.type("Gate closed", "2027-03-01T10:00")
    tab.click("Save the correction")
    expect tab.is_visible("Mar 1, 2:00 AM to 10:00 AM (8h)") and deliveries() == [0, 0, 178_596]

    tab.click("Correct it")
    tab.click("Strike it out: it never ran")
    tab.type("Why", "The gate was jammed")
    tab.click("Save the correction")
    expect tab.is_visible("This turn was struck out, and counts for nothing.")
    expect tab.count(css(".corrections li")) == 2 and deliveries() == [0, 0, 0]
  })
}

test "the form starts at the turn's own distance, and the rider can mend that" {
  set_time_limit(120s)
  play(() => {
    v = valley()
    tab = v.rider.open_tab("/turns/{v.cy.take_turn(13h)}")
    tab.click("Correct it")
    expect not tab.has_text(css("dialog"), "The farm is now")
    tab.click("Cancel")

    v.move_gate(v.cy, 1)
    wait(5s)
    tab.click("Correct it")
    expect tab.value("Miles below the headgate") == "9.0"
    expect tab.is_visible("The farm is now at 1.0 miles.")
    tab.type("Gate closed", "2027-03-01T21:00")
    tab.type("Why", "She closed it at nine")
    tab.click("Save the correction")
    expect tab.texts(css(".turn-water dd")) == ["7.38", "1.62", "3.00", "12.00"]
    expect tab.is_visible("Seeped away over 9.0 miles")

    tab.click("Correct it")
    tab.type("Miles below the headgate", "25.1")
    tab.type("Why", "It was mistyped")
    tab.click("Save the correction")
    expect tab.is_visible("Enter a distance from 0 to 25 miles.")
    tab.type("Miles below the headgate", "1")
    tab.type("Why", " ")
    tab.click("Save the correction")
    expect tab.attribute("Why", "aria-invalid") == "true" and deliveries() == [0, 321_472, 0]
    tab.type("Why", "It was mistyped")
    tab.click("Save the correction")
    expect tab.texts(css(".turn-water dd")) == ["11.43", "0.24", "0.33", "12.00"]
    expect deliveries() == [0, 498_036, 0] and ditch_shown().books.unshared() == 88 * acre_foot
  })
}

test "the rider adds a turn that nobody reported" {
  set_time_limit(120s)
  play(() => {
    v = valley()
    tab = v.rider.open_tab("/turns")
    tab.click("Add a missed turn")
    tab.type("Whose turn it was", v.bo.farm_id)
    tab.type("Gate opened", "2027-02-28T22:00")
    tab.type("Gate closed", "2027-03-01T04:00")
    tab.type("Why", "His phone was flat")
    tab.click("Add it to the log")
    expect tab.is_visible("No reading had been posted by then, so enter the flow.")
    tab.type("Flow, in cfs", "24.2")
    tab.click("Add it to the log")
    expect tab.texts(css(".turn-water dd")) == ["9.40", "0.60", "2.00", "12.00"]
    expect tab.is_visible("Before: it wasn't in the log.")
    tab.click("Log")
    expect tab.texts(css("tbody .badge")) == ["Added later"]
  })
}

test "both forms refuse an earlier season's date at the opening time" {
  set_time_limit(120s)
  play(() => {
    v = in_second_season()
    (id, is_adding) = (v.ann.take_turn(5h), each(true, false))
    tab = v.rider.open_tab(if is_adding { "/turns" } else { "/turns/{id}" })
    tab.click(if is_adding { "Add a missed turn" } else { "Correct it" })
    if is_adding { tab.type("Whose turn it was", v.cy.farm_id) }
    tab.type("Gate opened", "2027-03-01T14:00")
    tab.type("Gate closed", "2027-03-02T00:00")
    tab.type("Why", "It was on Monday")
    tab.click(if is_adding { "Add it to the log" } else { "Save the correction" })
    expect tab.is_visible("That time belongs to an earlier season.")
    expect tab.attribute("Gate opened", "aria-invalid") == "true"
    expect deliveries() == [5 * acre_foot, 0, 0]
  })
}
