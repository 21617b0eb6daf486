import test_tabs { css, open_tab }
import server/scenarios { anonymous }
import ./board { after_a_round }
import ./corrections { correct_as, hours }
import ./helpers { valley }
import ./main { play }
import ./seasons { SeasonDetails }

with scenarios, test_tabs

test "the log lists the turns, newest first, and one opens to show where its water went" {
  play(() => {
    tab = after_a_round().ann.client.open_tab("/turns")
    expect tab.is_visible("3 finished turns: 22.60 ac-ft delivered, and 6.40 lost")
    expect tab.texts(css("tbody td")).chunks(6).map(cells => cells.join(" | ")) == [
      "Middle | Mar 2, 3:00 AM | 11h | 9.40 | 1.60 | As reported",
      "Head | Mar 1, 10:00 PM | 5h | 5.00 | 0.00 | As reported",
      "Tail | Mar 1, 9:00 AM | 13h | 8.20 | 4.80 | As reported",
    ]

    tab.click(css("tbody a", text: "Tail"))
    expect tab.is_visible("Mar 1, 9:00 AM to 10:00 PM (13h)")
    expect tab.texts(css(".turn-water dd")) == ["8.20", "1.80", "3.00", "13.00"]
    expect tab.is_visible("Opened by cy, and closed by cy. Measured by the posted readings.")
  })
}

test "every grower can see what a correction changed, and why" {
  play(() => {
    v = valley()
    id = v.cy.take_turn(13h)
    correct_as(v.rider, id, hours(9, 22), hours(9, 17))
    tab = v.ann.client.open_tab("/turns/{id}")
    expect tab.texts(css(".turn-water dd")) == ["4.10", "0.90", "3.00", "8.00"]
    expect tab.has_text(css(".corrections"), "The gate log says so")
    expect tab.texts(css(".corrections small")) == [
      "Ditch rider, Mar 1, 10:00 PM",
      "Before: Mar 1, 9:00 AM to 10:00 PM (13h), with 8.20 ac-ft delivered.",
    ]
  })
}

test "an old season's turns stay in the log" {
  play(() => {
    v = after_a_round()
    v.rider.send(Server.seasons.start(1, SeasonDetails { name: "Fall" }, 50))
    tab = v.ann.client.open_tab("/turns")
    expect tab.is_visible("No turn has finished yet.")
    tab.type("Season", "1")
    expect tab.texts(css("tbody a")) == ["Middle", "Head", "Tail"]
  })
}

test "a visitor has to sign in to read the log" {
  play(() => {
    id = valley().cy.take_turn(1h)
    expect anonymous().send(Server.turns.log(none)) fails e and e.kind is :signed_out
    expect anonymous().send(Server.turns.one(id)) fails e and e.kind is :signed_out
    expect open_tab("/turns").is_visible("Welcome back")
  })
}
