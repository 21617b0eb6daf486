// What the pages say about the water that's caught.
import test_tabs { BrowserTab, css, open_tab }
import server/scenarios { wait }
import ../share/plan
import ../share/units
import ./corrections { TurnDetails }
import ./helpers { at, closed_earlier, correct_as, ditch_shown, hours, sums, valley, widths }
import ./main { play }

with scenarios, test_tabs

test "a turn's page says what it caught and what the next turn caught, and adds up" {
  set_time_limit(120s)
  play(() => {
    v = valley(is_catching: true)
    (tails, middles) = (v.cy.take_turn(13h), v.bo.take_turn(10h))
    tab = v.ann.client.open_tab("/turns/{tails}")
    expect sums(tab, ".turn-water") == [
      "Reached the gate: 8.20",
      "Seeped away over 9.0 miles: 1.80",
      "Lost to 3h of travel: 2.00",
      "Caught by Middle, in the next turn: 1.00",
      "Left the headgate, in acre-feet: 13.00",
    ]

    tab.visit("/turns/{middles}")
    expect sums(tab, ".turn-water") == [
      "Reached the gate: 9.40",
      "Seeped away over 3.0 miles: 0.60",
      "Lost to 1h of travel: 1.00",
      "In all, in acre-feet: 11.00",
      "Left the headgate: 10.00",
      "Caught from Tail, before seepage: 1.00",
    ]
  })
}

test "the log counts as lost only what nobody caught" {
  set_time_limit(120s)
  play(() => {
    v = valley(is_catching: true)
    _ = (v.cy.take_turn(13h), v.ann.take_turn(0m), v.bo.take_turn(10h))
    tab = v.ann.client.open_tab("/turns")
    expect tab.is_visible("3 finished turns: 17.60 ac-ft delivered, and 5.40 lost")
    expect tab.texts(css("tbody td")).chunks(6).map(cells => "{cells[0]} {cells[3]} {cells[4]}")
      == ["Middle 9.40 1.60", "Head 0.00 0.00", "Tail 8.20 3.80"]
  })
}

test "once a turn is struck out, the next catches from the turn before that" {
  set_time_limit(120s)
  play(() => {
    v = valley(is_catching: true)
    (tails, heads, _) = (v.cy.take_turn(13h), v.ann.take_turn(10m), v.bo.take_turn(10h))
    ran = TurnDetails { opened: at(22), closed: at(22) + 10m }
    correct_as(v.rider, heads, ran, TurnDetails { ..ran, is_struck: true })
    tab = v.ann.client.open_tab("/turns")
    expect tab.texts(css("tbody td")).chunks(6).map(row => "{row[0]} {row[3..].join(" ")}")
      == ["Middle 9.24 1.59 Corrected", "Head 0.00 0.00 Struck out", "Tail 8.20 3.97 As reported"]

    tab.visit("/turns/{tails}")
    expect sums(tab, ".turn-water")[2..4]
      == ["Lost to 3h of travel: 2.17", "Caught by Middle, in the next turn: 0.83"]
  })
}

test "a turn whose catch was changed by another's correction says whose, why, and what it had" {
  play(() => {
    v = valley(is_catching: true)
    (tails, middles) = (v.cy.take_turn(13h), v.bo.take_turn(10h))
    correct_as(v.rider, tails, hours(9, 22), closed_earlier())
    tab = v.bo.client.open_tab("/turns/{middles}")
    expect tab.texts(css(".turn-water dd")) == ["8.93", "0.57", "1.00", "10.50", "10.00", "0.50"]
    expect tab.has_text(css(".corrections"), "The gate log says so")
    expect tab.texts(css(".corrections small")) == [
      "Ditch rider, Mar 2, 8:00 AM",
      "A change to a turn at Tail changed what this one caught.",
      "Before: Mar 1, 10:00 PM to Tue 8:00 AM (10h), with 9.40 ac-ft delivered.",
    ]
  })
}

test "the coming turns, and the explanation of a turn's length, count the catch" {
  set_time_limit(120s)
  play(() => {
    v = valley(is_catching: true)
    expect plan.coming_turns(ditch_shown(), units.minute_of(at(9)), 3)
        .map(it => (it.gate.name, units.moment_of(it.opens)))
      == [("Tail", at(9)), ("Middle", at(18) + 6m), ("Head", at(28) + 45m)]

    v.cy.open()
    tab = open_tab("/")
    expect tab.texts(css(".standings .turn")) == ["Running", "Up next", "Tue 4:45 AM"]
    expect tab.is_visible("Up next, at about 6:06 PM")
    explanation: List<Text> = [
      "Travel to the gate: 1h",
      "Watering: 10h",
      "Making up for seepage: 39m",
      "Saved by catching 1.00 ac-ft: −1h",
      "A turn of 10.00 ac-ft: 10h 39m",
    ]

    expect sums(tab, ".next-card") == explanation and widths(tab, ".next-card") == [0, 94, 6]
    tab.visit("/gates/{v.bo.farm_id}")
    expect tab.is_visible("Why the turn takes 10h 39m") and sums(tab, ".why") == explanation
    expect tab.has_text(css(".why"), "It also catches 1.00 ac-ft")
    expect tab.texts(css(".comparison li > span")) == ["10h", "10h 39m", "12h 12m"]
  })
}

test "the running turn shows what it has caught so far, and follows a correction" {
  set_time_limit(120s)
  play(() => {
    v = valley(is_catching: true)
    tails = v.cy.take_turn(13h)
    v.bo.open()
    tab = open_tab("/")
    wait(30m)
    expect sums(tab, ".running-card") == [
      "Reached the gate: 0.47 of 10.00 ac-ft",
      "Caught, before seepage: 0.50 ac-ft",
      "Seeped away: 0.03 ac-ft",
      "Still in the ditch: 0.50 ac-ft",
    ]
    expect tab.is_visible(
      "Its own water gets there at 11:00 PM. Due to close at Tue 8:39 AM, in 10h 9m."
    )
    expect tab.texts(css(".season-water dd")) == ["8.67", "4.83", "86.50", "100.00"]

    wait(90m)
    correct_as(v.rider, tails, hours(9, 22), closed_earlier())
    wait(5s)
    expect tab.texts(css(".running-card dd"))[..2] == ["1.41 of 10.00 ac-ft", "0.50 ac-ft"]
    tab.visit("/gates/{v.bo.farm_id}")
    expect tab.is_visible("Why the turn takes 11h 9m")
  })
}

fn hurry(tab: BrowserTab) -> List<Text> {
  tab.texts(css(".hurry")).map(it => it.cut_text(" left").0)
}

test "a called farm is told how much could still reach it, until that has gone past" {
  set_time_limit(120s)
  play(() => {
    v = valley(is_catching: true)
    _ = v.cy.take_turn(13h)
    (card, page) = (v.bo.client.open_tab("/"), open_tab("/gates/{v.bo.farm_id}"))
    wait(30m)
    told = "0.50 ac-ft left in the ditch could still reach this gate. Open soon to catch it."
    expect card.is_visible(told)
      and page.is_visible(told)
      and page.is_visible("Why the turn takes 11h 9m")

    // Head is called too, but it's above all the water. Tail isn't called.
    expect hurry(v.ann.client.open_tab("/")) == [] and hurry(v.cy.client.open_tab("/")) == []
    wait(29m)
    expect hurry(card) == ["0.02 ac-ft"]
    wait(1m)
    expect hurry(card) == [] and hurry(page) == []
  })
}

test "nobody is told to hurry while a gate is open, or without the option" {
  play(() => {
    is_catching = each(true, false)
    v = valley(is_catching: is_catching)
    _ = v.cy.take_turn(13h)
    if is_catching { v.ann.open() }
    expect hurry(v.bo.client.open_tab("/")) == []
  })
}

test "of two farms that are called, the second in the plan is shown the turn that it would have now" {
  set_time_limit(120s)
  play(() => {
    v = valley(is_catching: true)
    _ = v.cy.take_turn(30m)  // It brings nothing, so all three are still level.
    tab = open_tab("/gates/{v.bo.farm_id}")
    expect hurry(tab) == ["0.50 ac-ft"] and tab.is_visible("Why the turn takes 11h 9m")
  })
}
