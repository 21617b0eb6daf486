// Late reports are made, and seen, through the pages.
import test_tabs { BrowserTab, css, open_tab }
import server/scenarios { becomes_true, wait }
import ../share/units { Flow, Tenths }
import ./corrections { TurnDetails }
import ./gates
import ./helpers {
  SupplyUpTo40, Valley, after_a_cut, at, correct_as, credits, ditch_shown, due_after, duration_of,
  hours, new_season, running_id, so_far, supply_change, too_late_for_cut, valley,
}
import ./main { play }
import ./seasons

with scenarios, test_tabs

test "the minutes have to be a whole number from 0 to 60, and start at 0 for each report" {
  play(() => {
    v = valley()
    wait(2h)
    (tab, field) = (v.ann.client.open_tab("/"), "Minutes ago: Head")
    expect tab.value(field) == "0"
    for typed in ["61", "-1", "−1", "1.5", "soon"] {
      tab.type(field, typed)
      tab.click("Open the gate at Head")
      expect tab.has_text(css(".field-error"), "Enter a whole number")
      expect tab.value(field) == typed and ditch_shown().running is none
    }

    tab.type(field, "")
    tab.click("Open the gate at Head")
    expect tab.texts(css(".field-error")) == ["This is required."]

    tab.type(field, "60")
    tab.click("Open the gate at Head")
    expect tab.is_visible("Running since 10:00 AM") and so_far() == (0, 1.00)
    expect tab.value(field) == "0"
  })
}

test "the warning about closing early goes by the minute that the gate closed" {
  play(() => {
    v = valley()
    wait(40m)
    tab = v.ann.client.open_tab("/")
    tab.type("Minutes ago: Head", "30")
    tab.click("Open the gate at Head")
    expect tab.is_visible("Running since 9:10 AM")
    expect tab.texts(css(".running-card dd"))[0] == "0.50 of 5.00 ac-ft"
    expect tab.texts(css(".own-gate p > span")) == ["Due to close at 2:10 PM, in 4h 30m."]

    wait(4h + 35m)
    tab.type("Minutes ago: Head", "40")
    tab.click("Close the gate at Head")
    expect tab.is_visible("At 1:35 PM, this turn had 35m still to run.")
    tab.click("Cancel")
    expect tab.value("Minutes ago: Head") == "40" and credits() == [0, 0, 0]
    tab.click("Close the gate at Head")
    tab.click("Close it anyway")
    expect tab.is_visible("Closed. 4.42 ac-ft reached the gate.")
    expect not tab.has_text(css("body"), "may not have been saved")
  })
}

test "there's no warning within 15 minutes of the due time, or while the turn is on hold" {
  play(() => {
    (v, is_on_hold) = (valley(), each(false, true))
    v.ann.open()
    wait(1h)
    if is_on_hold { v.rider.send(Server.seasons.post_flow(0)) }
    wait(4h + 5m)
    tab = v.ann.client.open_tab("/")
    tab.type("Minutes ago: Head", "20")
    tab.click("Close the gate at Head")
    expect credits()[0] == if is_on_hold { 1.00 } else { 4.75 }
  })
}

// Head shuts after this long, the rider posts this flow a minute later, and she reports 20 minutes
// after she shut.
fn closed_before_reading(ran_for: Duration, flow: Flow) -> BrowserTab {
  v = valley()
  v.ann.open()
  wait(ran_for + 1m)
  v.rider.send(Server.seasons.post_flow(flow))
  wait(19m)
  tab = v.ann.client.open_tab("/")
  tab.type("Minutes ago: Head", "20")
  tab.click("Close the gate at Head")
  tab
}

test "a drop in the flow after the gate closed doesn't bring a warning" {
  play(() => {
    tab = closed_before_reading(4h + 50m, 0.5)
    expect tab.is_visible("Closed. 4.83 ac-ft reached the gate.") and credits() == [4.83, 0, 0]
  })
}

test "a flow that stops after the gate closed doesn't hide the warning" {
  play(() => {
    tab = closed_before_reading(1h + 50m, 0)
    expect tab.is_visible("At 10:50 AM, this turn had 3h 10m still to run.")
  })
}

test "a cut after the gate closed does count towards the warning" {
  play(() => {
    v = valley()
    v.ann.open()
    wait(2h)
    v.rider.send(supply_change(100, 3))
    wait(10m)
    tab = v.ann.client.open_tab("/")
    expect tab.has_text(css(".running-card"), "of 0.75 ac-ft")
    tab.type("Minutes ago: Head", "20")
    tab.click("Close the gate at Head")
    expect tab.is_visible("Closed. 1.83 ac-ft reached the gate.") and credits() == [1.83, 0, 0]
  })
}

type UpToThirty = Int where 1 <= it <= 30

fn post_tenths(v: Valley, tenths: u8?) {
  v.rider.send(Server.seasons.post_flow(Tenths.units(tenths else 0)))
}

// The earlier reading may be from the very minute that the gate closed.
test "a late closing is warned about by what the board said as the gate closed" (
  supply: SupplyUpTo40,
  earlier: (u8, u8?, u8),
  later: [(UpToThirty, u8?); 2],
) {
  set_time_limit(120s)
  play(() => {
    v = valley(supply: supply)
    v.ann.open()
    wait(1m * earlier.0)
    post_tenths(v, earlier.1)
    wait(1m * earlier.2)
    left = due_after().map(due => due - 1m * (Int(earlier.0) + earlier.2))

    for (minutes, tenths) in later {
      wait(1m * minutes)
      post_tenths(v, tenths)
    }

    tab = v.ann.client.open_tab("/")
    tab.type("Minutes ago: Head", "{later[0].0 + later[1].0}")
    tab.click("Close the gate at Head")
    warned =
      tab.screen().cut_text("this turn had ").1.map(it => duration_of(it.cut_text(" still").0))
    expect warned == if left is some(time) and time > 15m { left } else { none }
    expect (ditch_shown().running is none) == (warned is none)
  })
}

test "a closing from before the opening is refused, and can be mended" {
  play(() => {
    v = valley()
    v.ann.open()
    wait(10m)
    (tab, field) = (v.ann.client.open_tab(each("/", "/gates/{v.ann.farm_id}")), "Minutes ago: Head")
    tab.type(field, "11")
    tab.click("Close the gate at Head")
    expect tab.texts(css(".field-error"))
      == ["A gate can't close before it opened. Enter no more than 10 minutes."]
    expect tab.value(field) == "11" and ditch_shown().running is not none

    tab.type(field, "10")
    tab.click("Close the gate at Head")
    tab.click("Close it anyway")
    expect tab.is_visible("Closed. 0.00 ac-ft reached the gate.")
    expect tab.is_visible("Open the gate at Head") and tab.value(field) == "0"
  })
}

test "a late opening is told of the last turn before it's told of the season's start" {
  play(() => {
    v = valley()
    _ = v.cy.take_turn(4h)
    wait(10m)
    v.rider.send(new_season(ending: 1, name: "Fall"))
    wait(10m)
    tab = v.ann.client.open_tab("/")
    for (typed, told) in [
      ("30", "That's before the turn at Tail closed. Enter no more than 20 minutes."),
      ("20", "That's before this season started. Enter no more than 10 minutes."),
    ] {
      tab.type("Minutes ago: Head", typed)
      tab.click("Open the gate at Head")
      expect tab.texts(css(".field-error")) == [told]
    }

    tab.type("Minutes ago: Head", "10")
    tab.click("Open the gate at Head")
    expect tab.texts(css(".running-card dd"))[0] == "0.17 of 5.00 ac-ft"
  })
}

test "a late opening that a cut has overtaken says why, and keeps what was typed" {
  play(() => {
    tab = after_a_cut(4).ann.client.open_tab("/")
    tab.type("Minutes ago: Head", "60")
    tab.click("Open the gate at Head")
    expect tab.is_visible(too_late_for_cut) and tab.value("Minutes ago: Head") == "60"
    expect ditch_shown().running is none
  })
}

test "minutes that the rider typed for one farm aren't carried over to the next" {
  play(() => {
    v = valley()
    wait(1h)
    tab = v.rider.open_tab("/")
    tab.type("Minutes ago: Tail", "30")
    tab.click("Stand aside: Tail")
    expect tab.value("Minutes ago: Middle") == "0"
    tab.type("Minutes ago: Middle", "45")
    tab.click("Open the gate at Middle")
    expect tab.is_visible("Running since 9:15 AM")
  })
}

test "minutes that were never sent don't come back for a later report" {
  play(() => {
    v = valley()
    tab = v.ann.client.open_tab("/")
    tab.type("Minutes ago: Head", "30")
    _ = v.cy.take_turn(4h)
    if each(true, false) { tab.reload() }
    expect becomes_true(10s, () => tab.is_visible("Open the gate at Head"))
    expect tab.value("Minutes ago: Head") == "0"
  })
}

test "a grower whose late opening is beaten to it is still told why, once her form has gone" {
  play(() => {
    v = valley()
    wait(1h)
    tab = v.cy.client.open_tab("/")
    tab.type("Minutes ago: Tail", "30")
    tab.set_network(:late_request(each(10ms, 2s)))
    tab.click("Open the gate at Tail")
    v.ann.open()
    wait(10s)
    expect tab.texts(css("h1")) == ["Head has the water"]
    expect tab.is_visible("Head has the turn. Only one gate can be open at a time.")
  })
}

test "the board shows anyone when a late opening was reported, and so does the turn's page" {
  play(() => {
    v = valley()
    wait(40m)
    v.ann.open(minutes_ago: 30)
    (board, id) = (open_tab("/"), running_id())
    expect board.is_visible("Running since 9:10 AM")
    expect board.texts(css(".late-report")) == ["The opening was reported at 9:40 AM."]
    board.close()

    wait(14h + 30m)
    v.ann.close(minutes_ago: 20)
    expect v.bo.client.open_tab("/turns/{id}").texts(css("main > header p")) == [
      "Mar 1, 9:10 AM to 11:50 PM (14h 40m)",
      "The opening was reported at 9:40 AM.",
      "The closing was reported at Tue 12:10 AM.",
    ]
  })
}

test "a turn's page mentions only the report that was late, and the log doesn't mark it" {
  play(() => {
    v = valley()
    v.cy.open()
    wait(13h + 20m)
    tab = v.cy.client.open_tab("/")
    expect tab.count(css(".late-report")) == 0
    tab.type("Minutes ago: Tail", "20")
    tab.click("Close the gate at Tail")
    expect tab.texts(css(".sums.across dd")) == ["8.20", "4.80", "87.00", "100.00"]

    tab.click("Log")
    expect tab.texts(css("tbody td"))
      == ["Tail", "Mar 1, 9:00 AM", "13h", "8.20", "4.80", "As reported"]
    tab.click("Tail")
    expect tab.texts(css("main > header p"))
      == ["Mar 1, 9:00 AM to 10:00 PM (13h)", "The closing was reported at 10:20 PM."]
  })
}

test "the rider may report late for a grower, and no correction hides that" {
  play(() => {
    v = valley()
    v.cy.open()
    id = running_id()
    wait(13h + 20m)
    expect v.bo.client.send(Server.gates.close(v.cy.farm_id, id, 20)) fails e
      and e.message == "You can only report for your own gate."
    tab = v.rider.open_tab("/")
    tab.type("Minutes ago: Tail", "20")
    tab.click("Close the gate at Tail")
    expect credits() == [0, 0, 8.20]

    is_struck = each(false, true)
    shorter = TurnDetails { opened: at(9), closed: at(21) + 30m, is_struck }
    correct_as(v.rider, id, hours(9, 22), shorter)
    expect credits()[2] == if is_struck { 0 } else { 7.79 }
    tab.visit("/turns/{id}")
    expect tab.texts(css(".late-report")) == ["The closing was reported at 10:20 PM."]
  })
}
