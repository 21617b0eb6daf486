// Late reports are made, and seen, through the pages.
import test_tabs { css }
import server/scenarios { becomes_true, wait }
import ./catches { credits, so_far }
import ./helpers { ditch_shown, valley }
import ./main { play }
import ./seasons

with scenarios, test_tabs

test "the minutes have to be a whole number from 0 to 60, and start at 0 for each report" {
  play(() => {
    v = valley()
    wait(2h)
    (tab, field) = (v.ann.client.open_tab("/"), "Minutes ago: Head")
    expect tab.value(field) == "0"
    for typed in ["61", "-1", "−1", "1.5", "soon"] {
      tab.type(field, typed)
      tab.click("Open the gate at Head")
      expect tab.has_text(css(".field-error"), "Enter a whole number")
      expect tab.value(field) == typed and ditch_shown().running is none
    }

    tab.type(field, "")
    tab.click("Open the gate at Head")
    expect tab.texts(css(".field-error")) == ["This is required."]

    tab.type(field, "60")
    tab.click("Open the gate at Head")
    expect tab.is_visible("Running since 10:00 AM") and so_far() == (0, 1.00)
    expect tab.value(field) == "0"
  })
}

test "the warning about closing early goes by the minute that the gate closed" {
  play(() => {
    v = valley()
    wait(40m)
    tab = v.ann.client.open_tab("/")
    tab.type("Minutes ago: Head", "30")
    tab.click("Open the gate at Head")
    expect tab.is_visible("Running since 9:10 AM")
    expect tab.texts(css(".running-card dd"))[0] == "0.50 of 5.00 ac-ft"
    expect tab.texts(css(".own-gate p > span")) == ["Due to close at 2:10 PM, in 4h 30m."]

    wait(4h + 35m)
    tab.type("Minutes ago: Head", "40")
    tab.click("Close the gate at Head")
    expect tab.is_visible("At 1:35 PM, this turn had 35m still to run.")
    tab.click("Cancel")
    expect tab.value("Minutes ago: Head") == "40" and credits() == [0, 0, 0]
    tab.click("Close the gate at Head")
    tab.click("Close it anyway")
    expect tab.is_visible("Closed. 4.42 ac-ft reached the gate.")
    expect not tab.has_text(css("body"), "may not have been saved")
  })
}

test "there's no warning within 15 minutes of the due time, or while the turn is on hold" {
  play(() => {
    (v, is_on_hold) = (valley(), each(false, true))
    v.ann.open()
    wait(1h)
    if is_on_hold { v.rider.send(Server.seasons.post_flow(0)) }
    wait(4h + 5m)
    tab = v.ann.client.open_tab("/")
    tab.type("Minutes ago: Head", "20")
    tab.click("Close the gate at Head")
    expect credits()[0] == if is_on_hold { 1.00 } else { 4.75 }
  })
}

test "a closing from before the opening is refused, and can be mended" {
  play(() => {
    v = valley()
    v.ann.open()
    wait(10m)
    (tab, field) = (v.ann.client.open_tab(each("/", "/gates/{v.ann.farm_id}")), "Minutes ago: Head")
    tab.type(field, "11")
    tab.click("Close the gate at Head")
    expect tab.texts(css(".field-error"))
      == ["A gate can't close before it opened. Enter no more than 10 minutes."]
    expect tab.value(field) == "11" and ditch_shown().running is not none

    tab.type(field, "10")
    tab.click("Close the gate at Head")
    tab.click("Close it anyway")
    expect tab.is_visible("Closed. 0.00 ac-ft reached the gate.")
    expect tab.is_visible("Open the gate at Head") and tab.value(field) == "0"
  })
}

test "minutes that the rider typed for one farm aren't carried over to the next" {
  play(() => {
    v = valley()
    wait(1h)
    tab = v.rider.open_tab("/")
    tab.type("Minutes ago: Tail", "30")
    tab.click("Stand aside: Tail")
    expect tab.value("Minutes ago: Middle") == "0"
    tab.type("Minutes ago: Middle", "45")
    tab.click("Open the gate at Middle")
    expect tab.is_visible("Running since 9:15 AM")
  })
}

test "minutes that were never sent don't come back for a later report" {
  play(() => {
    v = valley()
    tab = v.ann.client.open_tab("/")
    tab.type("Minutes ago: Head", "30")
    _ = v.cy.take_turn(4h)
    if each(true, false) { tab.reload() }
    expect becomes_true(10s, () => tab.is_visible("Open the gate at Head"))
    expect tab.value("Minutes ago: Head") == "0"
  })
}

test "a grower whose late opening is beaten to it is still told why, once her form has gone" {
  play(() => {
    v = valley()
    wait(1h)
    tab = v.cy.client.open_tab("/")
    tab.type("Minutes ago: Tail", "30")
    tab.set_network(:late_request(each(10ms, 2s)))
    tab.click("Open the gate at Tail")
    v.ann.open()
    wait(10s)
    expect tab.texts(css("h1")) == ["Head has the water"]
    expect tab.is_visible("Head has the turn. Only one gate can be open at a time.")
  })
}
