// These read the board back, and compare it with figures that were worked out by hand.
import test_tabs { BrowserTab, css, open_blank_tab, open_tab }
import server/scenarios { wait }
import ./account { signed_in }
import ./farms { FarmDetails }
import ./gates
import ./helpers {
  Valley, after_a_round, ditch_shown, new_season, running_id, supply_change, valley, widths,
}
import ./main { play }
import ./seasons { SeasonDetails }

with scenarios, test_tabs

test "a visitor sees the farms ranked by the part of their share that has reached them" {
  play(() => {
    _ = after_a_round()
    tab = open_tab("/")
    expect tab.texts(css(".standings b")) == ["Middle", "Head", "Tail"]
    expect tab.texts(css(".standings .percent")) == ["20.1%", "21.4%", "35.0%"]
    expect tab.texts(css(".received"))
      == ["9.40 of 46.80 ac-ft", "5.00 of 23.40 ac-ft", "8.20 of 23.40 ac-ft"]
    expect tab.has_text(css(".standings"), "the whole ditch, at 24.1%")

    // Middle needs 11h 39m for its ten acre-feet, and then Head needs 5h.
    expect tab.texts(css(".standings .turn")) == ["Called", "Wed 1:39 AM", "Wed 6:39 AM"]
  })
}

test "the season's water adds up, before and after a cut" {
  play(() => {
    (v, tab) = (after_a_round(), open_tab("/"))
    expect tab.texts(css(".season-water dd")) == ["22.60", "6.40", "71.00", "100.00"]

    v.rider.send(supply_change(100, 60, reason: "No snow."))
    wait(5s)
    expect tab.texts(css(".season-water dd")) == ["22.60", "6.40", "31.00", "60.00"]
    expect tab.texts(css(".received"))
      == ["9.40 of 26.80 ac-ft", "5.00 of 13.40 ac-ft", "8.20 of 13.40 ac-ft"]
    expect tab.texts(css(".notice")) == ["Cut from 100 to 60 on Mar 2, 2:00 PM. No snow."]
  })
}

test "the board lists each change of supply, newest first" {
  play(() => {
    v = valley()
    v.rider.send(supply_change(100, 60, reason: "No snow."))
    wait(1h)
    v.rider.send(supply_change(60, 1_200, reason: "Rain."))
    expect open_tab("/").texts(css(".notice")) == [
      "Raised from 60 to 1,200 on Mar 1, 10:00 AM. Rain.",
      "Cut from 100 to 60 on Mar 1, 9:00 AM. No snow.",
    ]
  })
}

test "the standings move while a gate is open, with nobody reporting" {
  play(() => {
    (v, tab) = (after_a_round(), open_tab("/"))
    v.bo.open()
    wait(1h)
    expect tab.texts(css(".standings b")) == ["Middle", "Head", "Tail"]
    expect tab.texts(css(".season-water dd")) == ["22.60", "7.40", "70.00", "100.00"]

    wait(2h)
    expect tab.texts(css(".standings b")) == ["Head", "Middle", "Tail"]
    expect tab.texts(css(".ditch .dial")) == ["1", "2", "3"]
    expect tab.texts(css(".standings .turn")) == ["Up next", "Running", "Wed 6:39 AM"]
    expect tab.texts(css(".season-water dd")) == ["24.48", "7.52", "68.00", "100.00"]
  })
}

test "each bar is as long as the figure that it stands for" {
  set_time_limit(120s)
  play(() => {
    v = valley()
    v.cy.open()
    wait(8h)
    tab = open_tab("/")
    expect widths(tab, ".running-card") == [82]             // 4.1 of 5 acre-feet
    expect widths(tab, ".next-card") == [9, 86, 6]          // 1h, 10h and 39m
    expect widths(tab, ".standings li:last-child") == [17]  // 4.1 of 24.03

    wait(5h)
    v.cy.close()
    expect widths(open_tab("/"), ".season-water") == [8, 5]
  })
}

// The x of the last point of the bright line.
fn water_front(tab: BrowserTab) -> Text {
  points = tab.attribute(css(".flowing"), "points") else return "nothing is flowing"
  Text((points.cut_last(' ').1 else points).cut(',').0)
}

test "the drawing lights the running gate, and the water works its way down to it" {
  play(() => {
    (v, tab) = (valley(), open_tab("/"))
    _ = v.ann.take_turn(5h)
    wait(5s)
    expect tab.texts(css(".ditch b")) == ["Head", "Middle", "Tail"]
    expect tab.texts(css(".ditch .dial")) == ["3", "2", "1"]
    expect tab.texts(css(".ditch li small")) == ["20.0%", "0.0%", "0.0%"]
    expect tab.count(css(".flowing")) == 0 and tab.count(css(".ditch [data-status=running]")) == 0

    // The gates are drawn at 32.33, 63.17 and 94. After two hours the water is six miles down.
    v.cy.open()
    wait(2h)
    expect tab.texts(css(".ditch [data-status=running] b")) == ["Tail"]
    expect water_front(tab) == "78.58"
    wait(2h)
    expect water_front(tab) == "94.00"
  })
}

test "before the season, the board says so" {
  play(() => {
    expect open_tab("/").is_visible("The season hasn't started yet.")
  })
}

test "the board copes with the largest ditch that the rider can set up" {
  set_time_limit(120s)
  play(() => {
    rider = signed_in("rider")
    ids = List.filled_by(40, i => rider.send(Server.farms.add(FarmDetails {
      name: "Farm {i}",
      miles: 25,
      shares: 10_000,
    })))

    rider.send(Server.seasons.start(0, SeasonDetails { name: "Flood", turn_size: 100 }, 100_000))
    rider.send(Server.seasons.post_flow(484))  // That's 40 acre-feet an hour.
    rider.send(Server.gates.open(ids[7]))
    wait(25h)

    // 1,000 have left, a third of that is still on its way, and half of the rest has seeped away.
    tab = open_tab("/")
    expect tab.texts(css(".season-water dd")) == ["333.33", "666.67", "99,000.00", "100,000.00"]
    expect tab.texts(css(".standings li:last-child .received")) == ["333.33 of 2,483.33 ac-ft"]
  })
}

// The narrowest stretch of ditch that shows between one gate and the next, in pixels.
fn least_gap(tab: BrowserTab) -> F64 {
  dials = tab.bounding_boxes(css(".ditch .dial"))
  var least = 10_000.0
  for i in 1..dials.size {
    least = min(least, dials[i].x - dials[i - 1].x - dials[i - 1].width)
  }

  least
}

test "however many gates there are, the ditch shows between them on any screen" {
  set_time_limit(120s)
  play(() => {
    (rider, count) = (signed_in("rider"), each(12, 25, 40))
    for i in 0..count {
      _ = rider.send(Server.farms.add(FarmDetails { name: "Farm {i}", miles: 5, shares: 1 }))
    }

    rider.send(new_season())
    tab = open_tab("/")
    expect tab.count(css(".ditch .dial")) == count
    for width in [390, 900, 1280, 1920] {
      tab.resize(width, 900)
      expect least_gap(tab) >= 8.0
    }
  })
}

// ## Keeping the lit gate in view

// Tail is still the last gate, with this many more between it and Middle.
fn crowded_valley(more: Int) -> Valley {
  v = valley()
  for i in 0..more {
    _ = v.rider.send(Server.farms.add(FarmDetails { name: "Farm {i}", miles: 5, shares: 10 }))
  }

  v
}

fn board_at(width: Int, height: Int) -> BrowserTab {
  tab = open_blank_tab()
  tab.resize(width, height)
  tab.visit("/")
  tab
}

const lit_gate = ".ditch [data-status=running] .dial"

// Whether all of it is within the part of the drawing that shows.
fn is_in_view(tab: BrowserTab, selector: Str) -> Bool {
  (frame, box) = (tab.bounding_box(css(".ditch-scroller")), tab.bounding_box(css(selector)))
  frame.x <= box.x and box.x + box.width <= frame.x + frame.width
}

test "a visitor sees the last of 40 gates lit, and isn't pulled back once she has scrolled away" {
  set_time_limit(120s)
  play(() => {
    (v, (width, height)) = (crowded_valley(37), each((1280, 800), (360, 740)))
    v.cy.open()
    tab = board_at(width, height)
    expect is_in_view(tab, lit_gate) and not is_in_view(tab, ".headgate")

    tab.scroll_by(css(".ditch-scroller"), -2000.0, 0.0)
    wait(2m)
    v.rider.send(Server.seasons.post_flow(6))
    wait(3m)
    expect tab.is_visible("6.0 cfs") and is_in_view(tab, ".headgate")
  })
}

test "whichever gate opens comes into view, on any screen, and the page stays where it is" {
  set_time_limit(5m)
  play(() => {
    (v, width) = (crowded_valley(each(6, 7, 37)), each(320, 900))
    tab = board_at(width, 160)  // The gates are below the foot of this window.
    top = tab.bounding_box(css("main")).y

    // The turns take no time, so the farms stay level. They go to and fro along the ditch.
    gates = ditch_shown().gates.sorted_by(gate => gate.miles)
    for i in [gates.size - 1, 0, gates.size / 2, 1, gates.size - 2] {
      v.rider.send(Server.gates.open(gates[i].id))
      wait(3s)
      expect tab.texts(css("h1")) == ["{gates[i].name} has the water"] and is_in_view(tab, lit_gate)
      expect tab.bounding_box(css("main")).y == top and tab.bounding_box(css(lit_gate)).y > 160.0
      _ = v.rider.send(Server.gates.close(gates[i].id, running_id()))
    }

    tab.scroll_by(css("html"), 0.0, 600.0)
    v.ann.open()
    wait(3s)
    expect is_in_view(tab, lit_gate) and tab.bounding_box(css(lit_gate)).y < 0.0
  })
}

test "the lit gate is in view when she comes back to the board from another screen" {
  set_time_limit(120s)
  play(() => {
    crowded_valley(37).cy.open()
    tab = board_at(360, 740)
    tab.click("Sign in")
    if each(true, false) { tab.back() } else { tab.click("Whose Water Is Next") }
    expect is_in_view(tab, lit_gate)
  })
}
