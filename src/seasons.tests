import tasks
import test_tabs { BrowserTab, css }
import server/scenarios { anonymous, move_clock, wait }
import ../share/fixtures { acre_foot }
import ./account { joined, signed_in }
import ./helpers { correct_as, deliveries, ditch_shown, hours, new_season, supply_change, valley }
import ./main { play }
import ./people { invited }
import ./board
import ./turns

test "there's no board until the rider starts a season" with scenarios {
  play(() => {
    rider = signed_in("rider")
    expect anonymous().send(Server.board.current()) is none
    expect rider.send(Server.seasons.post_flow(12.1)) fails e
      and e.message == "The season hasn't started yet."
    rider.send(new_season())
    expect ditch_shown().books == Books { supply: 100 * acre_foot }
    expect rider.send(new_season(supply: 200)) fails e
      and e.message == "Someone has just started a new season."
  })
}

test "the latest reading is the flow, and a slip is replaced within the minute" with scenarios {
  play(() => {
    rider = signed_in("rider")
    rider.send(new_season())
    rider.send(Server.seasons.post_flow(10))
    wait(1h)
    rider.send(Server.seasons.post_flow(121))
    rider.send(Server.seasons.post_flow(12.1))
    expect ditch_shown().flow() == 12.1
    desk = rider.send(Server.seasons.desk()) else panic("it has started")
    expect desk.latest_readings.map(it => "{it.flow}") == ["12.1", "10.0"]
  })
}

test "after the clock is set back, a reading doesn't change a finished turn's flow" with scenarios {
  play(() => {
    v = valley()
    id = v.ann.take_turn(3h)
    move_clock(-2h)
    v.rider.send(Server.seasons.post_flow(24.2))
    move_clock(2h)
    correct_as(v.rider, id, hours(9, 12), hours(9, 11))
    expect deliveries() == [2 * acre_foot, 0, 0] and ditch_shown().flow() == 24.2
  })
}

test "after the clock is set back, the newest reading is still the flow" with scenarios {
  play(() => {
    v = valley()
    move_clock(2h)
    v.rider.send(Server.seasons.post_flow(50))
    move_clock(-1h)
    v.rider.send(Server.seasons.post_flow(24.2))
    expect ditch_shown().flow() == 24.2
    _ = v.ann.take_turn(3h)
    expect deliveries() == [6 * acre_foot, 0, 0]
  })
}

test "a change to the supply is announced, and isn't made from a stale screen" with scenarios {
  play(() => {
    rider = signed_in("rider")
    rider.send(new_season())
    rider.send(supply_change(100, 80, reason: "No snow"))
    expect rider.send(supply_change(100, 90)) fails e
      and e.message.contains("Someone has just changed the supply")
    board = anonymous().send(Server.board.current()) else panic("it has started")
    expect board.ditch.books.supply == 80 * acre_foot
    expect board.supply_notices.map(it => (it.was, it.supply, it.reason)) == [(100, 80, "No snow")]
  })
}

test "a cut that comes together with a new season is made in the old one, or not at all"
    with scenarios {
  play(() => {
    rider = signed_in("rider")
    rider.send(new_season())
    changes = [rider.new_call(supply_change(100, 40)), rider.new_call(new_season(ending: 1))]

    simulate(only: [], () => {
      replies = tasks.map_index(2, i => changes[i].send())
      is_cut = replies[0].status() == 200
      expect is_cut or replies[0].contains("A new season has started")
      expect replies[1].status() == 200 and supply_and_notices() == (100, 0)
      expect rider.send(Server.turns.log(1))?.books.supply
        == acre_foot * if is_cut { 40 } else { 100 }
    })
  })
}

test "a grower can't post the flow, or touch the supply or the season" with scenarios {
  play(() => {
    signed_in("rider").send(new_season())
    (ann, details) = (joined("ann"), SeasonDetails { name: "Summer 2027" })
    expect ann.send(Server.seasons.post_flow(1)) fails e and e.kind is :forbidden
    expect ann.send(supply_change(100, 900)) fails e and e.kind is :forbidden
    expect ann.send(Server.seasons.update(1, Edit.of(details, details))) fails e
      and e.kind is :forbidden
    expect ann.send(new_season(ending: 1, supply: 900)) fails e and e.kind is :forbidden
  })
}

// ## Through the page

test "a new rider starts a season, and posts the first flow" with scenarios, test_tabs {
  play(() => {
    tab = signed_in("rider").open_tab("/")
    tab.click("Set up the ditch")
    tab.type("The new season's name", "Summer 2027")
    tab.type("Supply, in acre-feet", "1200")
    tab.click("Start the season")
    expect tab.is_visible("Supply: 1,200 acre-feet")
    expect tab.is_visible("No gate can open until you've posted a flow.")

    tab.type("Flow, in cfs", "900")
    tab.click("Post the reading")
    expect tab.is_visible("Enter a flow from 0 to 500 cfs.")
    tab.type("Flow, in cfs", "9.5")
    tab.click("Post the reading")
    expect tab.texts(css(".readings b")) == ["9.5 cfs"]
    tab.click("Board")
    expect tab.is_visible("There are no farms on the ditch yet") and tab.is_visible("9.5 cfs")
  })
}

test "a new rider loads the sample, and lands on its board" with scenarios, test_tabs {
  play(() => {
    tab = signed_in("rider").open_tab("/desk")
    tab.click("Load the sample season")
    expect tab.is_visible("Last Chance Farm has the water") and tab.count(css(".standings li")) == 9
  })
}

test "the rider cuts the supply, but not below what has gone" with scenarios, test_tabs {
  play(() => {
    v = valley()
    _ = v.ann.take_turn(5h)
    tab = v.rider.open_tab("/desk")
    tab.type("New supply, in acre-feet", "4")
    tab.type("Why it has changed", "No snow")
    tab.click("Change the supply")
    expect tab.has_text(css("main"), "The least that it can be is 5 acre-feet.")
    tab.type("New supply, in acre-feet", "40")
    tab.click("Change the supply")
    expect tab.is_visible("Supply: 40 acre-feet")
  })
}

test "the rider shortens the turns, and later starts another season" with scenarios, test_tabs {
  play(() => {
    tab = valley().rider.open_tab("/desk")
    tab.type("Acre-feet a share, in each turn", "0.25")
    tab.click("Save")
    expect ditch_shown().turn_per_share == acre_foot / 4

    tab.click("End it and start another…")
    tab.type("The new season's name", "Fall")
    tab.type("Supply, in acre-feet", "30")
    tab.click("Start the season")
    expect tab.value("Name") == "Fall" and tab.is_visible("Supply: 30 acre-feet")
  })
}

const catching = "The next gate catches the water left in the ditch"

test "the box for catching is unticked at first, and holds for one season"
    with scenarios, test_tabs {
  set_time_limit(120s)
  play(() => {
    tab = valley().rider.open_tab("/desk")
    for is_ticked in [true, false] {
      tab.click("End it and start another…")
      expect not tab.is_checked(catching)
      if is_ticked { tab.click(catching) }
      tab.type("The new season's name", "Fall")
      tab.type("Supply, in acre-feet", "30")
      tab.click("Start the season")
      tab.type("Name", "Autumn")
      tab.click("Save")
      expect tab.is_visible("{catching}.") == is_ticked
      tab.click("Board")
      expect tab.is_visible("Autumn") and tab.is_visible("{catching}.") == is_ticked
      tab.click("Desk")
    }
  })
}

fn type_cut(tab: BrowserTab) {
  tab.type("New supply, in acre-feet", "40")
  tab.type("Why it has changed", "No snow")
}

fn start_by_form(tab: BrowserTab, supply: Supply) {
  tab.click("End it and start another…")
  tab.type("The new season's name", "Summer 2027")
  tab.type("Supply, in acre-feet", "{supply}")
  tab.click("Start the season")
}

// The supply in acre-feet, and how many notices of a change the board has.
fn supply_and_notices() -> (Int, Int) {
  board = anonymous().send(Server.board.current()) else panic("it has started")
  (board.ditch.books.supply / acre_foot, board.supply_notices.size)
}

test "a cut that was meant for the old season doesn't land on the new one"
    with scenarios, test_tabs {
  play(() => {
    (tab, (dee, _)) = (valley().rider.open_tab("/desk"), invited("dee", :rider))
    type_cut(tab)
    dee.send(new_season(ending: 1))
    wait(5s)
    tab.click("Change the supply")
    expect supply_and_notices() == (100, 0)
    expect tab.has_text(css("main"), "A new season has started")

    type_cut(tab)
    tab.click("Change the supply")
    expect supply_and_notices() == (40, 1)
  })
}

test "however a cut outlives its season, it's refused once, and can then be made in the new one"
    with scenarios, test_tabs {
  set_time_limit(5m)
  play(() => {
    (v, supply, seasons) = (valley(), each(100, 50), each(1, 2))
    how = each("the page follows", "it's on its way", "he starts it himself")
    tab = v.rider.open_tab("/desk")
    type_cut(tab)
    if how == "it's on its way" {
      tab.set_network(:offline)
      tab.click("Change the supply")
    }

    for ending in 1..=seasons {
      if how == "he starts it himself" {
        start_by_form(tab, supply)
      } else {
        v.rider.send(new_season(ending: ending, supply: supply))
      }
    }

    tab.set_network(:ok)
    wait(30s)
    if how != "it's on its way" { tab.click("Change the supply") }
    expect supply_and_notices() == (supply, 0)
      and tab.has_text(css("main"), "A new season has started")
    tab.click("Change the supply")
    expect supply_and_notices() == (40, 1)

    type_cut(tab)
    tab.type("New supply, in acre-feet", "30")
    tab.click("Change the supply")
    expect supply_and_notices() == (30, 2)
  })
}

test "being told of one new season doesn't let a cut into the one after" with scenarios, test_tabs {
  play(() => {
    v = valley()
    tab = v.rider.open_tab("/desk")
    type_cut(tab)
    for ending in 1..=2 {
      v.rider.send(new_season(ending: ending))
      wait(5s)
      tab.click("Change the supply")
      expect supply_and_notices() == (100, 0)
    }
  })
}

test "another rider's cut still stops his once, even after a new season has"
    with scenarios, test_tabs {
  play(() => {
    (v, season) = (valley(), each(1, 2))
    tab = v.rider.open_tab("/desk")
    type_cut(tab)
    if season == 2 {
      v.rider.send(new_season(ending: 1))
      tab.click("Change the supply")
    }

    v.rider.send(supply_change(100, 80, season: season))
    wait(5s)
    tab.click("Change the supply")
    expect supply_and_notices() == (80, 1)
    tab.click("Change the supply")
    expect supply_and_notices() == (40, 2)
  })
}

test "a cut that the page has kept is put back only in its own season" with scenarios, test_tabs {
  play(() => {
    (v, is_new_season, is_reloaded) = (valley(), each(true, false), each(true, false))
    tab = v.rider.open_tab("/desk")
    type_cut(tab)
    if not is_reloaded { tab.click("Board") }
    if is_new_season { v.rider.send(new_season(ending: 1)) }
    wait(5s)
    if is_reloaded { tab.reload() } else { tab.back() }
    tab.click("Change the supply")
    expect supply_and_notices() == if is_new_season { (100, 0) } else { (40, 1) }
  })
}

test "a cut that's begun after the new season started goes straight through"
    with scenarios, test_tabs {
  play(() => {
    v = valley()
    tab = v.rider.open_tab("/desk")
    type_cut(tab)
    tab.click("Change the supply")
    if each(true, false) {
      start_by_form(tab, 40)
    } else {
      v.rider.send(new_season(ending: 1, supply: 40))
    }

    wait(5s)
    type_cut(tab)
    tab.type("New supply, in acre-feet", "30")
    tab.click("Change the supply")
    expect supply_and_notices() == (30, 1)
  })
}

test "a turn size that was meant for the old season doesn't land on the new one"
    with scenarios, test_tabs {
  play(() => {
    v = valley()
    tab = v.rider.open_tab("/desk")
    tab.type("Acre-feet a share, in each turn", "0.25")
    tab.set_network(:offline)
    tab.click("Save")
    v.rider.send(new_season(ending: 1))
    tab.set_network(:ok)
    wait(30s)
    expect ditch_shown().turn_per_share == acre_foot / 2
    expect tab.screen().contains("A new season has started")
  })
}

test "a grower isn't offered the desk, and is refused at its address" with scenarios, test_tabs {
  play(() => {
    tab = valley().ann.client.open_tab("/")
    expect not tab.is_visible("Desk")
    tab.visit("/desk")
    expect tab.is_visible("You don't have permission to do that.")
  })
}
