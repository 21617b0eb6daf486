// A missed turn goes into the season that it was meant for, or nowhere.
import tasks
import test_tabs { BrowserTab, css }
import server/scenarios { TestClient, wait }
import ./helpers { Valley, hours, new_season, totals, valley }
import ./main { play }
import ./people { invited }
import ./turns

with scenarios, test_tabs

// Tail ran until 10 PM, and it's now 4 AM.
fn before_dawn() -> Valley {
  v = valley()
  _ = v.cy.take_turn(13h)
  wait(6h)
  v
}

fn type_middles_turn(tab: BrowserTab, v: Valley) {
  tab.type("Whose turn it was", v.bo.farm_id)
  tab.type("Gate opened", "2027-03-01T22:00")
  tab.type("Gate closed", "2027-03-02T03:00")
  tab.type("Why", "His phone was flat")
}

// How many turns each season's log has, oldest first.
fn turn_counts(rider: TestClient) -> List<Int> {
  seasons = rider.send(Server.turns.log(none))?.seasons.size else 0
  List.filled_by(seasons, i => rider.send(Server.turns.log(i + 1))?.turns.size else 0)
}

const season_is_over = "A new season has started, so this turn wasn't added. The season that it was meant for can no longer be corrected."

test "a missed turn that was begun in Summer is refused at every press once Fall has started" {
  set_time_limit(120s)
  play(() => {
    (v, (dee, _)) = (before_dawn(), invited("dee", :rider))
    tab = v.rider.open_tab(each("/turns", "/turns?season=1"))
    tab.click("Add a missed turn")
    type_middles_turn(tab, v)
    dee.send(new_season(ending: 1, name: "Fall"))
    for _ in 0..2 {
      wait(5s)
      tab.click("Add it to the log")
      expect turn_counts(dee) == [1, 0] and totals() == (0, 0, 100)
      expect tab.has_text(css("dialog"), season_is_over)
      expect ["Whose turn it was", "Gate opened", "Gate closed", "Why"].map(it => tab.value(it))
        == [v.bo.farm_id, "2027-03-01T22:00", "2027-03-02T03:00", "His phone was flat"]
    }

    tab.click("Cancel")
    tab.type("Season", "2")
    tab.click("Add a missed turn")
    type_middles_turn(tab, v)
    tab.click("Add it to the log")
    expect turn_counts(dee) == [1, 1] and totals() == (3.76, 1.24, 95.00)
  })
}

test "whenever the next season starts, a missed turn stays out of it" {
  set_time_limit(5m)
  play(() => {
    v = before_dawn()
    tab = v.rider.open_tab(each("/turns", "/turns?season=1"))
    steps = ["open the form", "type", "press"]
    (starts_before, is_offline) = (each(0..steps.size), each(false, true))
    for i, step in steps {
      // He opens the form on a page that still shows Summer. It may hear of Fall after that.
      if i == starts_before {
        if is_offline or i == 0 { tab.set_network(:offline) }
        v.rider.send(new_season(ending: 1, name: "Fall"))
        wait(5s)
      }

      match step {
        "open the form" => tab.click("Add a missed turn")
        "type" => type_middles_turn(tab, v)
        else => tab.click("Add it to the log")
      }

      tab.set_network(:ok)
      wait(30s)
    }

    expect turn_counts(v.rider) == [1, 0] and tab.has_text(css("dialog"), season_is_over)
  })
}

test "typing that the page has kept isn't put back in the next season's form" {
  set_time_limit(120s)
  play(() => {
    (v, is_reloaded) = (before_dawn(), each(true, false))
    tab = v.rider.open_tab("/turns")
    tab.click("Add a missed turn")
    type_middles_turn(tab, v)
    if not is_reloaded { tab.visit("/") }
    v.rider.send(new_season(ending: 1, name: "Fall"))
    if is_reloaded { tab.reload() } else { tab.back() }
    tab.click("Add a missed turn")
    expect tab.value("Gate opened") == "" and tab.value("Why") == ""
  })
}

test "a missed turn that comes together with a new season goes into the old one, or nowhere" {
  play(() => {
    v = before_dawn()
    changes = [
      v.rider.new_call(v.bo.missed_turn(hours(22, 27))),
      v.rider.new_call(new_season(ending: 1, name: "Fall")),
    ]

    simulate(only: [], () => {
      replies = tasks.map_index(2, i => changes[i].send())
      is_added = replies[0].status() == 200
      expect is_added or replies[0].contains("A new season has started")
      expect turn_counts(v.rider) == [if is_added { 2 } else { 1 }, 0] and totals() == (0, 0, 100)
    })
  })
}
