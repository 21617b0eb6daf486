// A farm's page explains the turn that the farm really has, or would get by opening now.
import test_tabs { BrowserTab, css }
import server/scenarios { wait }
import ../share/fixtures { acre_foot }
import ../share/plan
import ../share/units { Miles, Tenths }
import ./helpers {
  SupplyUpTo40, comparison, ditch_shown, due_after, duration_of, grower_of, page_of, sums,
  supply_change, valley,
}
import ./main { play }
import ./seasons

with scenarios, test_tabs

test "a running turn is explained by the readings during it" {
  play(() => {
    v = valley()
    v.cy.open()
    wait(6h)
    v.rider.send(Server.seasons.post_flow(6))
    tab = page_of(v.cy)
    expect tab.is_visible("Due to close at 6:12 PM, in 3h 12m.")
    expect tab.texts(css(".why h2")) == ["Why the turn takes 9h 12m"]
    expect tab.has_text(css(".why"), "at flows of 6.0 to 12.1 cfs")
    expect sums(tab, ".why") == [
      "Travel to the gate: 3h",
      "Watering: 5h",
      "Making up for seepage: 1h 12m",
      "A turn of 5.00 ac-ft: 9h 12m",
    ]

    expect comparison(tab) == ["Head: 5h", "Middle: 6h 20m", "Tail: 9h 12m"]
  })
}

test "a running turn is explained by its catch and a later reading together" {
  play(() => {
    v = valley(is_catching: true)
    _ = v.cy.take_turn(13h)
    v.bo.open()
    wait(4h)
    v.rider.send(Server.seasons.post_flow(6))
    tab = page_of(v.bo)
    expect tab.is_visible("Due to close at 2:23 PM, in 12h 23m.")
    expect sums(tab, ".why") == [
      "Travel to the gate: 1h",
      "Watering: 16h 6m",
      "Making up for seepage: 1h 18m",
      "Saved by catching 1.00 ac-ft: −2h 1m",
      "A turn of 10.00 ac-ft: 16h 23m",
    ]

    expect comparison(tab) == ["Head: 16h 6m", "Middle: 16h 23m", "Tail: 17h 29m"]
  })
}

test "a turn that's on hold has no length" {
  play(() => {
    v = valley()
    v.cy.open()
    wait(1h)
    v.rider.send(Server.seasons.post_flow(0))
    tab = page_of(v.cy)
    expect tab.is_visible("The flow has stopped, so this turn is on hold.")
    expect tab.count(css(".why")) == 0 and comparison(tab) == []
  })
}

test "a turn whose water has all left is still explained once the flow stops" {
  play(() => {
    v = valley()
    v.bo.open()
    wait(11h)
    v.rider.send(Server.seasons.post_flow(0))
    tab = page_of(v.bo)
    expect tab.is_visible("Due to close at 8:39 PM, in 39m.")
    expect tab.texts(css(".why dd")) == ["1h", "10h", "39m", "11h 39m"]
    expect tab.has_text(css(".why"), "at 12.1 cfs")
    expect comparison(tab) == ["Head: 10h", "Middle: 11h 39m", "Tail: On hold"]
  })
}

test "a running turn is explained by its own distance, though the farm has been moved" {
  play(() => {
    v = valley()
    v.cy.open()
    wait(1h)
    v.move_gate(v.cy, 1)
    tab = page_of(v.cy)
    expect tab.is_visible("Due to close at 6:06 PM, in 8h 6m.")
    expect tab.texts(css(".why h2")) == ["Why the turn takes 9h 6m"]
    expect tab.has_text(
      css(".why"),
      "This turn is measured at 9.0 miles below the headgate. Water takes 3h to get here, and 18.0% of it seeps away.",
    )
    expect tab.texts(css(".why dd")) == ["3h", "5h", "1h 6m", "9h 6m"]
    expect comparison(tab) == ["Head: 5h", "Middle: 6h 20m", "Tail: 9h 6m"]
  })
}

test "a called farm's page explains what it gets by opening now, though others are level with it" {
  play(() => {
    v = valley(supply: 5, is_catching: true)
    _ = grower_of(v.rider, "di", "Far", 8, 10)
    tab = page_of(v.bo)
    expect tab.texts(css(".why h2")) == ["Why the turn takes 3h 8m"]
    before = sums(tab, ".why")
    expect before.last() == "A turn of 2.00 ac-ft: 3h 8m"

    tab.click("Open the gate at Middle")
    expect tab.is_visible("Due to close at 12:08 PM, in 3h 8m.") and sums(tab, ".why") == before
  })
}

// ## Whatever happens before and during a turn

// The heading, the parts and the comparison all have to come to the time from opening to due.
fn expect_explained_to_due_time(tab: BrowserTab) {
  shown = ditch_shown()
  has_goal = plan.running_goal(shown, shown.running else panic("a gate is open")) > 0
  (due, parts) = (due_after(), tab.texts(css(".why dd")))
  if due is none or not has_goal {
    expect parts == [] and comparison(tab) == []
    return
  }

  total = parts.last() else panic("a turn that's due is explained")
  expect duration_of(total) == due and tab.texts(css(".why h2")) == ["Why the turn takes {total}"]
  expect parts[..parts.size - 1].sum(part => duration_of(part).ms()) == duration_of(total).ms()
  expect tab.texts(css(".comparison [aria-current] > span")) == [total]
  expect comparison(tab).size == 3
}

type Meanwhile =
  | flow_changes(tenths: u8)
  | flow_stops
  | farm_moves(Miles)
  | supply_changes(SupplyUpTo40)

test "a called farm gets the turn that's explained, which then always ends at its due time" (
  supply: SupplyUpTo40,
  is_catching: Bool,
  earlier_minutes: u8,
  pick: u8,
  changes: [(u8, Meanwhile); 3],
) {
  set_time_limit(5m)
  play(() => {
    v = valley(supply: supply, is_catching: is_catching)
    _ = v.cy.take_turn(1m * min(Int(earlier_minutes), 59 * supply))
    shown = ditch_shown()
    called = [v.ann, v.bo, v.cy].filter(
      it => shown.gate(it.farm_id) is some(gate) and shown.is_called(gate)
    )
    grower = called[Int(pick) % called.size]
    tab = page_of(grower)
    promised = (sums(tab, ".why"), comparison(tab))
    grower.open()
    wait(2s)
    expect tab.count(css("[aria-label^=Close]")) == 1
    expect (sums(tab, ".why"), comparison(tab)) == promised
    tab.close()

    for (minutes, meanwhile) in changes {
      wait(1m * minutes)
      match meanwhile {
        :flow_changes(tenths) => v.rider.send(Server.seasons.post_flow(Tenths.units(Int(tenths))))
        :flow_stops => v.rider.send(Server.seasons.post_flow(0))
        :farm_moves(miles) => v.move_gate(grower, miles)
        :supply_changes(to) => {
          was = ditch_shown().books.supply / acre_foot
          expect v.rider.post_call(supply_change(was, to)).status() is 200 | 400
        }
      }

      // A tab that's left open would be drawn again in each of those minutes, which is slow.
      reopened = page_of(grower)
      expect_explained_to_due_time(reopened)
      reopened.close()
    }
  })
}
