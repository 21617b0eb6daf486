// What the pages say about the water that's caught.
import test_tabs { BrowserTab, css }
import server/scenarios { wait }
import ./catches { closed_earlier }
import ./corrections { correct_as, hours }
import ./helpers { valley }
import ./main { play }

with scenarios, test_tabs

// Each line of a card's figures, as "label: figure".
fn sums(tab: BrowserTab, card: Str) -> List<Text> {
  (labels, figures) = (tab.texts(css("{card} dt")), tab.texts(css("{card} dd")))
  List.filled_by(labels.size, i => "{labels[i]}: {figures[i]}")
}

test "a turn's page says what it caught and what the next turn caught, and adds up" {
  set_time_limit(120s)
  play(() => {
    v = valley(is_catching: true)
    (tails, middles) = (v.cy.take_turn(13h), v.bo.take_turn(10h))
    tab = v.ann.client.open_tab("/turns/{tails}")
    expect sums(tab, ".turn-water") == [
      "Reached the gate: 8.20",
      "Seeped away over 9.0 miles: 1.80",
      "Lost to 3h of travel: 2.00",
      "Caught by Middle, in the next turn: 1.00",
      "Left the headgate, in acre-feet: 13.00",
    ]

    tab.visit("/turns/{middles}")
    expect sums(tab, ".turn-water") == [
      "Reached the gate: 9.40",
      "Seeped away over 3.0 miles: 0.60",
      "Lost to 1h of travel: 1.00",
      "In all, in acre-feet: 11.00",
      "Left the headgate: 10.00",
      "Caught from Tail, before seepage: 1.00",
    ]
  })
}

test "the log counts as lost only what nobody caught" {
  set_time_limit(120s)
  play(() => {
    v = valley(is_catching: true)
    _ = (v.cy.take_turn(13h), v.ann.take_turn(0m), v.bo.take_turn(10h))
    tab = v.ann.client.open_tab("/turns")
    expect tab.is_visible("3 finished turns: 17.60 ac-ft delivered, and 5.40 lost")
    expect tab.texts(css("tbody td")).chunks(6).map(cells => "{cells[0]} {cells[3]} {cells[4]}")
      == ["Middle 9.40 1.60", "Head 0.00 0.00", "Tail 8.20 3.80"]
  })
}

test "a turn whose catch was changed by another's correction says whose, why, and what it had" {
  play(() => {
    v = valley(is_catching: true)
    (tails, middles) = (v.cy.take_turn(13h), v.bo.take_turn(10h))
    correct_as(v.rider, tails, hours(9, 22), closed_earlier())
    tab = v.bo.client.open_tab("/turns/{middles}")
    expect tab.texts(css(".turn-water dd")) == ["8.93", "0.57", "1.00", "10.50", "10.00", "0.50"]
    expect tab.has_text(css(".corrections"), "The gate log says so")
    expect tab.texts(css(".corrections small")) == [
      "Ditch rider, Mar 2, 8:00 AM",
      "A change to a turn at Tail changed what this one caught.",
      "Before: Mar 1, 10:00 PM to Tue 8:00 AM (10h), with 9.40 ac-ft delivered.",
    ]
  })
}
