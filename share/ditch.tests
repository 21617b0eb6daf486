import ./fixtures { acre_foot, ditch_of, gate }

fn called(ditch: Ditch) -> List<Text> {
  ditch.ranked().filter(it => ditch.is_called(it)).map(it => it.id)
}

test "farms are ranked by the part of their share, and not by the water that they've had" {
  ditch = ditch_of([gate("small", 1, 5, 4), gate("big", 2, 20, 10), gate("middle", 3, 10, 6)])
  expect ditch.ranked().map(it => it.id) == ["big", "middle", "small"]
  expect called(ditch) == ["big"]
}

test "farms that are level are all called, and the tail is named first" {
  ditch = ditch_of([gate("head", 1, 5, 1), gate("tail", 9, 10, 2), gate("ahead", 5, 10, 3)])
  expect called(ditch) == ["tail", "head"]
  expect ditch.next()?.id == "tail"
}

test "the call passes over a farm that's standing aside" {
  aside = Gate { ..gate("tail", 9, 10), is_standing_aside: true }
  expect called(ditch_of([gate("head", 1, 10, 5), aside])) == ["head"]
}

test "a farm that has had its share isn't given the water of one that's standing aside" {
  aside = Gate { ..gate("tail", 9, 10), is_standing_aside: true }
  expect ditch_of([gate("head", 1, 10, 50), aside]).next() is none
}

test "nobody is called when the supply has gone, or there are no farms" {
  expect ditch_of([gate("head", 1, 10, 70), gate("tail", 9, 10, 20)], 10).next() is none
  expect ditch_of([]).next() is none
}

test "every farm bears the losses by its shares" {
  ditch = ditch_of([gate("head", 0, 30, 6), gate("tail", 9, 10)], 20)
  expect ditch.gates.map(it => ditch.fair_share(it)) == [60 * acre_foot, 20 * acre_foot]
  expect ditch.owed(ditch.gates[0]) == 54 * acre_foot
}

test "a running turn's water goes to its own farm, and into the books" {
  running = Running { id: "1", farm_id: "tail", miles: 9, opened: 60, goal: 0 }
  ditch = Ditch { ..ditch_of([gate("head", 0, 10, 6), gate("tail", 9, 10)]), running }
  closed = ditch.closed_at(14 * 60)
  expect closed.gates.map(it => it.delivered) == [6 * acre_foot, 357_192]
  expect closed.books.lost == 209_088 and closed.books.unshared() == 81 * acre_foot
  expect ditch.closed_at(1_000_000).books.unshared() == 0
}

test "three thirds of an acre-foot are shown adding up to one" {
  (delivered, lost, unshared) =
    Books { supply: acre_foot, delivered: 14_520, lost: 14_520 }.in_acre_feet()
  expect "{delivered} {lost} {unshared}" == "0.33 0.34 0.33"
}
