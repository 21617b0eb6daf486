import ./fixtures { acre_foot, readings_from }

// An acre-foot leaves the headgate each hour.
const steady = [Reading { at: -1_000, flow: 12.1 }]

// What's left by a turn that closes at minute 0.
fn after_turn(miles: Miles, minutes: Int, available: CubicFeet = 100 * acre_foot) -> Leftover {
  left_by(steady, miles, -minutes, 0, water.measure(steady, miles, -minutes, 0, available))
}

test "a gate further up catches only the water that hasn't passed it" {
  left = after_turn(9, 780)
  expect [0, 30, 59, 60].map(opened => Int(left.within_reach(3, opened)))
    == [acre_foot, acre_foot / 2, 726, 0]
  expect left.caught(3, 0, 30) == acre_foot / 2 and left.within_reach(0, 0) == 0
}

test "a gate further down has to wait for the water" {
  left = after_turn(3, 600)
  expect [120, 121, 180, 600].map(closed => Int(left.caught(9, 0, closed)))
    == [0, 726, acre_foot, acre_foot]
  expect left.within_reach(9, 150) == acre_foot / 2 and left.within_reach(9, 180) == 0
}

test "there's nothing to catch from before a turn opened, or after its supply ran out" {
  expect after_turn(9, 20).within_reach(9, 0) == acre_foot / 3
  dry_at_the_end = after_turn(9, 780, available: 12 * acre_foot)
  expect dry_at_the_end.within_reach(3, 0) == 0 and dry_at_the_end.within_reach(6, 0) == acre_foot
}

test "a catch is added to a turn's own water, and then seepage is taken off" {
  own = water.measure(steady, 3, 0, 600, 100 * acre_foot)
  expect own.with_catch(3, acre_foot)
    == Water { delivered: 409_464, seeped: 26_136, in_ditch: acre_foot, caught: acre_foot }
  expect own.with_catch(3, 726).delivered == 369_200
  expect own.with_catch(3, acre_foot).with_catch(3, 0) == own
}

test "a catch matches a model that follows the water a minute at a time" (
  steps: List<(u8, u8)>,
  earlier_miles: Miles,
  earlier_length: u16,
  available: u32,
  miles: Miles,
  gap: u8,
  length: u16,
) {
  (readings, ended) = (readings_from(steps), Int(earlier_length % 1_000))
  (opened, closed) = (ended + gap, ended + gap + length % 600)
  var supply = Int(available % 1_000_000), caught = 0
  had = water.measure(readings, earlier_miles, 0, ended, supply)
  for minute in 0..ended {
    slug = min(6 * (readings.last_where(it => it.at <= minute)?.flow.units else 0), supply)
    supply -= slug
    is_left = minute + 2 * earlier_miles.units >= ended
    if is_left and opened <= minute + 2 * miles.units < closed { caught += slug }
  }

  expect left_by(readings, earlier_miles, 0, ended, had).caught(miles, opened, closed) == caught
}
