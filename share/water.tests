import ./fixtures { acre_foot, readings_from }

// At 12.1 cfs an acre-foot leaves the headgate each hour, which makes these easy to work by hand.
const steady = [Reading { at: 0, flow: 12.1 }]
const plenty = 1_000 * acre_foot

test "a gate at the headgate gets all that's released" {
  expect measure(steady, 0, 100, 220, plenty) == Water { delivered: 2 * acre_foot }
}

test "nine miles down, three hours go to travel and 18% of the rest seeps away" {
  expect measure(steady, 9, 0, 13 * 60, plenty)
    == Water { delivered: 357_192, seeped: 78_408, in_ditch: 3 * acre_foot }
}

test "a gate that closes before the water comes gets nothing" {
  expect measure(steady, 9, 0, 180, plenty) == Water { in_ditch: 3 * acre_foot }
  expect measure(steady, 9, 0, 181, plenty).delivered == 595
}

test "a change in the flow takes the travel time to reach a gate" {
  doubled = [Reading { at: 0, flow: 12.1 }, Reading { at: 120, flow: 24.2 }]
  expect measure(doubled, 3, 0, 180, plenty)
    == Water { delivered: 81_892, seeped: 5_228, in_ditch: 2 * acre_foot }
}

test "the last of the supply still reaches the gate" {
  expect measure(steady, 3, 0, 600, acre_foot) == Water { delivered: 40_946, seeped: 2_614 }
}

// ## Against a model that follows the water a minute at a time

fn flowing_in(readings: [Reading], minute: Int) -> Int {
  (readings.last_where(reading => reading.at <= minute)?.flow.units else 0) * 60 / 10
}

test "a turn's water matches the model" (
  steps: List<(u8, u8)>,
  miles: Miles,
  opened: u8,
  length: u16,
  available: u32,
) {
  (readings, closed) = (readings_from(steps), Int(opened) + length % 1_000)
  var left = Int(available % 1_000_000), arrived = 0, on_its_way = 0
  result = measure(readings, miles, opened, closed, left)
  for minute in Int(opened)..closed {
    slug = min(flowing_in(readings, minute), left)
    left -= slug
    if minute + miles.units * 2 < closed { arrived += slug } else { on_its_way += slug }
  }

  seeped = (arrived * miles.units).ceil_div(500)
  expect result == Water { delivered: arrived - seeped, seeped, in_ditch: on_its_way }
}

test "time_released finds the first minute that's enough" (
  steps: List<(u8, u8)>,
  from: u8,
  volume: u16,
) {
  readings = readings_from(steps)
  if time_released(readings, from, volume) is some(done) {
    expect released(readings, from, done) >= volume
    expect done == from or released(readings, from, done - 1) < volume
  } else {
    expect released(readings, from, 1_000_000) < volume
  }
}
