// What becomes of the water that's sent down the ditch in one turn.
part proofs/water

import ./units
import ./units { AcreFeet, CubicFeet, Flow, Miles, Minute }

pub const minutes_per_mile = 20
pub const percent_seeping_per_mile = 2

// The flow at the headgate, from this minute until the next reading.
pub data Reading { key at: Minute, flow: Flow }

pub data Water {
  delivered: CubicFeet = 0,
  seeped: CubicFeet = 0,
  in_ditch: CubicFeet = 0,  // It's still on its way, and is lost if the gate closes now.
  caught: CubicFeet = 0,    // The part of `delivered` and `seeped` that the turn before drew.
} where caught <= delivered + seeped

// What the turn adds to the season's losses. Its catch was already counted among those, so this can
// be below zero.
pub fn Water.lost(self) -> Int { @seeped + @in_ditch - @caught }

// What the turn takes from the supply.
pub fn Water.drawn(self) -> Size { @delivered + @seeped + @in_ditch - @caught }

// The same turn's water, with this catch in place of any that it had.
pub fn Water.with_catch(self, miles: Miles, caught: CubicFeet) -> Water {
  claim result.caught == caught and result.drawn() == @drawn() and result.in_ditch == @in_ditch
  claim result.delivered == (@drawn() - @in_ditch + caught) * (1000 - 2 * miles.units) / 1000

  arrived = @drawn() - @in_ditch + caught
  delivered = arrived * kept_per_thousand(miles) / 1000
  Water { delivered, seeped: arrived - delivered, in_ditch: @in_ditch, caught }
}

// A finished turn's water, as it's shown. The first two are where it came from, and the rest are
// where it went.
pub data Figures {
  drawn: AcreFeet,
  caught: AcreFeet,
  delivered: AcreFeet,
  seeped: AcreFeet,
  passed_on: AcreFeet,
  left_in_ditch: AcreFeet,
}

// The next turn caught `passed_on` of it. What rounding leaves over goes to the losses, so that the
// other figures match those on other pages.
pub fn Water.in_acre_feet(self, passed_on: CubicFeet) -> Figures {
  require passed_on <= @in_ditch
  claim result.drawn == units.acre_feet(@drawn()) and result.caught == units.acre_feet(@caught)
  claim result.drawn + result.caught
    == result.delivered + result.seeped + result.passed_on + result.left_in_ditch
  claim result.seeped >= 0 and result.passed_on >= 0 and result.left_in_ditch >= 0

  // A turn that has no part in a catch is rounded as any three amounts are.
  claim if @caught == 0 and passed_on == 0 {
    (result.delivered, result.seeped, result.left_in_ditch)
      == units.rounded_parts(@delivered, @seeped, @in_ditch)
  }

  (drawn, caught) = (units.acre_feet(@drawn()), units.acre_feet(@caught))
  delivered = min(units.acre_feet(@delivered), drawn + caught)
  passed = min(units.acre_feet(passed_on), drawn + caught - delivered)
  lost = drawn + caught - delivered - passed
  left_in_ditch = min(units.rounded_parts(@delivered, @seeped, @in_ditch - passed_on).2, lost)
  Figures {
    drawn,
    caught,
    delivered,
    seeped: lost - left_in_ditch,
    passed_on: passed,
    left_in_ditch,
  }
}

pub fn travel_minutes(miles: Miles) -> Int { miles.units * minutes_per_mile / 10 }

// Of each thousand parts that travel this far, how many arrive.
pub fn kept_per_thousand(miles: Miles) -> Int { 1000 - miles.units * percent_seeping_per_mile }

pub spec fn are_oldest_first(readings: [Reading]) -> Bool {
  every i in 0..readings.size {
    every j in i + 1..readings.size { readings[i].at < readings[j].at }
  }
}

// The cubic feet that leave the headgate in one minute, by the latest reading that had been posted.
pub spec fn flow_in(readings: [Reading], minute: Int) -> Int {
  (readings.last_where(reading => reading.at <= minute)?.flow.units else 0) * 60 / 10
}

// What `released` has to come to, counted a minute at a time.
pub spec fn flowed(readings: [Reading], from: Int, to: Int) -> Int {
  decreases max(0, to - from)
  claim result >= 0

  if to <= from { 0 } else { flowed(readings, from, to - 1) + flow_in(readings, to - 1) }
}

// How much leaves the headgate between two times. The readings are oldest first, and nothing flows
// before the first.
pub fn released(readings: [Reading], from: Minute, to: Minute) -> Size {
  claim if to <= from { result == 0 }
  claim if are_oldest_first(readings) { result == flowed(readings, from, to) }

  proof nothing_flows_before_first(readings, from, min(readings.first()?.at else to, to))
  var total = 0
  for i, reading in readings {
    invariant total >= 0 and (from < to or total == 0)
    invariant if are_oldest_first(readings) {
      total == flowed(readings, from, min(readings.get(i)?.at else to, to))
    }

    ends = min(readings.get(i + 1)?.at else to, to)
    proof reading_holds_until_next(readings, i, from, ends)
    total += units.per_minute(reading.flow) * max(0, ends - max(reading.at, from))
  }

  total
}

// Whether this is just what became of a turn's water, when that's counted a minute at a time. It
// takes 20 minutes to go a mile, and 2% seeps away for each. This takes its catch as given.
pub spec fn Water.is_measured(
  self,
  readings: [Reading],
  miles: Miles,
  opened: Int,
  closed: Int,
  available: Int,
) -> Bool {
  spec drawn = min(flowed(readings, opened, closed), available)
  spec in_time = min(flowed(readings, opened, closed - 2 * miles.units), drawn)
  @delivered == (in_time + @caught) * (1000 - 2 * miles.units) / 1000
    and @seeped == in_time + @caught - @delivered
    and @in_ditch == drawn - in_time
}

// Accounts for a turn's own water, at a gate that's `miles` down the ditch. It draws no more than
// is `available`.
pub fn measure(
  readings: [Reading],
  miles: Miles,
  opened: Minute,
  closed: Minute,
  available: CubicFeet,
) -> Water {
  // All that leaves the headgate is delivered or lost, and no more leaves than there is.
  claim result.delivered + result.seeped + result.in_ditch
    == min(released(readings, opened, closed), available)

  // A farm gets what left in time to reach it, at 20 minutes a mile, less 2% for each mile.
  spec in_time = min(released(readings, opened, closed - 2 * miles.units), result.drawn())
  claim result.delivered == in_time * (1000 - 2 * miles.units) / 1000
  claim result.delivered + result.seeped == in_time and result.caught == 0
  claim if are_oldest_first(readings) {
    result.is_measured(readings, miles, opened, closed, available)
  }

  // Nobody is charged for water that can't have got to them yet.
  claim if closed - opened <= 2 * miles.units { result.delivered == 0 }

  drawn = min(released(readings, opened, closed), available)
  arrived = min(released(readings, opened, closed - travel_minutes(miles)), drawn)
  delivered = arrived * kept_per_thousand(miles) / 1000
  Water { delivered, seeped: arrived - delivered, in_ditch: drawn - arrived }
}

// How much has to leave the headgate for `goal` to arrive.
pub fn needed_for(goal: Size, miles: Miles) -> Size {
  claim result * kept_per_thousand(miles) / 1000 >= goal

  (goal * 1000).ceil_div(kept_per_thousand(miles))
}

// The first minute by which `volume` has left the headgate, if the last reading holds. It's none if
// the ditch goes dry before that.
pub fn time_released(readings: [Reading], from: Minute, volume: Size) -> Minute? {
  claim if readings.last() is some(last) and last.flow > 0 { result is not none }
  claim if are_oldest_first(readings) and result is some(done) {
    flowed(readings, from, done) >= volume
  }

  if volume == 0 { return from }

  proof nothing_flows_before_first(readings, from, readings.first()?.at else from)
  var left: Int = volume
  for i, reading in readings {
    invariant left > 0
    invariant if are_oldest_first(readings) and i < readings.size {
      left == volume - flowed(readings, from, readings[i].at)
    }

    proof reading_holds_until_next(readings, i, from, readings.get(i + 1)?.at else reading.at)
    (starts, rate) = (max(reading.at, from), units.per_minute(reading.flow))
    if rate == 0 { continue }
    done = starts + left.ceil_div(rate)
    proof reading_holds_until_next(readings, i, from, min(done, readings.get(i + 1)?.at else done))
    next = readings.get(i + 1) else return done
    if done <= next.at { return done }
    left -= rate * max(0, next.at - starts)
  }

  none
}
