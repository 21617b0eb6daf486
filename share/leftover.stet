// The water that a turn leaves in the ditch, and how much of it the next turn catches.
import ./units { CubicFeet, Miles, Minute }
import ./water
import ./water { Reading, Water }

// It's the first `volume` cubic feet that left the headgate between two times, by `flows`. That's
// all that flowed then, unless the supply ran out.
pub data Leftover {
  flows: List<Reading> = [],  // oldest first
  since: Minute = 0,
  until: Minute = 0,
  volume: CubicFeet = 0,
}

// What a turn leaves behind, if it `had` this water by these flows.
pub fn left_by(
  flows: [Reading],
  miles: Miles,
  opened: Minute,
  closed: Minute,
  had: Water,
) -> Leftover {
  since = max(opened, closed - water.travel_minutes(miles))
  Leftover { flows, since, until: closed, volume: had.in_ditch }
}

// How much of it left the headgate before this minute.
pub spec fn Leftover.drawn_by(self, minute: Int) -> Int {
  min(water.flowed(@flows, @since, min(minute, @until)), @volume)
}

// How much of it has got as far as a gate before this minute, not counting seepage.
fn Leftover.past(self, miles: Miles, minute: Minute) -> CubicFeet {
  claim if water.are_oldest_first(@flows) { result == @drawn_by(minute - 2 * miles.units) }

  sent = min(minute - water.travel_minutes(miles), @until)
  min(water.released(@flows, @since, sent), @volume)
}

// How much reaches a gate while it's open, before seepage.
pub fn Leftover.caught(self, miles: Miles, opened: Minute, closed: Minute) -> CubicFeet {
  spec travel = 2 * miles.units
  claim if water.are_oldest_first(@flows) {
    result == max(0, @drawn_by(closed - travel) - @drawn_by(opened - travel))
  }

  // It's no more than was left, and only water that gets there while the gate is open.
  claim result <= @volume
  claim if water.are_oldest_first(@flows) {
    result <= water.flowed(@flows, max(@since, opened - travel), min(@until, closed - travel))
  } by {
    water.flow_adds_up(@flows, @since, min(opened - travel, @until), min(closed - travel, @until))
  }

  max(0, @past(miles, closed) - @past(miles, opened))
}

// How much a gate that opens at this minute would catch, if it stayed open.
pub fn Leftover.within_reach(self, miles: Miles, opened: Minute) -> CubicFeet {
  @caught(miles, opened, @until + water.travel_minutes(miles))
}

// The first minute by which `goal` has reached a gate, from this water and then its own, which
// flows by `readings`. It's none if the ditch goes dry before that.
pub fn Leftover.time_brought(
  self,
  goal: Size,
  readings: [Reading],
  miles: Miles,
  opened: Minute,
) -> Minute? {
  (needed, to_catch) = (water.needed_for(goal, miles), @within_reach(miles, opened))
  if needed == 0 { return opened }

  sent = if needed <= to_catch {
    try water.time_released(@flows, @since, @past(miles, opened) + needed)
  } else {
    try water.time_released(readings, opened, needed - to_catch)
  }

  sent + water.travel_minutes(miles)
}
