// The water that a turn leaves in the ditch, and how much of it the next turn catches.
import ./units { CubicFeet, Miles, Minute }
import ./water
import ./water { Reading, Water }

// It's the first `volume` cubic feet that left the headgate between two times, by `flows`. That's
// all that flowed then, unless the supply ran out.
pub data Leftover {
  flows: List<Reading> = [],  // oldest first
  since: Minute = 0,
  until: Minute = 0,
  volume: CubicFeet = 0,
}

// What a turn leaves behind, if it `had` this water by these flows.
pub fn left_by(
  flows: [Reading],
  miles: Miles,
  opened: Minute,
  closed: Minute,
  had: Water,
) -> Leftover {
  since = max(opened, closed - water.travel_minutes(miles))
  Leftover { flows, since, until: closed, volume: had.in_ditch }
}

// How much of it has got as far as a gate before this minute, not counting seepage.
fn Leftover.past(self, miles: Miles, minute: Minute) -> CubicFeet {
  sent = min(minute - water.travel_minutes(miles), @until)
  min(water.released(@flows, @since, sent), @volume)
}

// How much reaches a gate while it's open, before seepage.
pub fn Leftover.caught(self, miles: Miles, opened: Minute, closed: Minute) -> CubicFeet {
  claim result <= @volume

  max(0, @past(miles, closed) - @past(miles, opened))
}

// How much a gate that opens at this minute would catch, if it stayed open.
pub fn Leftover.within_reach(self, miles: Miles, opened: Minute) -> CubicFeet {
  @caught(miles, opened, @until + water.travel_minutes(miles))
}
