// How long a turn takes, and what that time is spent on. This only explains a turn. `plan.due` says
// when it closes, and site/src/explained_turn.stet claims that the two agree.
import ./leftover { Leftover }
import ./units { CubicFeet, Flow, Miles, Minute }
import ./water
import ./water { Reading }

// All that a turn's length is worked out from.
pub data ExplainedTurn {
  goal: CubicFeet,
  miles: Miles,
  opens: Minute,
  readings: List<Reading>,
  leftover: Leftover = Leftover {},  // from the turn before it
}

// The minutes that a turn takes, by what they're spent on.
pub data TurnLength {
  travel: Int,
  watering: Int,
  making_up_seepage: Int,
  caught: CubicFeet = 0,
  saved: Int = 0,  // by that catch
}

pub fn TurnLength.total(self) -> Int { @travel + @watering + @making_up_seepage - @saved }

// It's none if the ditch goes dry too soon, which puts the turn on hold.
pub fn ExplainedTurn.length(self) -> TurnLength? {
  if @leftover.within_reach(@miles, @opens) == 0 {
    return without_catch(@goal, @readings, @miles, @opens)
  }

  // What the catch saves is counted at the flow at which the turn's last water left the headgate.
  // If the flow stopped as the gate opened, it has only its catch, and no hours of its own.
  closed = try @leftover.time_brought(@goal, @readings, @miles, @opens)
  travel = water.travel_minutes(@miles)
  alone = without_catch(@goal, @readings_until(closed - travel), @miles, @opens)
    else TurnLength { travel, watering: 0, making_up_seepage: 0 }
  TurnLength {
    ..alone,
    caught: @leftover.caught(@miles, @opens, closed),
    saved: alone.total() - (closed - @opens),
  }
}

// The length of a turn that catches nothing, if the last reading holds. It's none if the ditch goes
// dry too soon.
fn without_catch(
  goal: CubicFeet,
  readings: [Reading],
  miles: Miles,
  opened: Minute,
) -> TurnLength? {
  claim if readings.last() is some(last) and last.flow > 0 { result is not none }

  // However far down the ditch a gate is, its turn is long enough to bring it the whole goal.
  claim if water.are_oldest_first(readings) and result is some(length) {
    water.flowed(readings, opened, opened + length.total() - 2 * miles.units)
        * (1000 - 2 * miles.units) / 1000
      >= goal
  }

  sent = try water.time_released(readings, opened, water.needed_for(goal, miles))
  watered = water.time_released(readings, opened, goal) else panic("less water takes no longer")
  TurnLength {
    travel: water.travel_minutes(miles),
    watering: watered - opened,
    making_up_seepage: sent - watered,
  }
}

// The flows at which the turn's own water leaves the headgate.
pub fn ExplainedTurn.flows(self, length: TurnLength) -> List<Flow> {
  @readings_until(@opens + length.total() - length.travel).map(reading => reading.flow)
}

// The reading that held as the turn opened, and those that were posted after that and before `to`.
fn ExplainedTurn.readings_until(self, to: Minute) -> List<Reading> {
  first = @readings.find_last_where(reading => reading.at <= @opens) else 0
  @readings[first..].filter(reading => reading.at <= @opens or reading.at < to)
}
