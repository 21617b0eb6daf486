// Carries the ditch that the server last sent forward to the present minute.
import ../../share/ditch { Ditch, Gate }
import ../../share/plan
import ../../share/plan { PlannedTurn }
import ../../share/units
import ../../share/units { CubicFeet, Minute }
import ../../src/board { Board }

pub data Outlook {
  now: Minute,
  saved: Ditch,   // This has the running turn.
  so_far: Ditch,  // This counts the running turn's water up to now.
  coming: List<PlannedTurn>,
  is_planned_to_end: Bool,  // No turn is expected after those.
}

fn Outlook.new(saved: Ditch, now: Minute) -> Outlook {
  limit = 2 * saved.gates.size
  coming = plan.coming_turns(saved, now, limit)
  Outlook {
    now,
    saved,
    so_far: saved.closed_at(now),
    coming,
    is_planned_to_end: coming.size < limit,
  }
}

pub helper follow(board: Board) {
  var ticked = board.as_of
  live minute = units.minute_of(max(@ticked, board.as_of))
  pub live outlook = Outlook(board.ditch, @minute)

  // The device's clock only says how much time has passed since the server answered.
  task tick {
    restart on board.as_of

    server_is_ahead_by = board.as_of - Clock.now()
    loop {
      @ticked = Clock.now() + server_is_ahead_by
      await sleep(@ticked.round_down(1m) + 1m - @ticked)
    }
  }
}

pub table Status | label: Str {
  running        | "Running"
  called         | "Called"
  up_next        | "Up next"
  standing_aside | "Standing aside"
  filled         | "Share filled"
  waiting        | "Waiting"
}

pub fn Outlook.status(self, gate: Gate) -> Status {
  if @saved.running?.farm_id == gate.id { return :running }
  if @saved.running is none and @saved.is_called(gate) { return :called }
  if @so_far.owed(gate) == 0 { return :filled }
  if gate.is_standing_aside { return :standing_aside }
  if @next()?.id == gate.id { :up_next } else { :waiting }
}

// While a turn runs, this is the farm that will be called once it has run its length. Nothing
// is planned on a dry ditch, so there it's the farm that would be called now.
pub fn Outlook.next(self) -> Gate? {
  if @saved.flow() == 0 { @so_far.next() } else { @coming.first()?.gate }
}

// How much of the water that's left in the ditch a called farm would catch, if it opened now.
pub fn Outlook.within_reach(self, gate: Gate) -> CubicFeet {
  if @status(gate) is not :called { return 0 }

  @saved.leftover.within_reach(gate.miles, @saved.soonest_opening(@now))
}

pub fn Outlook.next_turn_of(self, gate: Gate) -> PlannedTurn? {
  @coming.first_where(turn => turn.gate.id == gate.id)
}
