// The ditch at one time: who has had what, and who is called. The server decides by this, and the
// board draws from it, so the two can't disagree.
part proofs/ditch

import ./leftover
import ./leftover { Leftover }
import ./units
import ./units { AcreFeet, CubicFeet, Flow, Miles, Minute, MinutesAgo, Shares }
import ./water
import ./water { Reading, Water }

// The board has no room to draw more.
pub const max_farms = 40

// A season's water. More can't be delivered and lost than there is.
pub data Books { supply: CubicFeet, delivered: CubicFeet = 0, lost: CubicFeet = 0 }
  where delivered + lost <= supply

pub fn Books.unshared(self) -> CubicFeet {
  claim @delivered + @lost + result == @supply

  @supply - @delivered - @lost
}

// What's delivered, lost and unshared, rounded so that the figures on the board add up too.
pub fn Books.in_acre_feet(self) -> (AcreFeet, AcreFeet, AcreFeet) {
  claim result.0 + result.1 + result.2 == units.acre_feet(@supply)
  claim result.0 == units.acre_feet(@delivered) and result.1 >= 0 and result.2 >= 0

  units.rounded_parts(@delivered, @lost, @unshared())
}

// Change the books only through these three, whose callers have to prove that the water is there.
pub fn Books.plus(self, turn: Water) -> Books {
  proved require turn.drawn() <= @unshared()
  claim result.supply == @supply and result.unshared() == @unshared() - turn.drawn()

  Books { supply: @supply, delivered: @delivered + turn.delivered, lost: @lost + turn.lost() }
}

// Replaces a turn's water, while other turns' catches bring them `gained` more. It's one step,
// since the losses may not cover a catch once the turn that it came from is taken out.
pub fn Books.corrected(self, was: Water, turn: Water, gained: Int) -> Books {
  proved require turn.drawn() <= @unshared() + was.drawn()
  claim result.supply == @supply and result.unshared() == @unshared() + was.drawn() - turn.drawn()

  Books {
    supply: @supply,
    delivered: @delivered - was.delivered + turn.delivered + gained,
    lost: @lost - was.lost() + turn.lost() - gained,
  }
}

pub fn Books.with_supply(self, supply: CubicFeet) -> Books {
  proved require @delivered + @lost <= supply
  claim (result.supply, result.delivered, result.lost) == (supply, @delivered, @lost)

  Books { ..self, supply }
}

pub data Gate {
  key id: Text,
  name: Text,
  miles: Miles,
  shares: Shares,
  delivered: CubicFeet = 0,
  is_standing_aside: Bool = false,
}

// Whether this farm has had less for each of its shares than the other.
pub fn Gate.is_behind(self, other: Gate) -> Bool {
  @delivered * other.shares < other.delivered * @shares
}

// The turn that's running. `goal` is the water that it was meant to bring when it opened.
pub data Running {
  id: Text,
  farm_id: Text,
  miles: Miles,
  opened: Minute,
  goal: CubicFeet,
  opening_reported: Minute? = none,  // When the report arrived, if it was late.
}

// A report on the spot is always taken, even if the clock has been set back.
pub fn Running.can_have_closed(self, now: Minute, minutes_ago: MinutesAgo) -> Bool {
  minutes_ago == 0 or now - minutes_ago >= @opened
}

// `books` and `gates` count only the turns that have finished.
pub data Ditch {
  books: Books,
  turn_per_share: CubicFeet,
  gates: List<Gate>,
  readings: List<Reading> = [],  // Oldest first, and at least those that the running turn has had.
  running: Running? = none,
  is_catching: Bool = false,         // The next gate catches the water left in the ditch.
  leftover: Leftover = Leftover {},  // What the finished turns have left for it to catch.
} where gates.size <= max_farms

pub fn Ditch.gate(self, id: Str) -> Gate? {
  claim if result is some(gate) { gate.id == id and @gates.has(gate) }
  claim (result is none) == every gate in @gates { gate.id != id }

  @gates.first_where(gate => gate.id == id)
}

pub fn Ditch.flow(self) -> Flow { @readings.last()?.flow else 0 }

pub fn Ditch.running_water(self, now: Minute) -> Water {
  claim result.drawn() <= @books.unshared()
  claim if @running is none { result == Water {} }
  claim if @running is some(turn) and water.are_oldest_first(@readings) {
    result.is_measured(@readings, turn.miles, turn.opened, now, @books.unshared())
  }

  claim if @running is some(turn) {
    result.caught == @leftover.caught(turn.miles, turn.opened, now)
  }

  running = @running else return Water {}
  water.measure(@readings, running.miles, running.opened, now, @books.unshared())
    .with_catch(running.miles, @leftover.caught(running.miles, running.opened, now))
}

// The ditch as it would be if the running turn, if there is one, ended at this time.
pub fn Ditch.closed_at(self, now: Minute) -> Ditch {
  claim result.books.supply == @books.supply and result.running is none

  // Its water goes into the books, and to its own farm alone.
  spec had = @running_water(now)
  claim result.books.delivered == @books.delivered + had.delivered
  claim result.books.lost == @books.lost + had.seeped + had.in_ditch - had.caught
  claim result.gates.size == @gates.size
  claim every i, gate in @gates {
    result.gates[i].id == gate.id
      and result.gates[i].delivered
        == gate.delivered + if @running?.farm_id == gate.id { had.delivered } else { 0 }
  }

  running = @running else return self
  turn = @running_water(now)
  var ditch = Ditch { ..copy self, books: @books.plus(turn), running: none }
  for edit gate in ditch.gates {
    if gate.id == running.farm_id { gate.delivered += turn.delivered }
  }

  if @is_catching and running.opened < now {
    ditch.leftover = leftover.left_by(@readings, running.miles, running.opened, now, turn)
  }

  ditch
}

// No turn opens before the last one closed, even if the clock has been set back.
pub fn Ditch.soonest_opening(self, now: Minute) -> Minute { max(now, @leftover.until) }

// A farm's part of the water that the ditch hasn't lost, so that every farm bears the losses alike.
pub fn Ditch.fair_share(self, gate: Gate) -> Size {
  // It's rounded down to a whole cubic foot.
  spec all_shares = @gates.sum(other => other.shares)
  claim if not @gates.is_empty() {
    result * all_shares <= (@books.supply - @books.lost) * gate.shares < (result + 1) * all_shares
  }

  (@books.supply - @books.lost) * gate.shares / max(1, @gates.sum(other => other.shares))
}

// The farms are never promised more water than there is, and rounding holds back under a cubic foot
// for each.
pub proof fn fair_shares_use_up_the_water(ditch: Ditch) {
  require not ditch.gates.is_empty()

  spec spare = ditch.books.supply - ditch.books.lost - ditch.gates.sum(it => ditch.fair_share(it))
  claim 0 <= spare < ditch.gates.size

  first_fair_shares_add_up(ditch, ditch.gates.size)
}

pub fn Ditch.owed(self, gate: Gate) -> Size { max(0, @fair_share(gate) - gate.delivered) }

// Whether a farm is ready for water, is short of its share, and there's some left to give it.
pub fn Ditch.is_waiting(self, gate: Gate) -> Bool {
  claim result
    == (not gate.is_standing_aside
      and gate.delivered < @fair_share(gate)
      and @books.delivered + @books.lost < @books.supply)

  not gate.is_standing_aside and @owed(gate) > 0 and @books.unshared() > 0
}

// Farms that are exactly level are all called.
pub fn Ditch.is_called(self, gate: Gate) -> Bool {
  spec is_furthest_behind = every other in @gates {
    gate.delivered * other.shares <= other.delivered * gate.shares or not @is_waiting(other)
  }

  claim result == (@is_waiting(gate) and is_furthest_behind)

  @is_waiting(gate) and not @gates.any(other => other.is_behind(gate) and @is_waiting(other))
}

// However large a farm is, it can't be called ahead of a waiting one that has had no water yet.
pub proof fn dry_farm_is_not_passed_over(ditch: Ditch, dry: Gate, called: Gate) {
  require ditch.gates.has(dry) and dry.delivered == 0 and ditch.is_waiting(dry)

  claim if ditch.is_called(called) { called.delivered == 0 }
}

// The farm that the board names as next.
pub fn Ditch.next(self) -> Gate? {
  claim if result is some(gate) { @gates.has(gate) and @is_called(gate) }

  // The water never sits idle while a farm is waiting for it.
  claim if result is none {
    every gate in @gates { not @is_waiting(gate) }
  }

  @ranked().first_where(gate => @is_waiting(gate))
}

// The furthest behind comes first. Of two that are level, it's the one further down the ditch.
pub fn Ditch.ranked(self) -> List<Gate> {
  claim is_permutation(result, @gates)
  claim every i in 0..result.size {
    every j in i..result.size { not result[j].is_behind(result[i]) }
  }

  prove every a in @gates {
    every b in @gates {
      if a.is_behind(b) { per_share(a) < per_share(b) }
    }
  } by {
    per_share_keeps_order(a, b)
  }

  @gates.sorted_by(gate => (per_share(gate), -gate.miles.units))
}

// Shares stop at 10,000, so this scale is fine enough to tell any two unequal ratios apart.
fn per_share(gate: Gate) -> Int { gate.delivered * 100_000_000 / gate.shares }
