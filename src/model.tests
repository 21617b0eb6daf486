// A slow, plain ditch, written from NOTES.md, for whole_season.tests to compare the server with. It
// shares no arithmetic with the server, and has to stay that way.
//
// Each action returns words from every refusal that applies, and is carried out if there are none.
import ../share/units { Flow, Miles }
import ../share/water { Water }

pub type Person = ann | bo | cy | rider

pub data Plot {
  id: Text,
  miles: Miles,
  shares: Int,
  grower: Person,
  is_aside: Bool = false,
  is_removed: Bool = false,
}

pub data Run {
  id: Text = "",
  season: Int,
  farm: Int,
  miles: Miles,
  opened: Int,
  closed: Int,
  flow: Flow? = none,
  is_struck: Bool = false,
  water: Water = Water {},
  limit: Int? = none,  // All that there was, if the supply ran out before the gate closed.
  // Each farm whose turn changed this catch, and the credit before.
  knock_ons: List<(Int, Int)> = [],
  opening_reported: Int? = none,
  closing_reported: Int? = none,
}

pub data Model {
  now: Int,
  farms: List<Plot>,
  supplies: List<Int>,            // in cubic feet, for each season so far
  catching: List<Bool>,           // for each season too
  readings: List<(Int, Flow)>,    // each with its minute, oldest first
  started: Int,                   // this season
  raises: List<(Int, Int)> = [],  // this season's, each with its minute and the supply before
  cuts: List<(Int, Int)> = [],    // likewise, with the supply after
  log: List<Run> = [],
  running: Run? = none,
}

pub type Refusals = List<Text>

fn those_that_apply(refusals: [(Bool, Str)]) -> Refusals {
  refusals.filter(it => it.0).map(it => Text(it.1))
}

// ## The figures

pub fn Model.season(self) -> Int { @supplies.size }

pub fn Model.delivered(self, season: Int) -> Int {
  @log.sum(run => if run.season == season { run.water.delivered } else { 0 })
}

pub fn Model.lost(self, season: Int) -> Int {
  @log.sum(run => if run.season == season { total(run.water) } else { 0 }) - @delivered(season)
}

pub fn Model.received(self, farm: Int) -> Int {
  @log.sum(run => if (run.season, run.farm) == (@season(), farm) { run.water.delivered } else { 0 })
}

fn Model.supply(self) -> Int { @supplies[@season() - 1] }
fn Model.unshared(self) -> Int { @supply() - @delivered(@season()) - @lost(@season()) }
fn Model.end_of_log(self) -> Int { max(@now, @log.map(run => run.closed).max() else @now) }

fn Model.flow_at(self, minute: Int) -> Flow? { @readings.last_where(it => it.0 <= minute)?.1 }

// All that a turn took from the supply.
fn total(water: Water) -> Int {
  water.delivered + water.seeped + water.in_ditch - water.caught
}

fn Model.turn_before(self, run: Run) -> Run? {
  @log
    .filter(it => it.season == run.season and it.id != run.id and it.opened < run.opened)
    .filter(it => not it.is_struck and it.closed > it.opened)
    .max_by(it => it.opened)
}

// All that the finished turns have caught from this one.
pub fn Model.passed_on_by(self, run: Run) -> Int {
  @log.sum(it => if @turn_before(it)?.id == run.id { it.water.caught } else { 0 })
}

// Follows each minute's water from the turn before, to see whether it finds this gate open.
fn Model.caught_by(self, run: Run) -> Int {
  if not @catching[run.season - 1] { return 0 }

  earlier = @turn_before(run) else return 0
  var left = total(earlier.water), caught = 0
  for minute in earlier.opened..earlier.closed {
    slug = min((earlier.flow else (@flow_at(minute) else 0)).units * 60 / 10, left)
    left -= slug
    was_too_late = minute + earlier.miles.units * 2 >= earlier.closed
    if was_too_late and run.opened <= minute + run.miles.units * 2 < run.closed { caught += slug }
  }

  caught
}

// Follows each minute's water down the ditch.
fn Model.follow(self, run: Run, available: Int) -> Water {
  caught = @caught_by(run)
  var left = available, arrived = caught, on_its_way = 0
  for minute in run.opened..run.closed {
    flow = run.flow else (@flow_at(minute) else 0)
    slug = min(flow.units * 60 / 10, left)
    left -= slug
    if minute + run.miles.units * 2 < run.closed { arrived += slug } else { on_its_way += slug }
  }

  seeped = (arrived * run.miles.units).ceil_div(500)
  Water { delivered: arrived - seeped, seeped, in_ditch: on_its_way, caught }
}

pub fn Model.running_water(self) -> Water {
  run = @running else return Water {}
  @follow(Run { ..run, closed: @now }, @unshared())
}

fn Model.running_total(self) -> Int { total(@running_water()) }

fn Model.has_run_dry(self) -> Bool { @running is not none and @running_total() == @unshared() }

fn Model.has_its_share(self, farm: Int) -> Bool {
  all_shares = @farms.sum(it => if it.is_removed { 0 } else { it.shares })
  (@received(farm) + 1) * all_shares > (@supply() - @lost(@season())) * @farms[farm].shares
}

pub fn Model.is_passed_by_another(self, farm: Int) -> Bool {
  for other, plot in @farms {
    if plot.is_removed or plot.is_aside or @has_its_share(other) { continue }
    if @received(other) * @farms[farm].shares < @received(farm) * plot.shares { return true }
  }

  false
}

// ## What growers report

fn Model.refusals_to_report(self, person: Person, farm: Int) -> Refusals {
  those_that_apply([
    (@farms[farm].is_removed, "isn't on the ditch"),
    (person != :rider and person != @farms[farm].grower, "only report for your own gate"),
  ])
}

fn Model.refusals_to_backdate(self, ago: Int) -> Refusals {
  if ago == 0 { return [] }

  opened = @now - ago
  those_that_apply([
    (@log.any(run => not run.is_struck and run.closed > opened), "before the turn at"),
    ((@flow_at(opened) else 0) == 0, "was dry then"),
    (opened < @started, "before this season started"),
    (@raises.any(((at, was)) => @overdraws(opened, at, was)), "ran out before it was raised"),
    (@cuts.any(((at, supply)) => @overdraws(opened, at, supply)), "rider has to put it right"),
  ])
}

// Whether a turn that opened at one minute would have taken the season past this supply by another.
fn Model.overdraws(self, opened: Int, until: Int, supply: Int) -> Bool {
  var gone = @supply() - @unshared()
  for minute in opened..until { gone += (@flow_at(minute) else 0).units * 60 / 10 }
  opened < until and gone > supply
}

pub fn Model.open(edit self, person: Person, farm: Int, ago: Int) -> Refusals {
  refusals = @refusals_to_report(person, farm) + @refusals_to_backdate(ago) + those_that_apply([
    (@running is not none, "has the turn"),
    (@unshared() == 0, "has all been shared out"),
    (@has_its_share(farm), "has had its whole share"),
    (@farms[farm].is_aside, "is standing aside"),
    (@is_passed_by_another(farm), "is further behind"),
    (@readings.last()?.1 == 0, "The ditch is dry"),
  ])

  if refusals.is_empty() {
    opened = if ago == 0 { @end_of_log() } else { @now - ago }
    @running = Run {
      season: @season(),
      farm,
      miles: @farms[farm].miles,
      opened,
      closed: opened,
      opening_reported: if ago == 0 { none } else { @now },
    }
  }

  refusals
}

pub fn Model.close(edit self, person: Person, farm: Int, ago: Int) -> Refusals {
  refusals = @refusals_to_report(person, farm) + those_that_apply([
    (@running?.farm != farm, "has already been closed"),
    (ago > 0 and @running is some(it) and @now - ago < it.opened, "can't close before it opened"),
  ])

  if refusals.is_empty() {
    var run = @running.take() else panic("it's this farm's")
    run.closed = if ago == 0 { max(@now, run.opened) } else { @now - ago }
    if ago > 0 { run.closing_reported = @now }
    run.water = @follow(run, @unshared())
    if run.water != @follow(run, Int.max_value()) { run.limit = @unshared() }
    @log.push(run)
  }

  refusals
}

pub fn Model.stand_aside(edit self, person: Person, farm: Int, is_aside: Bool) -> Refusals {
  refusals = @refusals_to_report(person, farm)
  if refusals.is_empty() { @farms[farm].is_aside = is_aside }
  refusals
}

// ## What the rider does

pub fn Model.post_flow(edit self, flow: Flow) {
  at = @end_of_log()
  @readings.retain(it => it.0 < at)
  @readings.push((at, flow))
}

pub fn Model.set_supply(edit self, supply: Int) -> Refusals {
  refusals = those_that_apply([
    (supply == @supply(), "what the supply is now"),
    (@has_run_dry(), "The supply ran out"),
    (supply < @supply() - @unshared() + @running_total(), "has already left the headgate"),
  ])

  if refusals.is_empty() {
    if supply > @supply() { @raises.push((@now, @supply())) } else { @cuts.push((@now, supply)) }
    @supplies[@season() - 1] = supply
  }

  refusals
}

pub fn Model.start_season(edit self, supply: Int, is_catching: Bool) -> Refusals {
  if @running is not none { return ["A gate is still open"] }
  @supplies.push(supply)
  @catching.push(is_catching)
  @started = @now
  @raises.clear()
  @cuts.clear()
  []
}

// Corrects the turn that has this one's id, or adds it if there's none.
pub fn Model.correct(edit self, told: Run) -> Refusals {
  was = @log.first_where(it => it.id == told.id)
  var run = Run { ..told, water: Water {} }
  if was is none { run.miles = @farms[run.farm].miles }
  if not run.is_struck { run.water = @follow(run, run.limit else Int.max_value()) }

  freed = if was is some(earlier) { total(earlier.water) } else { 0 }
  overlaps = @log.any(other => {
    other.id != run.id
      and not other.is_struck
      and max(other.opened, run.opened) < min(other.closed, run.closed)
  })

  is_in_earlier_season = @log.any(other => {
    other.season < @season() and not other.is_struck and run.opened < other.closed
  })

  is_in_running_turn = @running is some(running) and run.closed > running.opened
  has_no_flow = run.flow is none and @flow_at(run.opened) is none
  refusals = those_that_apply([
    (was is not none and run.season != @season(), "season is over"),
    (was is none and run.season != @season(), "A new season has started"),
    (@farms[run.farm].is_removed, "isn't on the ditch"),
    (run.closed < run.opened, "can't close before it opens"),
    (run.closed > @now, "hasn't come yet"),
    (not run.is_struck and is_in_earlier_season, "belongs to an earlier season"),
    (not run.is_struck and (overlaps or is_in_running_turn), "had the turn for part of that time"),
    (not run.is_struck and has_no_flow, "No reading had been posted"),
    (was == run, "what the log already says"),
    (@has_run_dry(), "The supply ran out"),
    (total(run.water) + @running_total() > @unshared() + freed, "more water than is left"),
  ])

  if refusals.is_empty() {
    @log.retain(it => it.id != run.id)
    @log.push(run)
    @follow_all_again(run.farm)
  }

  refusals
}

fn Model.follow_all_again(edit self, changed_farm: Int) {
  for i, run in copy @log {
    if run.is_struck { continue }
    water = @follow(run, total(run.water))
    if water != run.water { @log[i].knock_ons.push((changed_farm, run.water.delivered)) }
    @log[i].water = water
  }
}

pub fn Model.change_farm(
  edit self,
  farm: Int,
  miles: Miles,
  shares: Int,
  grower: Person,
) -> Refusals {
  if @farms[farm].is_removed { return ["isn't on the ditch"] }
  @farms[farm] = Plot { ..copy @farms[farm], miles, shares, grower }
  []
}

pub fn Model.remove_farm(edit self, farm: Int) -> Refusals {
  has_had_turn =
    @running?.farm == farm or @log.any(run => (run.season, run.farm) == (@season(), farm))
  refusals = those_that_apply([
    (@farms[farm].is_removed, "isn't on the ditch"),
    (has_had_turn, "has had a turn this season"),
  ])

  if refusals.is_empty() { @farms[farm].is_removed = true }
  refusals
}
