// People do things in any order, allowed or not. The server has to accept just what the model in
// model.tests does, refuse the rest for one of the model's reasons, and show the same figures.
import calls { Edit, ExportCall, Seen }
import server/scenarios { TestClient, move_clock }
import ../share/ditch { Books }
import ../share/fixtures { acre_foot }
import ../share/units
import ../share/units { Flow, Miles, MinutesAgo, Supply, Tenths }
import ./corrections { Correctable, TurnDetails }
import ./farms { FarmDetails }
import ./gates
import ./helpers { ditch_shown, new_season, running_id, supply_change, valley }
import ./main { play }
import ./model { Model, Person, Plot, Refusals, Run }
import ./people { id_of }
import ./turns
import ./seasons

with scenarios

// A farm or a turn is picked by a number, which wraps around.
type Step =
  | carry_on  // The running gate closes, or else a farm that's called opens.
  | take_turn(minutes: u8)
  | open(Person, farm: u8, MinutesAgo?)
  | close(Person, farm: u8, MinutesAgo?)
  | stand_aside(Person, farm: u8, is_aside: Bool)
  | post_flow(tenths: u8)
  | set_supply(acre_feet: u8)
  | correct(turn: u8, opens_later: i8, closes_later: i8, tenths: u8?, is_struck: Bool)
  | correct_distance(turn: u8, Miles)
  | add_missed(farm: u8, hours_ago: u8, minutes: u8, tenths: u8?, season: u8?)
  | add_farm(Miles, shares: u8, grower: Person)
  | change_farm(farm: u8, Miles, shares: u8, grower: Person)
  | remove_farm(farm: u8)
  | start_season(acre_feet: u8, is_catching: Bool)

// What the clock does after a step.
table Pause | minutes: Int {
  no_time   | 0
  a_minute  | 1
  a_while   | 47
  hours     | 200
  set_back  | -30
}

// `clients` and `user_ids` are in the order of Person's cases.
data Trial { clients: List<TestClient>, user_ids: List<Text>, model: Model }

fn Trial.new(is_catching: Bool, supply: Supply = 12) -> Trial {
  v = valley(supply: supply, is_catching: is_catching)
  now = units.minute_of(Clock.now())
  farms: List<Plot> = [
    Plot { id: v.ann.farm_id, miles: 0, shares: 10, grower: :ann },
    Plot { id: v.bo.farm_id, miles: 3, shares: 20, grower: :bo },
    Plot { id: v.cy.farm_id, miles: 9, shares: 10, grower: :cy },
  ]

  Trial {
    clients: [copy v.ann.client, copy v.bo.client, copy v.cy.client, copy v.rider],
    user_ids: Person.all.map(person => id_of(v.rider, person.name)),
    model: Model {
      now,
      farms,
      supplies: [supply * acre_foot],
      catching: [is_catching],
      readings: [(now, 12.1)],
      started: now,
    },
  }
}

// Returns the reply, or none if the call was rightly refused.
fn Trial.send<T: Owned>(self, person: Person, call: ExportCall<T>, refusals: Refusals) -> T? {
  reply = @clients[Int(person)].send(call) catch refusal {
    expect refusals.any(words => refusal.message.contains(words))
    return none
  }

  expect refusals == []
  reply
}

fn Trial.farm(self, number: u8) -> Int { Int(number) % @model.farms.size }

fn Trial.turn(self, number: u8) -> Run? {
  @model.log.reversed().get(Int(number) % max(1, @model.log.size))
}

fn Trial.details_of(self, farm: Int) -> FarmDetails {
  Plot { miles, shares, grower, .. } = @model.farms[farm]
  name = ["Head", "Middle", "Tail"].get(farm).map(it => Text(it)) else "Farm {farm}"
  FarmDetails { name, miles, shares, grower_id: @user_ids[Int(grower)] }
}

fn details_of(run: Run) -> TurnDetails {
  (opened, closed) = (units.moment_of(run.opened), units.moment_of(run.closed))
  TurnDetails { opened, closed, flow: run.flow, is_struck: run.is_struck }
}

fn flow_of(tenths: u8) -> Flow { Tenths.units(Int(tenths) * 121 % 363) }

fn Trial.pass(edit self, minutes: Int) {
  move_clock(1m * minutes)
  @model.now += minutes
}

fn Trial.open(edit self, person: Person, farm: Int, ago: MinutesAgo) {
  refusals = @model.open(person, farm, ago)
  _ = @send(person, Server.gates.open(@model.farms[farm].id, ago), refusals) else return
  if edit @model.running is some(run) { run.id = running_id() }
}

fn Trial.close(edit self, person: Person, farm: Int, ago: MinutesAgo) {
  turn_id = copy (@model.running?.id else "none")
  refusals = @model.close(person, farm, ago)
  had = @send(person, Server.gates.close(@model.farms[farm].id, turn_id, ago), refusals) else return
  expect had == @model.log.last()?.water
}

fn Trial.carry_on(edit self, ago: MinutesAgo = 0) {
  if @model.running?.farm is some(farm) { return @close(@model.farms[farm].grower, farm, ago) }
  farm = @model.farms.find_where(it => it.id == ditch_shown().next()?.id) else return
  @open(@model.farms[farm].grower, farm, ago)
}

fn Trial.correct(edit self, was: Run, run: Run) {
  change = Edit.of(
    Correctable { details: details_of(was), miles: was.miles },
    Correctable { details: details_of(run), miles: run.miles },
  )

  refusals = @model.correct(run)
  _ = @send(:rider, Server.corrections.correct(run.id, change, "A slip"), refusals)
}

fn Trial.add_missed(
  edit self,
  farm: Int,
  opened: Int,
  closed: Int,
  flow: Flow?,
  meant_for: Int? = none,
) {
  run = Run { season: meant_for else @model.season(), farm, miles: 0, opened, closed, flow }
  adding =
    Server.corrections.add_missed(run.season, @model.farms[farm].id, details_of(run), "Missed")
  refusals = @model.correct(run)
  id = @send(:rider, adding, refusals) else return
  @model.log[@model.log.size - 1].id = id
}

fn Trial.perform(edit self, step: Step) {
  match step {
    :carry_on => @carry_on()
    :take_turn(minutes) => {
      @carry_on()
      @pass(60 + Int(minutes))
      @carry_on()
    }
    :open(person, number, ago) => @open(person, @farm(number), ago else 0)
    :close(person, number, ago) => @close(person, @farm(number), ago else 0)
    :stand_aside(person, number, is_aside) => {
      refusals = @model.stand_aside(person, @farm(number), is_aside)
      _ = @send(
        person,
        Server.gates.stand_aside(@model.farms[@farm(number)].id, is_aside),
        refusals,
      )
    }
    :post_flow(tenths) => {
      @model.post_flow(flow_of(tenths))
      _ = @send(:rider, Server.seasons.post_flow(flow_of(tenths)), [])
    }
    :set_supply(acre_feet) => {
      was = @model.supplies[@model.season() - 1] / acre_foot
      supply = Int(acre_feet) % 30 + 1
      refusals = @model.set_supply(supply * acre_foot)
      _ = @send(:rider, supply_change(was, supply, season: @model.season()), refusals)
    }
    :correct(number, opens_later, closes_later, tenths, is_struck) => {
      was = @turn(number) else return
      (opened, closed) = (was.opened + opens_later, was.closed + closes_later)
      @correct(was, Run { ..was, opened, closed, flow: tenths.map(flow_of), is_struck })
    }
    :correct_distance(number, miles) => {
      was = @turn(number) else return
      @correct(was, Run { ..was, miles })
    }
    :add_missed(number, hours_ago, minutes, tenths, season) => {
      opened = @model.now - Int(hours_ago % 12) * 60
      meant_for = season.map(it => Int(it) % @model.season() + 1)
      @add_missed(
        @farm(number),
        opened,
        opened + minutes,
        tenths.map(flow_of),
        meant_for: meant_for,
      )
    }
    :add_farm(miles, shares, grower) => {
      farm = @model.farms.size
      @model.farms.push(Plot { id: "", miles, shares: Int(shares) + 1, grower })
      id = @send(:rider, Server.farms.add(@details_of(farm)), []) else return
      @model.farms[farm].id = id
    }
    :change_farm(number, miles, shares, grower) => {
      (farm, was) = (@farm(number), @details_of(@farm(number)))
      refusals = @model.change_farm(farm, miles, Int(shares) + 1, grower)
      change = Edit.of(was, @details_of(farm))
      _ = @send(:rider, Server.farms.update(@model.farms[farm].id, change), refusals)
    }
    :remove_farm(number) => {
      farm = @farm(number)
      refusals = @model.remove_farm(farm)
      _ = @send(
        :rider,
        Server.farms.remove(@model.farms[farm].id, Seen.of(@details_of(farm))),
        refusals,
      )
    }
    :start_season(acre_feet, is_catching) => {
      supply = Int(acre_feet) % 30 + 1
      starting = new_season(ending: @model.season(), supply: supply, is_catching: is_catching)
      refusals = @model.start_season(supply * acre_foot, is_catching)
      _ = @send(:rider, starting, refusals)
    }
  }
}

fn Trial.books(self, season: Int) -> Books {
  supply = @model.supplies[season - 1]
  Books { supply, delivered: @model.delivered(season), lost: @model.lost(season) }
}

fn Trial.compare_board(self) {
  shown = ditch_shown()
  expect shown.books == @books(@model.season()) and shown.flow() == @model.readings.last()?.1
  expect shown.gates.sum(gate => gate.delivered) == shown.books.delivered
  expect shown.running.map(it => (copy it.farm_id, it.miles, it.opened))
    == @model.running.map(it => (copy @model.farms[it.farm].id, it.miles, it.opened))
  expect shown.running?.opening_reported == @model.running?.opening_reported
  expect shown.running_water(@model.now) == @model.running_water()
  for farm, plot in @model.farms {
    figures = (plot.miles, plot.shares, plot.is_aside, @model.received(farm))
    expect shown.gate(plot.id)
        .map(it => (it.miles, Int(it.shares), it.is_standing_aside, Int(it.delivered)))
      == if plot.is_removed { none } else { some(figures) }
  }
}

// This covers the seasons that have ended too.
fn Trial.compare_logs(self) {
  for season in 1..=@model.season() {
    log = @clients[0].send(Server.turns.log(season)) else panic("each season has a log")
    runs = @model.log.filter(run => run.season == season)
    expect log.books == @books(season) and log.turns.size == runs.size
    for run in runs {
      expect log.turns.first_where(it => it.id == run.id)?.version
        == turns.Version { details: details_of(run), miles: run.miles, water: run.water }
      page = @clients[0].send(Server.turns.one(run.id))
      expect log.turns.has(page.turn) and page.turn.passed_on == @model.passed_on_by(run)
      expect page.opening_reported == run.opening_reported
      expect page.closing_reported == run.closing_reported
      history = page.corrections.reversed()
      expect history.filter_map(it => (copy try it.knock_on_from, Int(try it.was?.water.delivered)))
        == run.knock_ons.map(((farm, credit)) => (Text(@details_of(farm).name), credit))
    }
  }
}

test "whatever people do, the server agrees with a plain model" (steps: [(Step, Pause); 32]) {
  set_time_limit(5m)
  play(() => {
    var trial = Trial(each(false, true))
    for (step, pause) in steps {
      trial.perform(step)
      trial.pass(pause.minutes)
      trial.compare_board()
    }

    trial.compare_logs()
  })
}

type Gap = Int where 0 <= it <= 90

// The steps above seldom put a turn in a gap of an earlier season, so these begin with such gaps.
test "across seasons, the server agrees with the model about a turn's date" (
  turns: [(Gap, Bool, Bool); 4],
  missed: [(u8, i8, Gap); 6],
) {
  set_time_limit(5m)
  play(() => {
    var trial = Trial(false)
    for (gap, is_struck, ends_season) in turns {
      trial.pass(60 + gap)
      trial.perform(:take_turn(0))
      if is_struck { trial.perform(:correct(0, 0, 0, none, true)) }
      if ends_season { trial.perform(:start_season(29, false)) }
    }

    trial.pass(300)
    for (number, offset, minutes) in missed {
      opened = (trial.turn(number) else panic("there are four")).closed + offset
      trial.add_missed(0, opened, opened + minutes, none)
      trial.compare_board()
    }

    trial.compare_logs()
  })
}

type Move = Int where -600 <= it <= 600

// What the rider does to a busy log. A turn is shortened at each end, and then moved.
type Mending =
  | retime(turn: u8, opens_later: Gap, closes_sooner: Gap, Move?, tenths: u8?)
  | strike_or_bring_back(turn: u8)
  | move_gate(turn: u8, Miles)
  | add_after(turn: u8, farm: u8, Gap, minutes: Gap, tenths: u8?)

fn Trial.mend(edit self, mending: Mending) {
  match mending {
    :retime(number, opens_later, closes_sooner, move, tenths) => {
      was = @turn(number) else return
      opened = min(was.opened + opens_later, was.closed)
      (closed, by) = (max(opened, was.closed - closes_sooner), move else 0)
      @correct(was, Run {
        ..was,
        opened: opened + by,
        closed: closed + by,
        flow: tenths.map(flow_of),
      })
    }
    :strike_or_bring_back(number) => {
      was = @turn(number) else return
      @correct(was, Run { ..was, is_struck: not was.is_struck })
    }
    :move_gate(number, miles) => @perform(:correct_distance(number, miles))
    :add_after(number, farm, gap, minutes, tenths) => {
      opened = (@turn(number) else return).closed + gap / 3
      @add_missed(@farm(farm), opened, opened + minutes / 2, tenths.map(flow_of))
    }
  }
}

// The first test's turns are seldom close enough together for a correction to change a catch.
test "however a busy log is corrected, every catch agrees with the model" (
  miles: [Miles; 3],
  turns: [(Gap, u8, u8); 6],
  mendings: [Mending; 12],
  has_little_water: Bool,
) {
  set_time_limit(5m)
  play(() => {
    var trial = Trial(true, supply: if has_little_water { 15 } else { 500 })
    for farm, distance in miles { trial.perform(:change_farm(u8(farm), distance, 9, :ann)) }
    for i, (gap, minutes, tenths) in turns {
      trial.pass(gap)
      trial.carry_on()
      trial.pass(2 * Int(minutes))
      if flow_of(tenths) > 0 { trial.perform(:post_flow(tenths)) }
      trial.pass(gap)
      if i < 5 { trial.carry_on() }  // The last is left running.
    }

    for mending in mendings {
      trial.mend(mending)
      trial.compare_board()
    }

    trial.carry_on()
    trial.compare_logs()
  })
}

// What may happen between a gate's moving and its report.
type Meanwhile =
  | nothing
  | flow_changes(tenths: u8)
  | supply_changes(acre_feet: u8)
  | season_starts(is_catching: Bool)
  | last_turn_is_struck
  | clock_is_set_back

// The first test's late reports are few, and are mostly refused for some other reason.
test "however late the reports come, the server agrees with the model" (
  reports: [(Gap, Meanwhile, Gap, MinutesAgo); 20],
) {
  set_time_limit(5m)
  play(() => {
    var trial = Trial(each(false, true), supply: 2)
    for (before, meanwhile, after, ago) in reports {
      trial.pass(before)
      match meanwhile {
        :nothing => {}
        :flow_changes(tenths) => trial.perform(:post_flow(tenths))
        :supply_changes(acre_feet) => {
          // It stays close to what has gone, so that it often runs out.
          books = trial.books(trial.model.season())
          trial.perform(:set_supply(u8((books.delivered + books.lost) / acre_foot) + acre_feet % 3))
        }
        :season_starts(is_catching) => trial.perform(:start_season(1, is_catching))
        :last_turn_is_struck => trial.mend(:strike_or_bring_back(0))
        :clock_is_set_back => trial.pass(-60)
      }

      trial.pass(after / 3)
      trial.carry_on(ago: ago)
      trial.compare_board()
    }

    trial.compare_logs()
  })
}
