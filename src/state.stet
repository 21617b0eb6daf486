// What the server saves. rules.stet has the rules that every change has to follow. Rows are held in
// memory, and each change is synced to a log on disk before the reply is sent.
part rules
part rules/gates
part rules/log
part rules/rows
part rules/seasons
part rules/who

import server/members
import server/private_rows { Private }
import server/saved_state
import server/store
import ../share/ditch { Books, Running }
import ../share/units
import ../share/units { CubicFeet, Flow, Miles, Minute, Name, Reason, Shares, TurnSize }
import ../share/water
import ../share/water { Reading, Water }
import ./catches
import ./ledger
import ./roles
import ./roles { Role }

pub type UserName = Text
  where not it.is_blank() and it.char_count() <= 100, "Enter a name of up to 100 characters."

pub data Farm {
  name: Name,
  miles: Miles,
  shares: Shares,
  grower_id: Text? = none,  // The account that reports for its gate.
  is_standing_aside: Bool = false,
  is_removed: Bool = false,  // Its row is kept for the logs of earlier seasons.
}

pub data Season {
  name: Name,
  started: Minute,
  turn_size: TurnSize,
  books: Books,
  is_catching: Bool = false,  // The next gate catches the water left in the ditch.
}

// The amounts are in acre-feet.
pub data SupplyChange { at: Minute, was: Int, supply: Int, reason: Reason }

pub data PostedReading { flow: Flow, posted_by: Text }

pub data OpenTurn { turn: Running, opened_by: Text }

// No turn is ever erased, so this keeps a grower from filling the log. It allows one each half
// hour.
pub const max_turns_a_day = 48

// What the log says of a turn.
pub data Entry {
  opened: Minute,
  closed: Minute,
  miles: Miles,
  water: Water,
  flow: Flow? = none,       // The rider's own figure, if the readings were wrong.
  is_struck: Bool = false,  // It never happened.
} where opened <= closed and (not is_struck or water.delivered + water.seeped + water.in_ditch == 0)

pub fn Entry.overlaps(self, other: Entry) -> Bool {
  claim result
    == (not @is_struck
      and not other.is_struck
      and any minute in @opened..@closed { other.opened <= minute < other.closed })

  not @is_struck and not other.is_struck and max(@opened, other.opened) < min(@closed, other.closed)
}

// A catch passes over a turn that's struck or has no length.
pub fn Entry.has_run(self) -> Bool { not @is_struck and @opened < @closed }

pub fn Entry.is_over_by(self, minute: Minute) -> Bool { @is_struck or @closed <= minute }

// Whether it has just the water that flowed, by the rider's own figure or else by these readings.
// `limit` is where the supply ran out, if it did.
pub spec fn Entry.accounts_for(self, readings: [Reading], limit: CubicFeet?) -> Bool {
  spec flows = if @flow is some(flow) { [Reading { at: @opened, flow }] } else { readings }
  spec flowed = water.flowed(flows, @opened, @closed)
  @water.is_measured(
    flows,
    @miles,
    @opened,
    @closed,
    if limit is some(most) { most } else { flowed },
  ) and @water.drawn() <= units.max_acre_feet * units.cubic_feet_per_acre_foot
}

// How much of the water that it left in the ditch reaches another gate while that's open. The water
// takes 20 minutes a mile from when it left the headgate.
pub spec fn Entry.passes_on(
  self,
  readings: [Reading],
  miles: Miles,
  opened: Minute,
  closed: Minute,
) -> Int {
  max(
    0,
    @left_over_by(readings, closed - 2 * miles.units)
      - @left_over_by(readings, opened - 2 * miles.units),
  )
}

// How much of that water was drawn before this minute.
pub spec fn Entry.left_over_by(self, readings: [Reading], minute: Int) -> Int {
  spec flows = if @flow is some(flow) { [Reading { at: @opened, flow }] } else { readings }
  spec too_late_from = max(@opened, @closed - 2 * @miles.units)
  min(water.flowed(flows, too_late_from, min(minute, @closed)), @water.in_ditch)
}

pub data Correction {
  at: Minute,
  by: Text,
  reason: Reason,
  was: Entry?,  // It's none if this is the correction that added the turn.
  // The farm whose turn the rider changed, if that changed this catch.
  knock_on_from: Text? = none,
}

// A turn that has finished.
pub data Turn {
  season: Int,
  farm_id: Text,
  entry: Entry,
  opened_by: Text,
  closed_by: Text,
  corrections: List<Correction> = [],
  // When each report arrived, if it was late. They're outside the entry, which corrections change.
  opening_reported: Minute? = none,
  closing_reported: Minute? = none,
}

// What the log said as the gate closed. It's none if the rider added the turn.
pub fn Turn.as_reported(self) -> Entry? {
  if @corrections.first() is some(first) { first.was } else { @entry }
}

pub data TurnIndexes { season: store.Index<Int> }

pub TurnIndexes is store.Indexes<Text, Turn> {
  fn add_keys(edit self, _id: Text, turn: Turn) { @season.add(turn.season) }
}

pub type Message = Text
  where not it.is_blank() and it.char_count() <= 500, "Write a message of up to 500 characters."

pub data Question { turn_id: Text, at: Minute, text: Message, answer: Message? = none }

// Only the questions are private. The rest is the ditch's common record.
pub type State {
  // By user id. These are shown to others, and email addresses aren't.
  pub names: store.Table<Text, UserName> = store.Table(),
  pub farms: store.Table<Text, Farm> = store.Table(),
  pub season_number: Int = 0,  // The current season, or 0 before the first.
  pub seasons: store.Table<Int, Season> = store.Table(),
  pub supply_changes: store.Table<(Int, Text), SupplyChange> = store.Table(),  // by season and id
  pub readings: store.Table<Minute, PostedReading> = store.Table(),
  pub open: OpenTurn? = none,  // There's no room here for a second farm to hold the turn.
  pub turns: store.Table<Text, Turn, store.InMemory, TurnIndexes> = store.Table(),
  pub questions: store.Table<(Int, Text), Private<Question>> = store.Table(),  // by season and id
}

pub State is store.Tables

pub const database = saved_state.Database<State>.new()

// Users sign in with an email address that they've shown is theirs. Their session is in a cookie.
pub const store_options: saved_state.Options = saved_state.Options {
  members: members.Options {
    token_transport: :cookie,
    names: :confirmed_emails,
    top_role: Role.rider.rank(),  // so that a rider who leaves can be removed by the next
  },
}
