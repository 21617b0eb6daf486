// What the server saves, and the rules that every change has to follow. Rows are held in memory,
// and each change is synced to a log on disk before the reply is sent.
import server/members
import server/saved_state
import server/store
import ../share/ditch { Books }
import ../share/units
import ../share/units { Flow, Miles, Minute, Name, Reason, Shares, TurnSize }
import ./roles
import ./roles { Role }

pub type UserName = Text
  where not it.is_blank() and it.char_count() <= 100, "Enter a name of up to 100 characters."

pub data Farm {
  name: Name,
  miles: Miles,
  shares: Shares,
  grower_id: Text? = none,  // The account that reports for its gate.
}

pub data Season { name: Name, started: Minute, turn_size: TurnSize, books: Books }

// The amounts are in acre-feet.
pub data SupplyChange { at: Minute, was: Int, supply: Int, reason: Reason }

pub data PostedReading { flow: Flow, posted_by: Text }

pub type State {
  // By user id. These are shown to others, and email addresses aren't.
  pub names: store.Table<Text, UserName> = store.Table(),
  pub farms: store.Table<Text, Farm> = store.Table(),
  pub season_number: Int = 0,  // The current season, or 0 before the first.
  pub seasons: store.Table<Int, Season> = store.Table(),
  pub supply_changes: store.Table<(Int, Text), SupplyChange> = store.Table(),  // by season and id
  pub readings: store.Table<Minute, PostedReading> = store.Table(),
}

pub State is store.Tables

pub const database = saved_state.Database<State>.new()

// Users sign in with an email address that they've shown is theirs. Their session is in a cookie.
pub const store_options: saved_state.Options = saved_state.Options {
  members: members.Options {
    token_transport: :cookie,
    names: :confirmed_emails,
    top_role: Role.rider.rank(),  // so that a rider who leaves can be removed by the next
  },
}

pub State is saved_state.Stored {
  keeps_members = true
  keeps_jobs = true
  staff_role = Role.rider.rank()

  // This runs after every change, and nothing is saved if a rule is broken. `stet prove` shows that
  // no mutation breaks one that has a `proved require`.
  fn rules(before: State, after: State, edit tx: saved_state.Tx) {
    State { names, farms, season_number, seasons, supply_changes, readings } = after
    is_rider = roles.is_rider(tx.role)

    only_own_name = names.all_changes(before.names, (member_id, _, _) => member_id == tx.user_id)
    tx.guard_rule("only the rider can set someone else's name", is_rider or only_own_name)

    kept_farms = tx.keeps_rule(
      "only the rider changes the farms",
      is_rider or farms.all_changes(before.farms, (_, _, _) => false),
    )
    proved require kept_farms

    same_supply = season_number == before.season_number
      and seasons.all_changes(before.seasons, (_, _, _) => false)
      and supply_changes.all_changes(before.supply_changes, (_, _, _) => false)
      and readings.all_changes(before.readings, (_, _, _) => false)
    kept_supply =
      tx.keeps_rule("only the rider posts the flow and sets the supply", is_rider or same_supply)
    proved require kept_supply

    now = units.minute_of(tx.now)
    kept_readings = tx.keeps_rule(
      "a reading never changes the past",
      readings.all_changes(before.readings, (at, _, _) => at >= now),
    )
    proved require kept_readings
  }
}
