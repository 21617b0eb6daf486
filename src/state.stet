// What the server saves, and the rules that every change has to follow. Rows are held in memory,
// and each change is synced to a log on disk before the reply is sent.
import server/members
import server/saved_state
import server/store
import ../share/units { Miles, Name, Shares }
import ./roles
import ./roles { Role }

pub type UserName = Text
  where not it.is_blank() and it.char_count() <= 100, "Enter a name of up to 100 characters."

pub data Farm {
  name: Name,
  miles: Miles,
  shares: Shares,
  grower_id: Text? = none,  // The account that reports for its gate.
}

pub type State {
  // By user id. These are shown to others, and email addresses aren't.
  pub names: store.Table<Text, UserName> = store.Table(),
  pub farms: store.Table<Text, Farm> = store.Table(),
}

pub State is store.Tables

pub const database = saved_state.Database<State>.new()

// Users sign in with an email address that they've shown is theirs. Their session is in a cookie.
pub const store_options: saved_state.Options = saved_state.Options {
  members: members.Options {
    token_transport: :cookie,
    names: :confirmed_emails,
    top_role: Role.rider.rank(),  // so that a rider who leaves can be removed by the next
  },
}

pub State is saved_state.Stored {
  keeps_members = true
  keeps_jobs = true
  staff_role = Role.rider.rank()

  // This runs after every change, and nothing is saved if a rule is broken. `stet prove` shows that
  // no mutation breaks one that has a `proved require`.
  fn rules(before: State, after: State, edit tx: saved_state.Tx) {
    State { names, farms } = after
    is_rider = roles.is_rider(tx.role)

    only_own_name = names.all_changes(before.names, (member_id, _, _) => member_id == tx.user_id)
    tx.guard_rule("only the rider can set someone else's name", is_rider or only_own_name)

    kept_farms = tx.keeps_rule(
      "only the rider changes the farms",
      is_rider or farms.all_changes(before.farms, (_, _, _) => false),
    )
    proved require kept_farms
  }
}
