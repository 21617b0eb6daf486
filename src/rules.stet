// The rules about saved data. They run after every change, and nothing is saved if one is broken.
// `stet prove` shows that no mutation can break one that has a `proved require`. Until the first
// season `season_number` is 0, which lets the sample bring a past of its own.
//
// The checks are grouped as NOTES.md groups its rules, and give their rules' numbers there.
//
// | In NOTES.md     | Rules    | Checked in                                          |
// | Who may do what | 1 to 3   | rules/who.stet                                      |
// | The gates       | 4 to 8   | rules/gates.stet, and `invariants` for the overlaps |
// | The log         | 9 and 10 | rules/log.stet                                      |
// | The seasons     | 11 to 16 | rules/seasons.stet, and `invariants` for the books  |
part of state

pub State is saved_state.Stored {
  keeps_members = true
  keeps_jobs = true
  staff_role = Role.rider.rank()

  fn rules(before: State, after: State, edit tx: saved_state.Tx) {
    // A new table won't compile until it's listed here, and so gets a thought about its rules.
    State {
      names: _,
      farms: _,
      season_number: _,
      seasons: _,
      supply_changes: _,
      readings: _,
      open: _,
      turns: _,
      questions: _,
    } = after

    // Only the first rule that's broken is reported, so rules.tests depends on their order.
    check_who_changed_it(before, after, edit tx)
    check_gates(before, after, edit tx)
    check_log(before, after, edit tx)
    check_seasons(before, after, edit tx)

    // No change makes two turns overlap. This is proved without the checks in `invariants`.
    if not tx.skips_proof {
      proved require if before.is_valid() { after.is_valid() }

      // Nor does any leave a turn with the wrong catch. This is proved without the guard in
      // `check_log`.
      proved require if before.is_valid() and catches.are_all_right(before) {
        catches.are_all_right(after)
      }
    }
  }

  // A release also tests these on all the rows that it starts with.
  fn invariants(before: State, after: State, edit checks: saved_state.Checks) {
    // Rule 11.
    kept_books = checks.keeps_rule("the books agree with the log", books_agree(before, after))
    proved require kept_books

    // Rule 5.
    no_overlap = has_no_overlap(before, after)
    checks.guard_rule("no two turns overlap", no_overlap)

    in_order = log_ends_before_running_turn(before, after)
    checks.guard_rule("the log ends before the running turn starts", in_order)

    // Those two checks are enough to show that the rows that a release starts with are valid.
    proved require if before.is_valid() and checks.have_passed() and no_overlap and in_order {
      after.is_valid()
    }
  }
}

// ## What the groups share

// `all_changes` tests each row that differs, so this passes only if there are none.
fn is_unchanged<K: store.SavedKey, V: Copy + Owned + Equal, In: store.Place<V>, By: store.Indexes<K, V>>(
  before: store.Table<K, V, In, By>,
  after: store.Table<K, V, In, By>,
) -> Bool {
  after.all_changes(before, (_, _, _) => false)
}

fn is_closing(before: State, after: State, turn_id: Str) -> Bool {
  before.open?.turn.id == turn_id and after.open is none
}

// Whether a turn's latest correction came from a change to another turn. Its times and its own
// water then stay as they were, by `knock_ons_change_only_catches`, so the rules about those pass
// over it.
fn is_knock_on(turn: Turn) -> Bool { turn.corrections.last()?.knock_on_from is not none }
