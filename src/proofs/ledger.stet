// Lemmas about the saved readings.
part of ledger

proof fn later_readings_change_nothing(a: State, b: State, from: Minute, to: Minute) {
  require every at: Minute {
    if at < to { a.readings.row(at) == b.readings.row(at) }
  }

  claim water.flowed(all_readings(a), from, to) == water.flowed(all_readings(b), from, to)

  prove every minute in from..to {
    water.flow_in(all_readings(a), minute) == water.flow_in(all_readings(b), minute)
  } by {
    flow_is_latest_reading(a, minute)
    flow_is_latest_reading(b, minute)
  }

  water.same_flow_same_total(all_readings(a), all_readings(b), from, to)
}

proof fn flow_is_latest_reading(db: State, minute: Minute) {
  claim if all_readings(db).last_where(reading => reading.at <= minute) is some(latest) {
    latest.at <= minute and db.readings.row(latest.at)?.flow == latest.flow and every at: Minute {
      if latest.at < at <= minute { db.readings.row(at) is none }
    }
  } else {
    every at: Minute {
      if at <= minute { db.readings.row(at) is none }
    }
  }
}
