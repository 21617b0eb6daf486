// Lemmas about the flow, counted a minute at a time.
part of water

proof fn nothing_flows_before_first(readings: [Reading], from: Int, to: Int) {
  decreases max(0, to - from)
  claim if every reading in readings { to <= reading.at } { flowed(readings, from, to) == 0 }

  if from < to { nothing_flows_before_first(readings, from, to - 1) }
}

proof fn reading_holds_until_next(readings: [Reading], i: Int, from: Int, to: Int) {
  require 0 <= i < readings.size and (i + 1 == readings.size or to <= readings[i + 1].at)
  decreases max(0, to - from)

  spec reading = readings[i]
  claim if are_oldest_first(readings) {
    flowed(readings, from, to)
      == flowed(readings, from, min(reading.at, to))
        + 6 * reading.flow.units * max(0, to - max(reading.at, from))
  }

  if from < to and reading.at < to {
    reading_holds_until_next(readings, i, from, to - 1)
    prove if are_oldest_first(readings) { flow_in(readings, to - 1) == 6 * reading.flow.units }
  }
}

// Two lists of readings that give the same flow in each minute give the same total.
pub proof fn same_flow_same_total(a: [Reading], b: [Reading], from: Int, to: Int) {
  require every minute in from..to { flow_in(a, minute) == flow_in(b, minute) }
  decreases max(0, to - from)
  claim flowed(a, from, to) == flowed(b, from, to)

  if from < to { same_flow_same_total(a, b, from, to - 1) }
}

// A reading replaces all the earlier ones.
pub proof fn earlier_readings_are_spent(readings: [Reading], first: Int, from: Int, to: Int) {
  require 0 <= first <= readings.size
  require first == 0 or (first < readings.size and readings[first].at <= from)
  claim flowed(readings[first..], from, to) == flowed(readings, from, to)

  same_flow_same_total(readings[first..], readings, from, to)
}

// What flows by a later time is what had flowed by an earlier one, and what flows in between.
pub proof fn flow_adds_up(readings: [Reading], from: Int, middle: Int, to: Int) {
  claim flowed(readings, from, max(middle, to))
    == flowed(readings, from, middle) + flowed(readings, max(from, middle), to)
  claim flowed(readings, from, to) <= flowed(readings, from, max(middle, to))
}
