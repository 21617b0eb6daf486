// Where things lie in the drawing of the ditch, in percent of its width and height. The gates are
// evenly spaced, as on a railway map, so that neighbors never overlap.

const headgate_x = 1.5
const tail_x = 94.0

// How far it is from one gate to the next.
pub fn spacing(gate_count: Int) -> F64 { (tail_x - headgate_x) / F64(max(1, gate_count)) }

// Gate 0 is the nearest to the headgate.
pub fn gate_x(index: Int, gate_count: Int) -> F64 {
  headgate_x + (tail_x - headgate_x) * F64(index + 1) / F64(gate_count)
}

// The ditch winds a little, and falls toward its tail.
pub fn y_at(x: F64) -> F64 { 44.0 + 0.12 * x + 7.0 * (x / 7.5).sin() }

// How far the water has got, if it has come `miles` toward the gate at `target`.
pub fn front_x(gate_miles: [F64], target: Int, miles: F64) -> F64 {
  var from_x = headgate_x, from_miles = 0.0
  for i, to_miles in gate_miles[..target + 1] {
    to_x = gate_x(i, gate_miles.size)
    if miles < to_miles {
      return from_x + (to_x - from_x) * (miles - from_miles) / (to_miles - from_miles)
    }

    (from_x, from_miles) = (to_x, to_miles)
  }

  from_x
}

// The points of a line from the headgate to here.
pub fn points_to(end_x: F64) -> Text {
  var points = "", x = headgate_x
  while x < end_x {
    points.add("{point(x)} ")
    x += 0.5
  }

  points + point(end_x)
}

pub fn all_points() -> Text { points_to(99.0) }

fn point(x: F64) -> Text { "{x.to_fixed(2)},{y_at(x).to_fixed(2)}" }

test "the water is drawn between the gates that it's between, and stops at its own" {
  miles = [0.0, 3.0, 3.0, 9.0]
  expect front_x(miles, 3, 1.5) == (gate_x(0, 4) + gate_x(1, 4)) / 2.0
  expect front_x(miles, 3, 6.0) == (gate_x(2, 4) + gate_x(3, 4)) / 2.0
  expect front_x(miles, 1, 50.0) == gate_x(1, 4)
  expect front_x(miles, 0, 0.0) == gate_x(0, 4)
}
