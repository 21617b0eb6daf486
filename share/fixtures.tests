// Plain values for the tests of the arithmetic. The scenes' helpers are in src/helpers.tests.
import ./ditch { Books, Ditch, Gate }
import ./units
import ./units { Miles, Shares }
import ./water { Reading }

pub const acre_foot = 43_560

pub fn gate(id: Str, miles: Miles, shares: Shares, acre_feet: Int = 0) -> Gate {
  Gate { id, name: id, miles, shares, delivered: acre_feet * acre_foot }
}

// A season of 100 acre-feet, flowing at one an hour, in which a turn brings half of one a share.
pub fn ditch_of(gates: List<Gate>, lost_acre_feet: Int = 0) -> Ditch {
  delivered = gates.sum(it => it.delivered)
  Ditch {
    books: Books { supply: 100 * acre_foot, delivered, lost: lost_acre_feet * acre_foot },
    turn_per_share: acre_foot / 2,
    gates,
    readings: [Reading { at: 0, flow: 12.1 }],
  }
}

// Each step is the minutes to skip since the last reading, and a flow in tenths. Some flows are
// zero.
pub fn readings_from(steps: [(u8, u8)]) -> List<Reading> {
  var readings = List<Reading>(), at = 0
  for (gap, tenths) in steps {
    at += Int(gap) + 1
    readings.push(Reading {
      at,
      flow: units.Tenths.units(if tenths < 40 { 0 } else { Int(tenths) }),
    })
  }

  readings
}
