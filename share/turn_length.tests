// plan.tests compares a turn's length with its due time, whatever it catches.
import ./fixtures { acre_foot }

test "the tail's turn runs longer for the same water" {
  readings = [Reading { at: 0, flow: 12.1 }]
  at_head = ExplainedTurn { goal: 5 * acre_foot, miles: 0, opens: 0, readings }
  expect at_head.length() == TurnLength { travel: 0, watering: 300, making_up_seepage: 0 }
  expect ExplainedTurn { ..at_head, miles: 9 }.length()
    == TurnLength { travel: 180, watering: 300, making_up_seepage: 66 }
}
