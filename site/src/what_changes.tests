import ../../share/plan { Square }

type Squares = List<Square> where it.size == 16

fn plan_of(squares: Squares) -> Plan {
  var plan = Plan.bare(4, 4)
  for i, spot in plan.squares.keys() { plan.squares[spot] = squares[i] }
  plan
}

fn expect_each_named(before: Plan, after: Plan) {
  notes = notable_changes(before, after, Map())
  for spot, was in before.squares {
    now = after.at(spot) else never
    for (start, noun, is_expected) in [
      ("Adds", "exit", now is :exit and was is not :exit),
      ("Removes", "exit", was is :exit and now is not :exit),
      ("Removes", "pillar", was is :pillar and now is not :pillar),
    ] {
      expect is_expected == notes.any(note => {
        note.starts_with(start) and note.contains(noun) and note.contains(spot.label())
      })
    }
  }
}

test "the review names just the exits and pillars that come or go, however many" (
  before: Squares,
  after: Squares,
) {
  expect_each_named(plan_of(before), plan_of(after))
}
