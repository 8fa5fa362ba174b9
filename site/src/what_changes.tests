import ../../share/plan { north, redrawn, Square }

type Squares = List<Square> where it.size == 16

fn plan_of(squares: Squares) -> Plan {
  var plan = Plan.bare(4, 4)
  for i, spot in plan.squares.keys() { plan.squares[spot] = squares[i] }
  plan
}

fn expect_each_named(before: Plan, after: Plan) {
  notes = notable_changes(before, after, Map())
  for spot, was in before.squares {
    now = after.at(spot) else never
    for (start, noun, is_expected) in [
      ("Adds", "exit", now is :exit and was is not :exit),
      ("Removes", "exit", was is :exit and now is not :exit),
      ("Removes", "pillar", was is :pillar and now is not :pillar),
    ] {
      expect is_expected == notes.any(note => {
        note.starts_with(start) and note.contains(noun) and note.contains(spot.label())
      })
    }
  }
}

test "the review names just the exits and pillars that come or go, however many" (
  before: Squares,
  after: Squares,
) {
  expect_each_named(plan_of(before), plan_of(after))
}

test "the review names an ordinary booth once, if it's lost or changes shape" {
  in_force = north(["C3–D3 a", "B3 o", "C4 o", "D4 o", "C2 #"])
  cases: List<(List<Text>, List<Text>)> = [
    (["C3–D3 b"], ["Acme loses C3–D3, which isn't a corner."]),
    (["C3 a", "D3 a"], ["Acme has C3 and D3 in place of C3–D3, which isn't a corner."]),
    (["C3–D4 a"], ["Acme has C3–D4 in place of C3–D3, which isn't a corner."]),
    (["C4–D4 o", "E3 o"], []),
  ]

  names = Map.of([("a", "Acme")], it => (Text(it.0), Text(it.1)))
  for (parts, notes) in cases {
    expect notable_changes(in_force, redrawn(in_force, parts.map(it => it[..])), names) == notes
  }
}
