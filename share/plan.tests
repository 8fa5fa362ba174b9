// The spot that has this label.
pub fn at(label: Str) -> Spot {
  Spot { column: Int(label[0]) - 65, row: (label[1..].to_int() else panic("no row")) - 1 }
}

pub fn labels<T: Labeled>(places: [T]) -> List<Text> { places.map(it => it.label()) }

expect Spot { column: 2, row: 3 }.label() == "C4"
expect Spot { column: 25, row: 19 }.label() == "Z20"
expect labels(at("A1").neighbors()) == ["B1", "A2"]
expect labels(at("C4").neighbors()) == ["C3", "B4", "D4", "C5"]
expect listed([at("A1")]) == "A1"
expect listed(at("C4").neighbors()) == "C3, B4, D4 and C5"
expect listed(Plan.bare(4, 4).squares.keys()) == "A1, B1, C1, D1, A2 and 11 more"

test "a plan lists its booths in reading order" {
  plan = Plan.drawn(["E..a", ".o#.", "ba..", "...."])
  expect labels(plan.booths()) == ["D1", "B2", "A3", "B3"]
  expect labels(plan.booths_of("a")) == ["D1", "B3"]
  expect plan.at(at("E1")) is none
}

test "an exhibitor sees which booths are assigned, but only their own by name" {
  expect Plan.drawn(["E..a", ".o#.", "bc..", "...."]).as_seen_by("b")
    == Plan.drawn(["E..?", ".o#.", "b?..", "...."])
}
