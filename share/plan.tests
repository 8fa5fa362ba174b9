import ./booth { named }

// The spot that has this label.
pub fn at(label: Str) -> Spot {
  Spot { column: Int(label[0]) - 65, row: (label[1..].to_int() else panic("no row")) - 1 }
}

pub fn labels<T: Labeled>(places: [T]) -> List<Text> { places.map(it => it.label()) }

// The same plan, with each of these drawn over it in turn. A part is a name and then a letter, as
// `Plan.drawn` reads it, or an exhibitor's id. So "C3–E5 a" is a's island, and "B1 #" is a pillar.
pub fn redrawn(take plan: Plan, parts: [Str]) -> Plan {
  for part in parts {
    (label, some(what)) = part.cut(' ') else panic("it doesn't say what to draw")
    square = if what.size == 1 { square_for(what[0]) } else { Square.assigned_booth(what) }
    for spot in named(label).spots() {
      plan.squares[spot] = if square.is_booth() {
        Square.of_booth(named(label), square.exhibitor())
      } else {
        square
      }
    }
  }

  plan
}

// The hall called North, which is all aisle but for an exit at A1 and these parts.
pub fn north(parts: [Str] = []) -> Plan { redrawn(redrawn(Plan.bare(8, 8), ["A1 E"]), parts) }

pub const island_plan = north(["C3–E5 a", "G7 b"])

expect Spot { column: 2, row: 3 }.label() == "C4"
expect Spot { column: 25, row: 19 }.label() == "Z20"
expect labels(at("A1").neighbors()) == ["B1", "A2"]
expect labels(at("C4").neighbors()) == ["C3", "B4", "D4", "C5"]
expect listed([at("A1")]) == "A1"
expect listed(at("C4").neighbors()) == "C3, B4, D4 and C5"
expect listed(Plan.bare(4, 4).squares.keys()) == "A1, B1, C1, D1, A2 and 11 more"

test "a plan lists its booths in reading order" {
  plan = Plan.drawn(["E..a", ".o#.", "ba..", "...."])
  expect labels(plan.booths()) == ["D1", "B2", "A3", "B3"]
  expect labels(plan.booths_of("a")) == ["D1", "B3"]
  expect plan.at(at("E1")) is none
}

test "an exhibitor sees which booths are assigned, but only their own by name" {
  expect Plan.drawn(["E..a", ".o#.", "bc..", "...."]).as_seen_by("b")
    == Plan.drawn(["E..?", ".o#.", "b?..", "...."])
}

test "a joined booth is listed once, and booths that only touch stay separate" {
  plan = redrawn(island_plan, ["F3–F5 a", "A8–B8 o"])
  expect labels(plan.booths()) == ["C3–E5", "F3–F5", "G7", "A8–B8"]
  expect labels(plan.booths_of("a")) == ["C3–E5", "F3–F5"]
  expect plan.booth_at(at("E5")) == named("C3–E5") and not plan.has(named("C3"))
  expect plan.torn_spots().is_empty()
}

test "a booth is torn if it's painted over, overlapped, shared or cut off by a wall" {
  double = north(["C3–D3 a"])
  expect labels(redrawn(double, [each("D3 .", "D3 a", "D3–D4 a")]).torn_spots()) == ["C3"]

  var shared = copy double
  shared.squares[at("D3")] = :joined_booth(named("C3–D3"), each(some("b"), none))
  expect labels(shared.torn_spots()) == ["C3", "D3"]

  var stray = copy double
  stray.squares[at("H8")] = :joined_booth(named(each("C3–D3", "H8–I8", "H8")), "a")
  expect labels(stray.torn_spots()) == ["H8"]
}

test "an exhibitor sees the outline of another's joined booth, and not whose it is" {
  expect north(["C3–E5 a", "G7–H7 b", "A8–B8 o"]).as_seen_by("b")
    == north(["C3–E5 ?", "G7–H7 b", "A8–B8 o"])
}
