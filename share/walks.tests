import ./booth { named }
import ./plan { at, island_plan, labels, north, Square }

const winding = Plan.drawn([
  "Eo#o.",
  ".#...",
  "...#o",
  "o#oo#",
])

test "a walk goes along aisles, and counts the step onto the exit" {
  lengths = measure(winding)
  walked = winding.booths().map(it => (it.label(), lengths.get(it.top_left()) else -1))
  expect walked == [("B1", 1), ("D1", 7), ("E3", 8), ("A4", 3), ("C4", 5), ("D4", -1)]
  expect longest(winding) == 8
}

test "a walk of exactly the limit passes, and a booth with no way out never does" {
  expect labels(failing(winding, 99)) == ["D4"]
  expect labels(failing(winding, 8)) == ["D4"]
  expect labels(failing(winding, 7)) == ["E3", "D4"]
}

test "a hall with no exit fails for every booth, and one with no booths passes" {
  expect labels(failing(Plan.drawn(["o...", "....", "....", "...a"]), 99)) == ["A1", "D4"]
  expect failing(Plan.bare(4, 4), 1).is_empty() and longest(Plan.bare(4, 4)) is none
}

test "a route goes to the nearest exit, and never through a booth" {
  plan = Plan.drawn(["aoE.", ".##.", "....", "...E"])
  expect labels(route(plan, measure(plan), at("A1"))) == ["A1", "A2", "A3", "B3", "C3", "D3", "D4"]
  expect route(winding, measure(winding), at("D4")).is_empty()
}

// The booth's walk, and the square that it's from.
fn walk_of(plan: Plan, label: Str) -> (Int?, Text) {
  lengths = measure(plan)
  start = worst_placed(lengths, named(label))
  (lengths.get(start), start.label())
}

test "an island's middle has a way out, and its walk is from its worst-placed square" {
  expect walk_of(island_plan, "C3–E5") == (some(8), "E5")
  expect failing(island_plan, 12).is_empty()
  expect labels(failing(island_plan, 7)) == ["C3–E5", "G7"]
}

test "every step through one's own booth counts" {
  plan = north(["C1–F1 o", "B1 #", "C2–E2 #"])
  expect walk_of(plan, "C1–F1") == (some(12), "C1") and measure(plan).get(at("F1")) == 9
  expect labels(route(plan, measure(plan), at("C1")))[..5] == ["C1", "D1", "E1", "F1", "F2"]
  expect failing(plan, 12).is_empty() and labels(failing(plan, 11)) == ["C1–F1"]
  expect longest(plan) == 12
}

test "nobody walks through another booth, even their own exhibitor's" {
  plan = north(["A3–F3 a", "A4 a"])
  expect walk_of(plan, "A3–F3") == (some(7), "F3") and walk_of(plan, "A4") == (some(15), "A4")
  expect labels(failing(plan, 12)) == ["A4"]

  boxed_in = north(["G7–H8 a", "G6–H6 a", "F7–F8 a"])
  expect walk_of(boxed_in, "G7–H8") == (none, "G7") and labels(failing(boxed_in, 99)) == ["G7–H8"]
}

// Aisles come three times, so that most floors have long walks.
type Ground = aisle | wide_aisle | long_aisle | pillar | exit | booth

test "on any floor, a route is as long as its walk and keeps to the aisles" (floor: [Ground; 36]) {
  var plan = Plan.bare(6, 6)
  for i, ground in floor {
    square: Square = match ground {
      :pillar => :pillar
      :exit => if i % 3 == 0 { :exit } else { :aisle }
      :booth => :free_booth
      else => :aisle
    }

    plan.squares[Spot { column: i % 6, row: i / 6 }] = square
  }

  lengths = measure(plan)
  for booth in plan.booths().map(it => it.top_left()) {
    spots = route(plan, lengths, booth)
    expect spots.size == (lengths.get(booth) else -1) + 1
    for i in 1..spots.size {
      expect spots[i - 1].neighbors().has(spots[i])
      expect plan.at(spots[i]) == if i == spots.size - 1 { some(:exit) } else { some(:aisle) }
    }
  }
}
