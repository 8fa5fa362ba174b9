import ./plan { at, labels, Square }

const winding = Plan.drawn([
  "Eo#o.",
  ".#...",
  "...#o",
  "o#oo#",
])

test "a walk goes along aisles, and counts the step onto the exit" {
  lengths = measure(winding)
  walked = winding.booths().map(it => (it.label(), lengths.get(it.top_left()) else -1))
  expect walked == [("B1", 1), ("D1", 7), ("E3", 8), ("A4", 3), ("C4", 5), ("D4", -1)]
  expect longest(winding) == 8
}

test "a walk of exactly the limit passes, and a booth with no way out never does" {
  expect labels(failing(winding, 99)) == ["D4"]
  expect labels(failing(winding, 8)) == ["D4"]
  expect labels(failing(winding, 7)) == ["E3", "D4"]
}

test "a hall with no exit fails for every booth, and one with no booths passes" {
  expect labels(failing(Plan.drawn(["o...", "....", "....", "...a"]), 99)) == ["A1", "D4"]
  expect failing(Plan.bare(4, 4), 1).is_empty() and longest(Plan.bare(4, 4)) is none
}

test "a route goes to the nearest exit, and never through a booth" {
  plan = Plan.drawn(["aoE.", ".##.", "....", "...E"])
  expect labels(route(plan, measure(plan), at("A1"))) == ["A1", "A2", "A3", "B3", "C3", "D3", "D4"]
  expect route(winding, measure(winding), at("D4")).is_empty()
}

// Aisles come three times, so that most floors have long walks.
type Ground = aisle | wide_aisle | long_aisle | pillar | exit | booth

test "on any floor, a route is as long as its walk and keeps to the aisles" (floor: [Ground; 36]) {
  var plan = Plan.bare(6, 6)
  for i, ground in floor {
    square: Square = match ground {
      :pillar => :pillar
      :exit => if i % 3 == 0 { :exit } else { :aisle }
      :booth => :free_booth
      else => :aisle
    }

    plan.squares[Spot { column: i % 6, row: i / 6 }] = square
  }

  lengths = measure(plan)
  for booth in plan.booths().map(it => it.top_left()) {
    spots = route(plan, lengths, booth)
    expect spots.size == (lengths.get(booth) else -1) + 1
    for i in 1..spots.size {
      expect spots[i - 1].neighbors().has(spots[i])
      expect plan.at(spots[i]) == if i == spots.size - 1 { some(:exit) } else { some(:aisle) }
    }
  }
}
