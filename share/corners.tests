import ./booth { named }
import ./plan { island_plan, labels, north, redrawn }

test "a corner has aisles on two adjoining sides" {
  plan = Plan.drawn([
    "o.o.o",
    "#.#.E",
    "ooo.o",
    "....#",
  ])

  // C1 is between two aisles, but on opposite sides. The exit beside E1 and E3 isn't an aisle.
  expect labels(plan.booths().filter(booth => is_corner(plan, booth))) == ["C3"]
  expect count(plan) == 1
  expect not is_corner(plan, named("D4"))
}

const promised = Plan.drawn(["....", ".ab#", "....", "E..."])

fn lost_by(second_row: Str) -> List<(Text, Text, How)> {
  after = Plan.drawn(["....", second_row, "....", "E..."])
  losses(promised, after).map((booth, loss) => (booth.label(), loss.exhibitor, loss.how))
}

test "an exhibitor loses a corner that's closed in, removed, emptied or reassigned" {
  expect lost_by("oab#") == [("B2", "a", :closed_in)]
  expect lost_by("Eab#") == [("B2", "a", :closed_in)]
  expect lost_by(".#b#") == [("B2", "a", :removed)]
  expect lost_by(".ob#") == [("B2", "a", :emptied)]
  expect lost_by(".ba#") == [("B2", "a", :reassigned)]
}

test "moving to another corner is still a loss" {
  expect lost_by("a.b#") == [("B2", "a", :removed)]
}

test "nothing is lost by a booth that stays a corner, or that never was one" {
  expect lost_by(each(".ab#", ".a.#", ".ao.")).is_empty()
  expect lost_by("oa.#").is_empty()  // Its aisle has moved from the left to the right.
}

test "a joined booth is one corner, and a side is only open if all of it is aisle" {
  expect count(island_plan) == 2 and count(north(["C3–D4 o"])) == 1
  expect is_corner(redrawn(island_plan, ["B3 #", "D2 #"]), named("C3–E5"))
  expect not is_corner(redrawn(island_plan, ["B3 #", each("F5 o", "F4 E")]), named("C3–E5"))
  expect not is_corner(north(["A7–F8 o", "G8 #"]), named("A7–F8"))
}

fn asked_by(before: Plan, parts: [Str]) -> List<(Text, How)> {
  losses(before, redrawn(before, parts)).map((booth, loss) => (booth.label(), loss.how))
}

test "a joined corner is asked for any side that would close, and a single square isn't" {
  expect asked_by(island_plan, [each("F4 o", "D6 #", "B3 E", "E2 a")]) == [("C3–E5", :side_closed)]
  expect asked_by(island_plan, ["F4 o", "B4 o"]) == [("C3–E5", :closed_in)]
  expect asked_by(island_plan, ["F6 o", "G6 o"]).is_empty()

  // Its right side was never open, and opening that doesn't make up for its left.
  blocked = redrawn(island_plan, ["F4 o"])
  expect asked_by(blocked, ["F3 o", "F5 #"]).is_empty()
  expect asked_by(blocked, ["F4 .", "B4 o"]) == [("C3–E5", :side_closed)]
}

const double = north(["C3–D3 a", "B3 o", "C4 o", "D4 o"])

test "a corner is asked for once, by its full name, however its shape would change" {
  cases: List<(List<Text>, How)> = [
    (["C3 b", "D3 a"], :split),
    (["C3 a", "D3 a"], :split),
    (["C3–E3 a"], :enlarged),
    (["C2–D3 a"], :enlarged),
    (["C3–D4 a"], :joined),
    (["C3 .", "D3 a"], :shrunk),
    (["C3 .", "D3–E3 a"], :reshaped),
    (["C3–D3 ."], :removed),
    (["C3–D3 o"], :emptied),
    (["C3 o", "D3 ."], :emptied),
    (["C3–D3 b"], :reassigned),
    (["C3–E3 b"], :reassigned),
  ]

  for (parts, how) in cases {
    expect asked_by(double, parts.map(it => it[..])) == [("C3–D3", how)]
  }
}

test "each corner that's joined is asked for, and a booth that isn't a corner never is" {
  four = north(["C3 a", "D3 a", "C4 a", "D4 a"])
  expect asked_by(four, ["C3–D4 a"]) == ["C3", "D3", "C4", "D4"].map(it => (Text(it), How.joined))
  expect asked_by(redrawn(double, ["C2 #"]), ["C3 .", "D3 a"]).is_empty()
}
