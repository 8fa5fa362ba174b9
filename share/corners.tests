import ./booth { named }
import ./plan { labels }

test "a corner has aisles on two adjoining sides" {
  plan = Plan.drawn([
    "o.o.o",
    "#.#.E",
    "ooo.o",
    "....#",
  ])

  // C1 is between two aisles, but on opposite sides. The exit beside E1 and E3 isn't an aisle.
  expect labels(plan.booths().filter(booth => is_corner(plan, booth))) == ["C3"]
  expect count(plan) == 1
  expect not is_corner(plan, named("D4"))
}

const promised = Plan.drawn(["....", ".ab#", "....", "E..."])

fn lost_by(second_row: Str) -> List<(Text, Text, How)> {
  after = Plan.drawn(["....", second_row, "....", "E..."])
  losses(promised, after).map((booth, loss) => (booth.label(), loss.exhibitor, loss.how))
}

test "an exhibitor loses a corner that's closed in, removed, emptied or reassigned" {
  expect lost_by("oab#") == [("B2", "a", :closed_in)]
  expect lost_by("Eab#") == [("B2", "a", :closed_in)]
  expect lost_by(".#b#") == [("B2", "a", :removed)]
  expect lost_by(".ob#") == [("B2", "a", :emptied)]
  expect lost_by(".ba#") == [("B2", "a", :reassigned)]
}

test "moving to another corner is still a loss" {
  expect lost_by("a.b#") == [("B2", "a", :removed)]
}

test "nothing is lost by a booth that stays a corner, or that never was one" {
  expect lost_by(each(".ab#", ".a.#", ".ao.")).is_empty()
  expect lost_by("oa.#").is_empty()  // Its aisle has moved from the left to the right.
}
