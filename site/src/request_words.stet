// What an exhibitor is told of a revision that asks for one of their corners.
import ../../share/booth { Booth, Side }
import ../../share/corners { How }
import ../../share/plan { in_a_sentence, Plan }

pub fn what_would_happen(
  in_force: Plan,
  proposal: Plan,
  exhibitor: Str,
  booth: Booth,
  how: How,
) -> Text {
  kept = corners.in_place_of(proposal, booth, exhibitor)
  var sentences = List<Text>()
  sides = Side.all.filter(
    side => corners.is_open(in_force, booth, side) and is_closed(proposal, kept, side)
  )
  if not sides.is_empty() {
    names = in_a_sentence(sides.map(side => Text(side.name)))
    sentences.push(
      "The {names} {if sides.size == 1 { "side" } else { "sides" }} of {booth.label()} would close."
    )
  }

  sentences.push(consequence(how))
  spots = booth.spots()
  lost = spots.count(spot => proposal.exhibitor_at(spot) != exhibitor)
  if 0 < lost < spots.size {
    sentences.push("You would lose {lost} of its {spots.size} squares.")
  }

  sentences.push(what_is_left(in_force, proposal, exhibitor))
  sentences.filter(it => not it.is_empty()).join(" ")
}

// These booths would stand in place of one, so its side goes by the outermost of them.
fn is_closed(plan: Plan, booths: [Booth], side: Side) -> Bool {
  outermost = booths.map(booth => reach(booth, side)).max()
  booths.any(booth => reach(booth, side) == outermost and not corners.is_open(plan, booth, side))
}

// This is greater the further out that side is.
fn reach(booth: Booth, side: Side) -> Int {
  match side {
    :top => -booth.row
    :left => -booth.column
    :right => booth.column + booth.width
    :bottom => booth.row + booth.depth
  }
}

table consequence(how: How) -> Str {
  :closed_in   => "The booth would stay yours, but would no longer be a corner, and could later be taken without asking you."
  :removed     => "The booth would be removed."
  :emptied     => "The booth would no longer be yours."
  :reassigned  => "The booth would go to another exhibitor."
  :side_closed => "The booth would stay yours, and would still be a corner."
  :split       => "The booth would be split."
  :joined      => "The booth would be joined into a larger one."
  :shrunk      => "The booth would be shrunk."
  :enlarged    => "The booth would be enlarged."
  :reshaped    => "The booth would change shape."
}

// An exhibitor who is being moved needs to know where to, and one who is left with nothing even
// more so.
fn what_is_left(in_force: Plan, proposal: Plan, exhibitor: Str) -> Text {
  left = proposal.booths_of(exhibitor)
  gained = left.filter(booth => in_force.exhibitor_of(booth) != exhibitor)
  if left.is_empty() { return "You would have no booth in this hall." }
  if gained.is_empty() { "" } else { offer(proposal, gained) }
}

// Only a corner is promised, so they have to know which of the new booths are.
fn offer(proposal: Plan, booths: [Booth]) -> Text {
  promised = booths.filter(booth => corners.is_corner(proposal, booth))
  others = booths.filter(booth => not promised.has(booth))
  var words: Text = "You would be given {plan.all_listed(booths)}."
  if not promised.is_empty() {
    words += " {plan.all_listed(promised)} would be {corner_noun(promised.size)}."
  }

  if not others.is_empty() {
    words += " {plan.all_listed(others)} wouldn't be {corner_noun(others.size)}"
    words += ", and could later be taken without asking you."
  }

  words
}

fn corner_noun(count: Int) -> Str {
  if count == 1 { "a corner" } else { "corners" }
}
