import ../../share/booth { named }
import ../../share/plan { island_plan, north, redrawn }

// What "a" is told about this booth, if these parts are drawn on the plan in force.
fn told(in_force: Plan, label: Str, parts: [Str]) -> Text {
  proposal = redrawn(in_force, parts)
  loss = corners.loss_at(in_force, proposal, named(label)) else panic("they wouldn't be asked")
  what_would_happen(in_force, proposal, "a", named(label), loss.how)
}

const no_longer_promised = "The booth would stay yours, but would no longer be a corner, and could later be taken without asking you."

test "someone who would keep their booth is told which sides close, and whether it's a corner" {
  expect told(island_plan, "C3–E5", ["F4 o"])
    == "The right side of C3–E5 would close. The booth would stay yours, and would still be a corner."
  expect told(island_plan, "C3–E5", ["F4 o", "B4 o"])
    == "The left and right sides of C3–E5 would close. {no_longer_promised}"
  expect told(north(["C3 a", "C2 #"]), "C3", ["C4 o"])
    == "The bottom side of C3 would close. {no_longer_promised}"
}

const double = north(["C3–D3 a", "B3 o", "C4 o", "D4 o"])

test "someone whose booth would change shape is told how, and what they'd have" {
  expect told(double, "C3–D3", ["C3 b", "D3 a"])
    == "The booth would be split. You would lose 1 of its 2 squares. You would be given D3. D3 would be a corner."
  expect told(double, "C3–D3", ["C3 a", "D3 a"])
    == "The booth would be split. You would be given C3 and D3. D3 would be a corner. "
      + "C3 wouldn't be a corner, and could later be taken without asking you."
  expect told(double, "C3–D3", ["C3–E3 a"])
    == "The booth would be enlarged. You would be given C3–E3. C3–E3 would be a corner."
}

test "a side that would close is named even if the booth changes shape too" {
  closing = "The right side of C3–D3 would close. The booth would be"
  expect told(double, "C3–D3", ["C3–E3 a", "F3 o"]).starts_with("{closing} enlarged.")
  expect told(double, "C3–D3", ["C3 a", "D3 a", "E3 #"]).starts_with("{closing} split.")
  expect told(double, "C3–D3", ["C3 a", "D3 #"]).starts_with("{closing} shrunk.")
  expect told(double, "C3–D3", ["C3 a", "D3 ."]).starts_with("The booth would be shrunk.")
}
