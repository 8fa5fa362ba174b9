import ../share/booth { named }
import ../share/plan { at, north, redrawn, Square }

// Exhibitors a and b each have a corner. B3 is two steps from the exit, and C3 is three.
pub fn approved_hall() -> Hall {
  plan = Plan.drawn(["....", ".##.", ".ab.", "E..."])
  Hall { name: "Lobby", walk_limit: 5, plan, approvals: 1, revision: plan }
}

fn paint(edit hall: Hall, label: Str, now: Square) {
  hall.draw([Change { spot: at(label), was: hall.revision.at(at(label)) else never, now }])
}

// A new booth at A3 closes in a's corner.
pub fn hall_in_review() -> Hall {
  var hall = approved_hall()
  paint(edit hall, "A3", :free_booth)
  hall.send_for_review()
  hall
}

test "a corner is only taken once its exhibitor has consented" {
  var hall = hall_in_review()
  expect hall.approve() fails e and e.message.ends_with("consent for B3.")
  hall.answer("a", named("B3"), :objection)
  expect hall.approve() fails _
  hall.answer("a", named("B3"), :consent)
  hall.approve()
  expect hall.plan.has_booth(at("A3")) and hall.approvals == 2 and not hall.has_changes()
}

test "only the exhibitor who is asked can answer, and only during the review" {
  var hall = hall_in_review()
  expect hall.answer("b", named(each("B3", "C3")), :consent) fails _
  hall.send_back()
  expect hall.answer("a", named("B3"), :consent) fails _
}

test "an edit cancels a consent, even if it's far from the corner and is then undone" {
  var hall = hall_in_review()
  hall.answer("a", named("B3"), :consent)
  paint(edit hall, "D1", :pillar)
  paint(edit hall, "D1", :aisle)
  hall.send_for_review()
  expect hall.lacking_consent() == [named("B3")]
}

test "saving the drawing as it is cancels nothing" {
  var hall = hall_in_review()
  hall.answer("a", named("B3"), :consent)
  paint(edit hall, "A3", :free_booth)
  hall.approve()
}

test "a square that someone else has changed isn't painted over, and nor is one past the walls" {
  var hall = hall_in_review()
  expect hall.draw([Change { spot: at("A3"), was: :aisle, now: :pillar }]) fails e
    and e.message == "Someone else has just changed A3. Nothing was saved."
  expect hall.draw([Change { spot: at("E1"), was: :aisle, now: :pillar }]) fails _
  expect hall == hall_in_review()
}

test "a drawing with a walk that's too long can't be sent" {
  var hall = approved_hall()
  paint(edit hall, "D1", :free_booth)
  expect hall.send_for_review() fails e
    and e.message == "No exit is within 5 squares of D1. That can't be overridden."
}

test "the allowed walk only goes down, and never below the longest in the plan in force" {
  var hall = approved_hall()
  expect hall.lower_limit(each(2, 5, 6)) fails _
  hall.lower_limit(3)
  expect hall.walk_limit == 3
}

test "a revision that passed when it was sent isn't approved under a lower limit" {
  var hall = approved_hall()
  paint(edit hall, "C1", :free_booth)
  hall.send_for_review()
  hall.lower_limit(4)
  expect hall.approve() fails e and e.message.starts_with("No exit is within 4 squares of C1.")
}

// North, in which a has C3. Its revision has these parts, as `redrawn` reads them.
pub fn hall_for_sale(parts: [Str] = []) -> Hall {
  plan = north(["C3 a", "G2–H3 o", "A7 o"])
  Hall { name: "North", walk_limit: 12, plan, approvals: 1, revision: redrawn(plan, parts) }
}

test "a sale gives the whole booth in both drawings, and leaves the review as it was" {
  var hall = hall_for_sale(["B3 o", "D3 o"])
  hall.send_for_review()
  hall.answer("a", named("C3"), :consent)
  before = copy hall
  hall.sell(named("G2–H3"), "b")
  plan = north(["C3 a", "G2–H3 b", "A7 o"])
  expect hall == Hall { ..before, plan, revision: redrawn(plan, ["B3 o", "D3 o"]) }
  expect hall.status() is :ready
}

test "only a whole booth that's free in the plan in force is sold" {
  var hall = hall_for_sale(["E5 o"])
  expect hall.sell(named("C3"), each("a", "b")) fails e and e.message == "C3 is no longer free."
  for label in ["G2", "H3", "G2–H2", "G2–H4", "A7–B7", "E5", "A1", "B1", "Z20"] {
    expect hall.sell(named(label), "b") fails e
      and e.message.starts_with("The plan in force has no booth {label}.")
  }

  expect hall == hall_for_sale(["E5 o"])
}

test "a booth that the revision has removed, reshaped or assigned isn't sold" {
  var hall = hall_for_sale([each("A7 .", "A7 #", "A7–B7 o", "A6–A7 o", "A7 a", "A7 b")])
  expect hall.sell(named("A7"), "b") fails e
    and e.message.starts_with("The revision has changed A7")
}

test "a corner that a review would take isn't sold, but one that a draft would take is asked for" {
  (label, part) = each(("A7", "B7 o"), ("G2–H3", "F2 o"), ("G2–H3", "G4 #"))
  var hall = hall_for_sale([part])
  hall.send_for_review()
  expect hall.sell(named(label), "b") fails e and e.message.ends_with("once that review is over.")
  hall.send_back()
  hall.sell(named(label), "b")
  hall.send_for_review()
  expect hall.lacking_consent() == [named(label)]
}

test "a single square that would lose a side and stay a corner is sold during the review" {
  var hall = hall_for_sale(["A8 #"])
  hall.send_for_review()
  hall.sell(named("A7"), "b")
  expect hall.status() is :ready
}
