import ../share/booth { named }
import ../share/plan { at, Square }

// Exhibitors a and b each have a corner. B3 is two steps from the exit, and C3 is three.
pub fn approved_hall() -> Hall {
  plan = Plan.drawn(["....", ".##.", ".ab.", "E..."])
  Hall { name: "East", walk_limit: 5, plan, approvals: 1, revision: plan }
}

fn paint(edit hall: Hall, label: Str, now: Square) {
  hall.draw([Change { spot: at(label), was: hall.revision.at(at(label)) else never, now }])
}

// A new booth at A3 closes in a's corner.
pub fn hall_in_review() -> Hall {
  var hall = approved_hall()
  paint(edit hall, "A3", :free_booth)
  hall.send_for_review()
  hall
}

test "a corner is only taken once its exhibitor has consented" {
  var hall = hall_in_review()
  expect hall.approve() fails e and e.message.ends_with("consent for B3.")
  hall.answer("a", named("B3"), :objection)
  expect hall.approve() fails _
  hall.answer("a", named("B3"), :consent)
  hall.approve()
  expect hall.plan.has_booth(at("A3")) and hall.approvals == 2 and not hall.has_changes()
}

test "only the exhibitor who is asked can answer, and only during the review" {
  var hall = hall_in_review()
  expect hall.answer("b", named(each("B3", "C3")), :consent) fails _
  hall.send_back()
  expect hall.answer("a", named("B3"), :consent) fails _
}

test "an edit cancels a consent, even if it's far from the corner and is then undone" {
  var hall = hall_in_review()
  hall.answer("a", named("B3"), :consent)
  paint(edit hall, "D1", :pillar)
  paint(edit hall, "D1", :aisle)
  hall.send_for_review()
  expect hall.lacking_consent() == [named("B3")]
}

test "saving the drawing as it is cancels nothing" {
  var hall = hall_in_review()
  hall.answer("a", named("B3"), :consent)
  paint(edit hall, "A3", :free_booth)
  hall.approve()
}

test "a square that someone else has changed isn't painted over, and nor is one past the walls" {
  var hall = hall_in_review()
  expect hall.draw([Change { spot: at("A3"), was: :aisle, now: :pillar }]) fails e
    and e.message == "Someone else has just changed A3. Nothing was saved."
  expect hall.draw([Change { spot: at("E1"), was: :aisle, now: :pillar }]) fails _
  expect hall == hall_in_review()
}

test "a drawing with a walk that's too long can't be sent" {
  var hall = approved_hall()
  paint(edit hall, "D1", :free_booth)
  expect hall.send_for_review() fails e
    and e.message == "No exit is within 5 squares of D1. That can't be overridden."
}

test "the allowed walk only goes down, and never below the approved plan's longest" {
  var hall = approved_hall()
  expect hall.lower_limit(each(2, 5, 6)) fails _
  hall.lower_limit(3)
  expect hall.walk_limit == 3
}

test "a revision that passed when it was sent isn't approved under a lower limit" {
  var hall = approved_hall()
  paint(edit hall, "C1", :free_booth)
  hall.send_for_review()
  hall.lower_limit(4)
  expect hall.approve() fails e and e.message.starts_with("No exit is within 4 squares of C1.")
}
