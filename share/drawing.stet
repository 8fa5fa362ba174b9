// Changes to a plan, a square at a time. Each says what the square was, so that two people can draw
// in one hall at once, and neither can paint over the other's work without having seen it.
import ./booth { Booth }
import ./plan { Plan, Spot, Square }

pub data Change { spot: Spot, was: Square, now: Square }

// Someone else has made this square something other than what the change began from, or wants.
pub fn Change.clashes_with(self, plan: Plan) -> Bool {
  plan.at(@spot) != some(@was) and plan.at(@spot) != some(@now)
}

// What to call a square that goes from `was` to `now`. It goes by the joined booth that it's part
// of in `plan`, or else that it was or would be part of.
pub fn place_of(plan: Plan, spot: Spot, was: Square, now: Square) -> Booth {
  match (plan.at(spot), was, now) {
    (some(:joined_booth(booth, _)), _, _) => booth
    (_, :joined_booth(booth, _), _) | (_, _, :joined_booth(booth, _)) => booth
    else => Booth.single(spot)
  }
}

// The same for each of these changes. Each booth is given once.
pub fn places(changes: [Change], plan: Plan) -> List<Booth> {
  Set.of(changes.map(change => place_of(plan, change.spot, change.was, change.now))).keys()
}

// A change beyond the walls is left out.
pub fn applied(plan: Plan, changes: [Change]) -> Plan {
  claim (result.columns, result.rows, result.squares.keys())
    == (plan.columns, plan.rows, plan.squares.keys())
  claim every spot, square in result.squares {
    if changes.any(change => change.spot == spot) {
      any change in changes { change.spot == spot and change.now == square }
    } else {
      plan.squares.get(spot) == some(square)
    }
  }

  var drawn = copy plan
  for change in changes {
    if drawn.squares.has(change.spot) { drawn.squares[change.spot] = change.now }
  }

  drawn
}

// What turns `before` into `after`, in reading order.
pub fn differences(before: Plan, after: Plan) -> List<Change> {
  var changes = List<Change>()
  for spot, was in before.squares {
    if after.at(spot) is some(now) and now != was { changes.push(Change { spot, was, now }) }
  }

  changes
}
