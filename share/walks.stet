// Each booth's shortest walk to an exit.
import ./booth { Booth }
import ./plan { are_beside, gives, Plan, Spot }

// A step is onto an aisle or an exit, or within one booth. So nobody walks through another booth.
pub spec fn may_step(plan: Plan, from: Spot, to: Spot) -> Bool {
  are_beside(from, to)
    and (plan.squares.get(to) is some(:aisle | :exit)
      or (plan.squares.get(to) is some(:joined_booth(booth, _)) and plan.booth_at(from) == booth))
}

// Whether someone who stands at `spot` can be on an exit after at most this many steps.
pub spec fn reaches_exit(plan: Plan, spot: Spot, steps: Int) -> Bool {
  decreases steps

  if steps < 0 { return false }
  if plan.squares.get(spot) is some(:exit) { return true }
  steps > 0 and any next: Spot {
    may_step(plan, spot, next) and reaches_exit(plan, next, steps - 1)
  }
}

// The exit check: from every square of every booth, an exit is within the allowed walk.
pub spec fn is_safe(plan: Plan, limit: Int) -> Bool {
  every spot, square in plan.squares {
    if square is not :aisle | :pillar | :exit { reaches_exit(plan, spot, limit) }
  }
}

// Returns the length of the shortest walk from each square that has one. It spreads out from the
// exits, a step at a time.
pub fn measure(plan: Plan) -> Map<Spot, Int> {
  claim every spot, _ in plan.squares {
    every steps: Int {
      reaches_exit(plan, spot, steps) == (result.get(spot) is some(length) and length <= steps)
    }
  }

  var lengths = Map<Spot, Int>(), steps = 0
  var newest = plan.squares.keys().filter(spot => plan.at(spot) is some(:exit))
  while not newest.is_empty() {
    invariant steps >= 0
    invariant every spot, length in lengths { length < steps and takes(plan, spot, length) }
    invariant every spot, _ in plan.squares {
      lengths.has(spot) == reaches_exit(plan, spot, steps - 1)
    }

    invariant every spot: Spot {
      newest.has(spot) == (plan.squares.has(spot) and takes(plan, spot, steps))
    }

    record(edit lengths, newest, steps)
    newest = one_step_from(plan, newest).filter(spot => not lengths.has(spot))
    steps += 1
  }

  prove every spot, _ in plan.squares {
    every more: Int {
      if reaches_exit(plan, spot, more) { lengths.has(spot) }
    }
  } by {
    no_walk_is_longer(plan, steps, spot, more)
  }

  lengths
}

// The shortest walk from `spot` is exactly this long.
spec fn takes(plan: Plan, spot: Spot, steps: Int) -> Bool {
  reaches_exit(plan, spot, steps) and not reaches_exit(plan, spot, steps - 1)
}

proof fn more_steps_do_no_harm(plan: Plan, spot: Spot, fewer: Int, more: Int) {
  about reaches_exit(plan, spot, fewer), reaches_exit(plan, spot, more)

  decreases fewer

  claim if fewer <= more and reaches_exit(plan, spot, fewer) { reaches_exit(plan, spot, more) }

  if 0 < fewer <= more {
    prove every next: Spot {
      if reaches_exit(plan, next, fewer - 1) { reaches_exit(plan, next, more - 1) }
    } by {
      more_steps_do_no_harm(plan, next, fewer - 1, more - 1)
    }
  }
}

// If no square's walk has some length, then none has a greater one.
proof fn no_walk_is_longer(plan: Plan, length: Int, spot: Spot, steps: Int) {
  require length >= 0 and every other, _ in plan.squares { not takes(plan, other, length) }
  decreases steps
  claim if plan.squares.has(spot) and reaches_exit(plan, spot, steps) {
    reaches_exit(plan, spot, length - 1)
  }

  if steps > length {
    prove every next, _ in plan.squares {
      if reaches_exit(plan, next, steps - 1) { reaches_exit(plan, next, length - 1) }
    } by {
      no_walk_is_longer(plan, length, next, steps - 1)
    }
  }
}

fn record(edit lengths: Map<Spot, Int>, spots: [Spot], length: Int) {
  claim every spot: Spot {
    lengths.get(spot) == if spots.has(spot) { some(length) } else { (old lengths).get(spot) }
  }

  for spot in spots { lengths[spot] = length }
}

// The squares from which one step leads to one of `spots`.
fn one_step_from(plan: Plan, spots: [Spot]) -> List<Spot> {
  claim every spot: Spot {
    result.has(spot)
      == (plan.squares.has(spot) and any next in spots { may_step(plan, spot, next) })
  }

  around = spots.flat_map(next => one_step_before(plan, next))
  Set.of(around).keys().filter(spot => plan.squares.has(spot))
}

fn one_step_before(plan: Plan, next: Spot) -> List<Spot> {
  claim every spot: Spot { result.has(spot) == may_step(plan, spot, next) }

  next.neighbors().filter(spot => is_walkable(plan, spot, next))
}

fn is_walkable(plan: Plan, from: Spot, to: Spot) -> Bool {
  match plan.at(to) {
    some(:aisle | :exit) => true
    some(:joined_booth(booth, _)) => plan.booth_at(from) == booth
    else => false
  }
}

// The booths that have a square whose walk is too long, or that have no way out, in reading order.
pub fn failing(plan: Plan, limit: Int) -> List<Booth> {
  claim every booth: Booth {
    result.has(booth) == any spot: Spot {
      plan.booth_at(spot) == booth and not reaches_exit(plan, spot, limit)
    }
  }

  claim result.is_empty() == is_safe(plan, limit)

  lengths = measure(plan)
  too_far = plan.squares.keys().filter(spot => not is_within(lengths.get(spot), limit))
  Set.of(too_far.filter_map(spot => plan.booth_at(spot)))
    .keys()
    .sorted_by(booth => (booth.row, booth.column))
}

pub fn is_within(length: Int?, limit: Int) -> Bool { length is some(steps) and steps <= limit }

// The square whose walk is the booth's. Of several that are as far, it's the first in reading
// order.
pub fn worst_placed(lengths: Map<Spot, Int>, booth: Booth) -> Spot {
  claim booth.has(result)
  claim every spot: Spot {
    if booth.has(spot) and lengths.get(result) is some(worst) {
      is_within(lengths.get(spot), worst)
    }
  }

  var worst = booth.top_left()
  spots = booth.spots()
  for done, spot in spots {
    invariant every i in 0..done {
      if lengths.get(worst) is some(longest) { is_within(lengths.get(spots[i]), longest) }
    }

    if lengths.get(worst) is some(length) and not is_within(lengths.get(spot), length) {
      worst = spot
    }
  }

  worst
}

// The longest walk of any booth that has a way out.
pub fn longest(plan: Plan) -> Int? {
  lengths = measure(plan)
  plan.booths().filter_map(booth => lengths.get(worst_placed(lengths, booth))).max()
}

// A shortest walk from `start`, which begins with that square and ends with an exit. It's empty if
// there's none. `lengths` is what `measure` gave for this plan.
pub fn route(plan: Plan, lengths: Map<Spot, Int>, start: Spot) -> List<Spot> {
  length = lengths.get(start) else return []
  var spots: List<Spot> = [start], here = start
  for left in reverse 0..length {
    here = here.neighbors()
        .first_where(next => is_walkable(plan, here, next) and lengths.get(next) == left)
      else panic("a walk goes on by a square that's one step nearer")
    spots.push(here)
  }

  spots
}

// ## The harm
// These don't go by how a walk is defined, so they'd notice a slip in `reaches_exit` itself.

// A booth that passes is never boxed in, and has an exit within the limit even on an empty floor.
pub proof fn nobody_is_trapped(plan: Plan, limit: Int, spot: Spot) {
  require is_safe(plan, limit) and plan.has_booth(spot)
  claim has_way_out(plan, spot)
  claim has_exit_near(plan, spot, limit)

  walks_leave_the_booth(plan, spot, limit)
  walks_cover_ground(plan, spot, limit)
}

// Some square of the same booth is beside an aisle or an exit.
spec fn has_way_out(plan: Plan, spot: Spot) -> Bool {
  any edge: Spot {
    plan.booth_at(edge) == plan.booth_at(spot) and any next: Spot {
      are_beside(edge, next) and plan.squares.get(next) is some(:aisle | :exit)
    }
  }
}

proof fn walks_leave_the_booth(plan: Plan, spot: Spot, steps: Int) {
  decreases steps
  claim if plan.has_booth(spot) and reaches_exit(plan, spot, steps) { has_way_out(plan, spot) }

  if steps > 0 {
    prove every next: Spot {
      if plan.has_booth(next) and reaches_exit(plan, next, steps - 1) { has_way_out(plan, next) }
    } by {
      walks_leave_the_booth(plan, next, steps - 1)
    }
  }
}

spec fn has_exit_near(plan: Plan, spot: Spot, distance: Int) -> Bool {
  any door: Spot {
    plan.squares.get(door) is some(:exit)
      and (door.column - spot.column).abs() + (door.row - spot.row).abs() <= distance
  }
}

proof fn walks_cover_ground(plan: Plan, spot: Spot, steps: Int) {
  decreases steps
  claim if reaches_exit(plan, spot, steps) { has_exit_near(plan, spot, steps) }

  if steps > 0 {
    prove every next: Spot {
      if reaches_exit(plan, next, steps - 1) { has_exit_near(plan, next, steps - 1) }
    } by {
      walks_cover_ground(plan, next, steps - 1)
    }
  }
}

// An exhibitor's copy of a plan has no other names, and still has the same walks.
pub proof fn hiding_names_keeps_walks(plan: Plan, viewer: Text, spot: Spot, steps: Int) {
  decreases steps
  claim reaches_exit(plan.as_seen_by(viewer), spot, steps) == reaches_exit(plan, spot, steps)

  if steps > 0 {
    prove every next: Spot {
      reaches_exit(plan.as_seen_by(viewer), next, steps - 1) == reaches_exit(plan, next, steps - 1)
    } by {
      hiding_names_keeps_walks(plan, viewer, next, steps - 1)
    }
  }
}

// A sale moves nothing on the floor, which is why the fire officer isn't asked.
pub proof fn a_sale_keeps_safety(before: Plan, after: Plan, booth: Booth, buyer: Text, limit: Int) {
  require gives(before, after, booth, buyer)
  claim is_safe(after, limit) == is_safe(before, limit)

  prove every spot: Spot {
    reaches_exit(after, spot, limit) == reaches_exit(before, spot, limit)
  } by {
    a_sale_keeps_walks(before, after, booth, buyer, spot, limit)
  }
}

proof fn a_sale_keeps_walks(
  before: Plan,
  after: Plan,
  booth: Booth,
  buyer: Text,
  spot: Spot,
  steps: Int,
) {
  require gives(before, after, booth, buyer)
  decreases steps
  claim reaches_exit(after, spot, steps) == reaches_exit(before, spot, steps)

  if steps > 0 {
    prove every next: Spot {
      reaches_exit(after, next, steps - 1) == reaches_exit(before, next, steps - 1)
    } by {
      a_sale_keeps_walks(before, after, booth, buyer, next, steps - 1)
    }
  }
}
