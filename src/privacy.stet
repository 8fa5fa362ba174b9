// Proves that an exhibitor can't learn of a draft, of another's answer, or of who has another
// booth. Nothing calls this code. It runs the real queries and mutations on two states that differ
// in any way that the exhibitor may not know, and compares the replies and the refusals.
import server/backend { User }
import server/private_rows { Private }
import ../share/plan { Plan, someone_else, Spot, square_seen_by }
import ./booths { asks_truly, OwnHall, Request, shows_truly }
import ./entry { Entry }
import ./hall { Hall, is_asked_for }
import ./history
import ./roles
import ./state { State }

// ## What an exhibitor may know

spec fn look_alike(a: State, b: State, viewer: Text) -> Bool {
  a.names.row(viewer) == b.names.row(viewer)
    and every id: Text { halls_look_alike(a.halls.row(id), b.halls.row(id), viewer) }
    and every key: (Text, Text) {
      identical(if_own(a.history.row(key), viewer), if_own(b.history.row(key), viewer))
    }
}

spec fn if_own(entry: Private<Entry>?, viewer: Text) -> Private<Entry>? {
  if entry?.owner == viewer { entry } else { none }
}

spec fn has_booth_in(saved: Hall?, viewer: Text) -> Bool {
  saved is some(hall)
    and any spot: Spot { hall.plan.squares.get(spot) == some(:assigned_booth(viewer)) }
}

spec fn halls_look_alike(first: Hall?, second: Hall?, viewer: Text) -> Bool {
  if not has_booth_in(first, viewer) and not has_booth_in(second, viewer) { return true }
  (some(a), some(b)) = (first, second) else return false
  a.name == b.name
    and a.walk_limit == b.walk_limit
    and plans_look_alike(a.plan, b.plan, viewer)
    and a.round_of(viewer) == b.round_of(viewer)
    and every spot: Spot {
      is_asked_for(a, viewer, spot) == is_asked_for(b, viewer, spot)
        and if is_asked_for(a, viewer, spot) {
          plans_look_alike(a.revision, b.revision, viewer)
            and a.answers.get(spot) == b.answers.get(spot)
        }
    }
}

spec fn plans_look_alike(a: Plan, b: Plan, viewer: Text) -> Bool {
  (a.columns, a.rows, a.squares.keys()) == (b.columns, b.rows, b.squares.keys())
    and every spot: Spot {
      square_seen_by(a, spot, viewer) == square_seen_by(b, spot, viewer)
    }
}

type Outcome<T, E> = replied(T) | refused(E)

fn outcome<T, E>(call: fn() -> T fails E) -> Outcome<T, E> {
  :replied(call() catch refusal { return :refused(refusal) })
}

proof fn same_plan(first: Plan, second: Plan, a: Plan, b: Plan, viewer: Text) {
  require first.shows(a, viewer) and second.shows(b, viewer) and plans_look_alike(a, b, viewer)
  claim identical(first, second)

  maps_go_by_entries()
}

proof fn same_request(first: Request, second: Request, a: State, b: State, user: User, id: Text) {
  require is_exhibitor(user) and look_alike(a, b, user.id)
  require asks_truly(first, a, user, id) and asks_truly(second, b, user, id)
  require first.question.spot == second.question.spot
  claim identical(first, second)

  prove halls_look_alike(a.halls.row(id), b.halls.row(id), user.id)
  prove has_booth_in(a.halls.row(id), user.id)
  prove first.question == second.question
  prove first.how == second.how
  prove every key: (Text, Text) {
    history.objection_in(a, user, key, first.question.spot)
      == history.objection_in(b, user, key, first.question.spot)
  }

  prove first.reason == second.reason
}

proof fn same_hall(first: OwnHall, second: OwnHall, a: State, b: State, user: User, id: Text) {
  require is_exhibitor(user)
    and look_alike(a, b, user.id)
    and has_booth_in(a.halls.row(id), user.id)
  require shows_truly(first, a, user, id) and shows_truly(second, b, user, id)
  claim identical(first, second)

  if (a.halls.row(id), b.halls.row(id)) is (some(x), some(y)) {
    prove halls_look_alike(x, y, user.id)
    same_plan(first.plan, second.plan, x.plan, y.plan, user.id)
    filter_same(
      x.plan.squares.keys(),
      spot => x.plan.squares.get(spot) == some(:assigned_booth(user.id)),
      spot => y.plan.squares.get(spot) == some(:assigned_booth(user.id)),
    )
    prove first.booths == second.booths
    filter_same(
      first.booths,
      spot => is_asked_for(x, user.id, spot),
      spot => is_asked_for(y, user.id, spot),
    )
    prove first.requests.size == second.requests.size
    prove every i in 0..first.requests.size {
      identical(first.requests[i], second.requests[i])
    } by {
      same_request(first.requests[i], second.requests[i], a, b, user, id)
    }

    if (first.proposal, second.proposal) is (some(one), some(other)) {
      prove is_asked_for(x, user.id, first.requests[0].question.spot)
      same_plan(one, other, x.revision, y.revision, user.id)
    }
  }
}

spec fn is_exhibitor(user: User) -> Bool {
  roles.with_rank(user.role) is :exhibitor and user.id != someone_else
}

pub fn opening_a_hall_tells_nothing(a: State, b: State, user: User, id: Text) -> ProofOnly<Bool>
    fails nothing {
  proved require is_exhibitor(user) and look_alike(a, b, user.id)
  claim result

  first = outcome(() => booths.open(user, a, id))
  second = outcome(() => booths.open(user, b, id))
  prove has_booth_in(a.halls.row(id), user.id) == has_booth_in(b.halls.row(id), user.id)
  if (first, second) is (:replied(one), :replied(other)) {
    proof same_hall(one, other, a, b, user, id)
  }

  proof_only(identical(first, second))
}
