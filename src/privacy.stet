// Proves that an exhibitor can't learn of a draft, of another's answer, or of who has another
// booth. Nothing calls this code. It runs the real queries and mutations on two states that differ
// in any way that the exhibitor may not know, and compares the replies and the refusals.
import calls { Edit, Seen }
import server/backend { Tx, User }
import server/private_rows { Private }
import ../share/booth { Booth }
import ../share/corners { how_lost, takes_corner }
import ../share/drawing { Change }
import ../share/plan { Plan, someone_else, Spot, square_seen_by }
import ./account
import ./approvals
import ./booths { asks_truly, lists_truly, OwnHall, Question, Request, shows_truly }
import ./entry { Entry, Reason }
import ./hall { Hall, HallName, has_booth_in, is_asked_for, WalkLimit }
import ./halls { NewHall }
import ./history
import ./people
import ./plans
import ./revisions
import ./roles
import ./sales
import ./stamp { Stamp }
import ./state { State }

// ## What an exhibitor may know

spec fn look_alike(a: State, b: State, viewer: Text) -> Bool {
  own_rows_are_alike(a, b, viewer)
    and every id: Text { halls_look_alike(a.halls.row(id), b.halls.row(id), viewer) }
}

// Their own name, and their own entries in the history.
spec fn own_rows_are_alike(a: State, b: State, viewer: Text) -> Bool {
  a.names.row(viewer) == b.names.row(viewer) and every key: (Text, Text) {
    identical(if_own(a.history.row(key), viewer), if_own(b.history.row(key), viewer))
  }
}

spec fn if_own(entry: Private<Entry>?, viewer: Text) -> Private<Entry>? {
  if entry?.owner == viewer { entry } else { none }
}

// Nothing is known of a hall where they have no booth, not even that it exists. Of any other, the
// revision and the answers are only known as far as they're being asked, and its version never is.
spec fn halls_look_alike(first: Hall?, second: Hall?, viewer: Text) -> Bool {
  if not has_booth_in(first, viewer) and not has_booth_in(second, viewer) { return true }
  (some(a), some(b)) = (first, second) else return false
  a.name == b.name
    and a.walk_limit == b.walk_limit
    and plans_look_alike(a.plan, b.plan, viewer)
    and a.round_of(viewer) == b.round_of(viewer)
    and every booth: Booth {
      is_asked_for(a, viewer, booth) == is_asked_for(b, viewer, booth)
        and if is_asked_for(a, viewer, booth) {
          plans_look_alike(a.revision, b.revision, viewer)
            and a.answers.get(booth) == b.answers.get(booth)
        }
    }
}

spec fn plans_look_alike(a: Plan, b: Plan, viewer: Text) -> Bool {
  (a.columns, a.rows, a.squares.keys()) == (b.columns, b.rows, b.squares.keys())
    and every spot: Spot {
      square_seen_by(a, spot, viewer) == square_seen_by(b, spot, viewer)
    }
}

spec fn is_exhibitor(user: User) -> Bool {
  roles.with_rank(user.role) is :exhibitor and user.id != someone_else
}

// ## What they're sent

type Outcome<T, E> = replied(T) | refused(E)

fn outcome<T, E>(call: fn() -> T fails E) -> Outcome<T, E> {
  :replied(call() catch refusal { return :refused(refusal) })
}

pub fn opening_a_hall_tells_nothing(a: State, b: State, user: User, id: Text) -> ProofOnly<Bool>
    fails nothing {
  proved require is_exhibitor(user) and look_alike(a, b, user.id)
  claim result

  first = outcome(() => booths.open(user, a, id))
  second = outcome(() => booths.open(user, b, id))
  prove has_booth_in(a.halls.row(id), user.id) == has_booth_in(b.halls.row(id), user.id)
  if (first, second) is (:replied(one), :replied(other)) {
    proof same_hall(one, other, a, b, user, id)
  }

  proof_only(identical(first, second))
}

pub fn listing_halls_tells_nothing(a: State, b: State, user: User) -> ProofOnly<Bool>
    fails nothing {
  proved require is_exhibitor(user) and look_alike(a, b, user.id)
  claim result

  (first, second) = (booths.newest_first(a, user), booths.newest_first(b, user))
  proof same_list(first, second, a, b, user)
  proof_only(
    identical(
      (booths.list(user, a), account.me(user, a)),
      (booths.list(user, b), account.me(user, b)),
    )
  )
}

// This is a consent if there's no reason.
fn answer(edit db: State, edit tx: Tx, seen: Seen<Question>, objection: Reason?) {
  if objection is some(reason) {
    booths.object(edit db, edit tx, seen, reason)
  } else {
    booths.consent(edit db, edit tx, seen)
  }
}

pub fn answering_tells_nothing(
  edit a: State,
  edit b: State,
  edit tx: Tx,
  edit other_tx: Tx,
  seen: Seen<Question>,
  objection: Reason?,
) -> ProofOnly<Bool> fails nothing {
  proved require tx.user_id == other_tx.user_id
    and tx.user_id != someone_else
    and look_alike(a, b, tx.user_id)
  claim result

  Question { hall_id, booth, .. } = seen.value
  viewer = copy tx.user_id
  prove has_booth_in(a.halls.row(hall_id), viewer) == has_booth_in(b.halls.row(hall_id), viewer)
  prove if (a.halls.row(hall_id), b.halls.row(hall_id)) is (some(x), some(y))
      and has_booth_in(x, viewer) {
    is_asked_for(x, viewer, booth) == is_asked_for(y, viewer, booth)
      and x.round_of(viewer) == y.round_of(viewer)
      and if is_asked_for(x, viewer, booth) { x.answers.get(booth) == y.answers.get(booth) }
  }

  first = outcome(() => answer(edit a, edit tx, seen, objection))
  second = outcome(() => answer(edit b, edit other_tx, seen, objection))
  proof_only(identical(first, second))
}

// Every other export that's about halls, with its arguments. Add a case for each new one.
pub type StaffCall =
  | list_halls
  | open_hall(Text)
  | open_plan(id: Text, number: Int?)
  | read_history(id: Text, before: Text?)
  | reviews_at_stake(Text)
  | add(NewHall)
  | rename(id: Text, name: Edit<HallName>)
  | delete(Seen<Stamp>)
  | save(id: Text, changes: List<Change>, ends_review: Bool)
  | send(Seen<Stamp>)
  | discard(Seen<Stamp>)
  | sell(id: Text, booth: Booth, buyer: Text)
  | approve(Seen<Stamp>)
  | send_back(seen: Seen<Stamp>, reason: Reason)
  | lower_limit(id: Text, walk_limit: WalkLimit)

fn make_call(edit db: State, edit tx: Tx, user: User, call: StaffCall) {
  match call {
    :list_halls => _ = halls.list(user)
    :open_hall(id) => _ = halls.open(user, id)
    :open_plan(id, number) => _ = plans.open(user, db, id, number)
    :read_history(id, before) => _ = history.of_hall(user, db, id, before)
    :reviews_at_stake(id) => _ = people.reviews_at_stake(user, db, id)
    :add(wanted) => _ = halls.add(edit db, edit tx, wanted)
    :rename(id, name) => _ = halls.rename(edit db, edit tx, id, name)
    :delete(seen) => halls.delete(edit db, edit tx, seen)
    :save(id, changes, ends_review) => revisions.save(edit db, edit tx, id, changes, ends_review)
    :send(seen) => revisions.send(edit db, edit tx, seen)
    :discard(seen) => revisions.discard(edit db, edit tx, seen)
    :sell(id, booth, buyer) => sales.sell(edit db, edit tx, id, booth, buyer)
    :approve(seen) => approvals.approve(edit db, edit tx, seen)
    :send_back(seen, reason) => approvals.send_back(edit db, edit tx, seen, reason)
    :lower_limit(id, walk_limit) => approvals.lower_limit(edit db, edit tx, id, walk_limit)
  }
}

// An exhibitor is refused each of those, in the same words whatever is saved.
pub fn staff_calls_tell_nothing(
  edit a: State,
  edit b: State,
  edit tx: Tx,
  edit other_tx: Tx,
  user: User,
  call: StaffCall,
) -> ProofOnly<Bool> fails nothing {
  proved require is_exhibitor(user) and tx.role == user.role and other_tx.role == user.role
  claim result

  first = outcome(() => make_call(edit a, edit tx, user, call))
  second = outcome(() => make_call(edit b, edit other_tx, user, call))
  proof_only(first is :refused(_) and identical(first, second))
}

// ## What others do
// The proofs above would say nothing if a draft or an answer were copied to somewhere that the
// exhibitor may see, as into a count. These show that each leaves the state looking as it did.

spec fn is_asked_in(db: State, id: Text, viewer: Text) -> Bool {
  db.halls.row(id) is some(hall) and any booth: Booth { is_asked_for(hall, viewer, booth) }
}

// Adding a hall, or drawing, sending, discarding or sending back a revision, only shows in a hall
// whose review asks this exhibitor. A call that's refused saves nothing.
pub fn a_draft_leaves_no_trace(
  edit db: State,
  edit tx: Tx,
  user: User,
  call: StaffCall,
  viewer: Text,
) -> ProofOnly<Bool> fails nothing {
  proved require tx.user_id != viewer
  claim result

  if call is not :add(_) | :save(_, _, _) | :send(_) | :discard(_) | :send_back(_, _) {
    return proof_only(true)
  }

  before = copy db
  make_call(edit db, edit tx, user, call) catch _ { return proof_only(true) }
  proof_only(
    own_rows_are_alike(before, db, viewer) and every id: Text {
      is_asked_in(before, id, viewer)
        or is_asked_in(db, id, viewer)
        or halls_look_alike(before.halls.row(id), db.halls.row(id), viewer)
    }
  )
}

pub fn anothers_answer_leaves_no_trace(
  edit db: State,
  edit tx: Tx,
  seen: Seen<Question>,
  objection: Reason?,
  viewer: Text,
) -> ProofOnly<Bool> fails nothing {
  proved require tx.user_id != viewer
  claim result

  before = copy db
  answer(edit db, edit tx, seen, objection) catch _ { return proof_only(true) }
  proof_only(look_alike(before, db, viewer))
}

// ## Lemmas
// Two replies that are true of states which look alike are the same reply.

proof fn same_plan(first: Plan, second: Plan, a: Plan, b: Plan, viewer: Text) {
  require first.shows(a, viewer) and second.shows(b, viewer) and plans_look_alike(a, b, viewer)
  claim identical(first, second)

  maps_go_by_entries()
}

proof fn same_loss(a: Hall, b: Hall, viewer: Text, booth: Booth) {
  require viewer != someone_else
  require plans_look_alike(a.plan, b.plan, viewer)
    and plans_look_alike(a.revision, b.revision, viewer)
  claim how_lost(a.plan, a.revision, booth, viewer) == how_lost(b.plan, b.revision, booth, viewer)
  claim takes_corner(a.revision, booth, viewer) == takes_corner(b.revision, booth, viewer)
}

proof fn same_request(first: Request, second: Request, a: State, b: State, user: User, id: Text) {
  require is_exhibitor(user) and look_alike(a, b, user.id)
  require asks_truly(first, a, user, id) and asks_truly(second, b, user, id)
  require first.question.booth == second.question.booth
  claim identical(first, second)

  prove halls_look_alike(a.halls.row(id), b.halls.row(id), user.id)
  prove has_booth_in(a.halls.row(id), user.id)
  prove first.question == second.question

  if (a.halls.row(id), b.halls.row(id)) is (some(x), some(y)) {
    same_loss(x, y, user.id, first.question.booth)
  }

  prove every key: (Text, Text) {
    history.objection_in(a, user, key, first.question.booth)
      == history.objection_in(b, user, key, first.question.booth)
  }

  prove first.reason == second.reason
}

proof fn same_hall(first: OwnHall, second: OwnHall, a: State, b: State, user: User, id: Text) {
  require is_exhibitor(user)
    and look_alike(a, b, user.id)
    and has_booth_in(a.halls.row(id), user.id)
  require shows_truly(first, a, user, id) and shows_truly(second, b, user, id)
  claim identical(first, second)

  if (a.halls.row(id), b.halls.row(id)) is (some(x), some(y)) {
    prove halls_look_alike(x, y, user.id)
    same_plan(first.plan, second.plan, x.plan, y.plan, user.id)
    filter_same(
      x.plan.squares.keys(),
      spot => x.plan.begins_booth(spot) and x.plan.exhibitor_at(spot) == user.id,
      spot => y.plan.begins_booth(spot) and y.plan.exhibitor_at(spot) == user.id,
    )
    map_same(
      x.plan.squares.keys()
        .filter(spot => x.plan.begins_booth(spot) and x.plan.exhibitor_at(spot) == user.id),
      spot => x.plan.outline_at(spot),
      spot => y.plan.outline_at(spot),
    )
    prove first.booths == second.booths
    filter_same(
      first.booths,
      booth => is_asked_for(x, user.id, booth),
      booth => is_asked_for(y, user.id, booth),
    )
    prove first.requests.size == second.requests.size
    prove every i in 0..first.requests.size {
      identical(first.requests[i], second.requests[i])
    } by {
      same_request(first.requests[i], second.requests[i], a, b, user, id)
    }

    if (first.proposal, second.proposal) is (some(one), some(other)) {
      prove is_asked_for(x, user.id, first.requests[0].question.booth)
      same_plan(one, other, x.revision, y.revision, user.id)
    }
  }
}

proof fn same_list(first: [OwnHall], second: [OwnHall], a: State, b: State, user: User) {
  require is_exhibitor(user) and look_alike(a, b, user.id)
  require lists_truly(first, a, user) and lists_truly(second, b, user)
  claim identical(first, second)

  (ids, other_ids) = (first.map(it => it.id), second.map(it => it.id))
  prove every it in first { has_booth_in(b.halls.row(it.id), user.id) }
  prove every it in second { has_booth_in(a.halls.row(it.id), user.id) }
  prove every id in ids { other_ids.has(id) }
  prove every id in other_ids { ids.has(id) }
  same_members_sorted(ids, other_ids, (x, y) => y < x)
  prove every i in 0..first.size { identical(first[i], second[i]) } by {
    same_hall(first[i], second[i], a, b, user, first[i].id)
  }
}
