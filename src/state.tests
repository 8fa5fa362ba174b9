// These tests break each rule in `State.rules` on purpose. The mutations never do, so nothing else
// would notice if a rule were weakened or removed.
import ../share/booth { named }
import ../share/plan { at, island_plan, Plan, redrawn }
import ./entry { Entry }
import ./hall { Answer, approved_hall, hall_for_sale, hall_in_review }

// Returns the name of the rule that this person's edit of `before` breaks, or "" if it's allowed.
fn broken_rule(before: State, user_id: Str, role: Role, make_edit: fn(edit State)) -> Text {
  broken_in(before, saved_state.fake_tx(user_id, Moment.epoch(), role.rank()), make_edit)
}

fn broken_in(before: State, take tx: saved_state.Tx, make_edit: fn(edit State)) -> Text {
  var after = copy before
  make_edit(edit after)
  saved_state.run_rules(before, after, edit tx)
  if tx.broken_rule is some(rule) { "{rule.text()}" } else { "" }
}

fn with_hall(hall: Hall) -> State {
  var db = State {}
  db.halls.put("lobby", hall)
  db
}

fn bare_hall() -> Hall { Hall("Lobby", 9, Plan.bare(4, 4)) }

fn approved_by(officer_id: Str, hall: Hall) -> ApprovedPlan {
  ApprovedPlan { plan: hall.plan, walk_limit: hall.walk_limit, officer_id, at: Moment.epoch() }
}

// The same for an edit of one hall, by someone whose id is "b". If it's an approval, that's added
// to the approved plans, and if it lowers the allowed walk, to the history.
fn broken_by(role: Role, hall: Hall, make_edit: fn(edit Hall)) -> Text {
  var edited = copy hall
  make_edit(edit edited)
  broken_rule(with_hall(hall), "b", role, db => {
    db.halls.put("lobby", edited)
    if edited.walk_limit < hall.walk_limit { record_lowering(edit db, "lobby") }
    if edited.approvals > hall.approvals {
      db.approved_plans.put(("lobby", edited.approvals), approved_by("b", edited))
    }
  })
}

fn answered(exhibitor: Str, verdict: hall.Verdict) -> Hall {
  var asking = hall_in_review()
  asking.answers[named("B3")] = Answer { exhibitor, verdict }
  asking
}

// An approval, with none of `Hall.approve`'s checks.
fn force_approval(edit hall: Hall) {
  hall.plan = hall.revision
  hall.approvals += 1
  end_review(edit hall)
}

test "only those who invite people can set someone else's name" {
  expect broken_rule(State {}, "ann", :exhibitor, db => db.names.put("ann", "Ann")) == ""
  expect broken_rule(State {}, "bo", :sales, db => db.names.put("ann", "Ann")) == ""
  expect broken_rule(
    State {},
    "bo",
    each(:exhibitor, :fire_officer),
    db => db.names.put("ann", "A"),
  ).contains("someone else's name")
}

test "a name on an approved plan or a plan in force never changes" {
  var before = State {}
  if each(true, false) {
    before.approved_plans.put(("lobby", 1), approved_by("fay", approved_hall()))
  } else {
    before.halls.put("lobby", approved_hall())  // After a sale, it's only on the plan in force.
  }

  for id in ["a", "c"] { before.names.put(id, "Old") }
  for (id, broken) in [
    ("a", "a name on an approved plan or a plan in force never changes"),
    ("c", ""),
  ] {
    expect broken_rule(before, "sam", :sales, db => db.names.put(id, "New")) == broken
    expect broken_rule(before, "sam", :sales, db => db.names.remove(id)) == broken
    expect broken_rule(before, "sam", :sales, db => db.names.put(id, "Old")) == ""
  }
}

test "a corner is never lost or changed without its own exhibitor's consent" {
  expect broken_by(:fire_officer, answered("a", :consent), force_approval) == ""
  for hall in [hall_in_review(), answered("a", :objection), answered("b", :consent)] {
    expect broken_by(:fire_officer, hall, force_approval).contains("never lost or changed")
  }
}

test "a joined corner keeps its shape and its sides, unless there's a consent for all of it" {
  revision = redrawn(island_plan, [each("F4 o", "C3–F5 a")])
  for (label, is_allowed) in [("C3–E5", true), ("C3", false), ("C3–F5", false)] {
    var hall = Hall { ..hall_in_review(), walk_limit: 12, plan: island_plan, revision }
    hall.answers[named(label)] = Answer { exhibitor: "a", verdict: :consent }
    broken = broken_by(:fire_officer, hall, force_approval)
    expect if is_allowed { broken == "" } else { broken.contains("never lost or changed") }
  }
}

test "an exhibitor who is disabled never loses a corner" {
  var tx = saved_state.fake_tx("fay", Moment.epoch(), Role.fire_officer.rank())
  [loser, bystander] = ["a@example.com", "b@example.com"].map(
    name => Text(members.add_account(edit tx, name, members.no_password(), database).id)
  ) else never
  disabled = each(loser, bystander)
  members.disable(edit tx, disabled, members.allowed_by_app(), database)

  var hall = answered(loser, :consent)
  for (label, id) in [("B3", loser), ("C3", bystander)] {
    hall.plan.squares[at(label)] = :assigned_booth(id)
    hall.revision.squares[at(label)] = :assigned_booth(id)
  }

  var approved = copy hall
  force_approval(edit approved)
  broken = broken_in(with_hall(hall), tx, db => {
    db.halls.put("lobby", approved)
    db.approved_plans.put(("lobby", 2), approved_by("fay", approved))
  })

  expect broken
    == if disabled == loser { "an exhibitor who is disabled never loses a corner" } else { "" }
}

// A new booth at A3 closes in a's corner, and one at D3 closes in b's. So far, a has objected.
fn asking_both() -> Hall {
  var asking = answered("a", :objection)
  asking.revision.squares[at("D3")] = :free_booth
  asking
}

const own_consent = Answer { exhibitor: "b", verdict: :consent }

test "nobody answers for an exhibitor but that exhibitor" {
  expect broken_by(:exhibitor, asking_both(), it => it.answers[named("C3")] = own_consent) == ""

  forged = Answer { exhibitor: "a", verdict: :consent }
  for hall in [hall_in_review(), answered("a", :objection)] {
    expect broken_by(each(:exhibitor, :admin), hall, it => it.answers[named("B3")] = forged)
      .contains("nobody answers")
  }
}

test "nobody puts their own answer over another's, or gives one that wasn't asked for" {
  expect broken_by(:exhibitor, asking_both(), it => it.answers[named("B3")] = own_consent)
    .contains("nobody answers")

  unsent = Hall { ..asking_both(), is_in_review: false, answers: Map() }
  for hall in [unsent, hall_in_review()] {
    expect broken_by(:exhibitor, hall, it => it.answers[named("C3")] = own_consent)
      .contains("nobody answers")
  }

  var ready_made = bare_hall()
  ready_made.answers[named("C3")] = own_consent
  expect broken_rule(State {}, "b", :sales, db => db.halls.put("lobby", ready_made))
    .contains("nobody answers")
}

fn end_review(edit hall: Hall) {
  hall.answers = Map()
  hall.is_in_review = false
  hall.version += 1
}

test "an answer stands until staff end the review" {
  expect broken_by(each(:sales, :fire_officer, :admin), asking_both(), end_review) == ""
  expect broken_by(:exhibitor, asking_both(), end_review).contains("an answer stands")
  expect broken_by(each(Role.all), asking_both(), it => it.answers = Map())
    .contains("an answer stands")
}

test "no answer outlasts its review" {
  broken = broken_by(:fire_officer, answered("a", :consent), hall => {
    hall.is_in_review = false
    hall.version += 1
  })

  expect broken.contains("being asked")
}

test "editing a revision cancels its answers" {
  broken = broken_by(:sales, answered("a", :consent), hall => {
    hall.revision.squares[at("D1")] = :pillar
    hall.is_in_review = false
    hall.version += 1
  })

  expect broken.contains("cancels its answers")
}

test "the plan in force only changes by a sale, or when the fire officer approves a revision" {
  consented = answered("a", :consent)
  expect broken_by(each(:exhibitor, :sales, :admin), consented, force_approval).contains("approves")

  unsent = Hall { ..consented, is_in_review: false }
  expect broken_by(:fire_officer, unsent, force_approval).contains("approves")

  touched_up = broken_by(:fire_officer, consented, hall => {
    force_approval(edit hall)
    hall.plan.squares[at("D1")] = :pillar
  })

  expect touched_up.contains("approves")

  ready_made = Hall { ..approved_hall(), approvals: 0 }
  expect broken_rule(State {}, "b", :sales, db => db.halls.put("lobby", ready_made))
    .contains("approves")
}

// Draws these parts on the plan in force and on the revision, with none of `Hall.sell`'s checks.
fn force_sale(edit hall: Hall, parts: [Str]) {
  hall.plan = redrawn(hall.plan, parts)
  hall.revision = redrawn(hall.revision, parts)
}

// a has consented to lose the corner at C3. The revision also has these parts.
fn consented_north(parts: [Str] = []) -> Hall {
  var hall = hall_for_sale(["B3 o", "D3 o"] + parts)
  hall.send_for_review()
  hall.answer("a", named("C3"), :consent)
  hall
}

test "only sales staff and admins sell" {
  (role, hall) = (each(Role.all), each(hall_for_sale(), consented_north()))
  broken = broken_by(role, hall, it => force_sale(edit it, [each("A7 b", "G2–H3 b")]))
  expect (broken == "") == (role is :sales | :admin)
}

test "a sale gives one whole free booth, and changes nothing else in the plan in force" {
  var hall = hall_for_sale()
  force_sale(edit hall, ["D1 a", "D2 #"])  // This isn't a corner, so no other rule protects it.
  expect broken_by(:sales, hall, it => force_sale(edit it, ["A7 b"])) == ""

  attempts: List<List<Str>> = [
    ["D1 b"], ["D1 o"], ["E5 b"], ["G2 b"], ["G2–H4 b"], ["G2–H2 b", "G3–H3 b"],
    ["A7 b", "G2–H3 b"], ["A7 b", "E8 #"], ["A7 b", "D1 b"],
  ]
  for parts in attempts {
    broken = broken_by(:sales, hall, it => {
      force_sale(edit it, parts)
      end_review(edit it)
    })

    expect broken.contains("only changes by a sale")
    expect broken_by(:sales, hall, it => force_sale(edit it, parts)) != ""
  }
}

test "a sale is made in the revision too, and is no cover for an edit or for ending a review" {
  hall = consented_north()
  expect broken_by(:sales, hall, it => it.plan = redrawn(it.plan, ["A7 b"])) != ""
  expect broken_by(:sales, hall, it => it.revision = redrawn(it.revision, ["A7 b"])) != ""
  for also_edits in [true, false] {
    expect "" != broken_by(:sales, hall, it => {
      force_sale(edit it, ["A7 b"])
      if also_edits { it.revision.squares[at("E8")] = :pillar } else { end_review(edit it) }
    })
  }

  // The revision has changed the booth, or would take its corner.
  overtaken = consented_north([each("A7 .", "A7 a", "B7 o")])
  expect broken_by(:sales, overtaken, it => force_sale(edit it, ["A7 b"])) != ""
}

test "only the fire officer changes the allowed walk, and only downward" {
  expect broken_by(:fire_officer, approved_hall(), it => it.walk_limit = 4) == ""
  expect broken_by(each(:sales, :admin), approved_hall(), it => it.walk_limit = 4).contains("walk")
  expect broken_by(each(:fire_officer, :admin), approved_hall(), it => it.walk_limit = 6)
    .contains("only downward")
}

test "every booth in the plan in force is within reach of an exit" {
  expect broken_by(:fire_officer, approved_hall(), it => it.walk_limit = 2).contains("within reach")

  var too_far = answered("a", :consent)
  too_far.revision.squares[at("D1")] = :free_booth
  expect broken_by(:fire_officer, too_far, force_approval).contains("within reach")
}

test "every booth is one whole rectangle" {
  for (exhibitor, broken) in [("a", ""), ("b", "every booth is one whole rectangle")] {
    expect broken == broken_by(:sales, approved_hall(), hall => {
      hall.revision.squares[at("B3")] = :joined_booth(named("B3–C3"), "a")
      hall.revision.squares[at("C3")] = :joined_booth(named("B3–C3"), exhibitor)
      hall.version += 1
    })
  }
}

test "only sales staff and admins draw" {
  bare = bare_hall()
  expect broken_rule(State {}, "b", each(:sales, :admin), db => db.halls.put("lobby", bare)) == ""

  outsider: Role = each(:exhibitor, :fire_officer)
  expect broken_rule(State {}, "b", outsider, db => db.halls.put("lobby", bare)).contains("draw")
  expect broken_by(outsider, bare, it => it.is_in_review = true).contains("draw")
  redrawn = broken_by(outsider, bare, hall => {
    hall.revision.squares[at("A1")] = :exit
    hall.version += 1
  })

  expect redrawn.contains("draw")
}

test "an exhibitor changes nothing in a hall but answers" {
  expect broken_by(:exhibitor, hall_in_review(), end_review).contains("nothing in a hall")
  expect broken_by(:exhibitor, hall_in_review(), it => it.version += 1)
    .contains("nothing in a hall")
}

test "a hall that has an approved plan is never deleted" {
  unapproved = with_hall(bare_hall())
  expect broken_rule(unapproved, "b", :sales, db => db.halls.remove("lobby")) == ""
  approved = with_hall(approved_hall())
  expect broken_rule(approved, "b", each(Role.all), db => db.halls.remove("lobby"))
    .contains("never deleted")
}

fn record_lowering(edit db: State, hall_id: Str) {
  entry = Entry { at: Moment.epoch(), revision: 1, event: :limit_lowered(4) }
  db.history.put((hall_id, "1"), Private("b", entry))
}

test "the fire officer renames or deletes a hall that they've ruled on, and sales any other" {
  (role, is_approved, lowered_hall) = (each(Role.all), each(false, true), each("lobby", "other"))
  hall = if is_approved { approved_hall() } else { bare_hall() }
  var before = with_hall(hall)
  record_lowering(edit before, lowered_hall)
  keepers: List<Role> = if is_approved or lowered_hall == "lobby" {
    [:fire_officer]
  } else {
    [:sales, :admin]
  }

  renaming =
    broken_rule(before, "b", role, db => db.halls.put("lobby", Hall { ..hall, name: "Old" }))
  deleting = broken_rule(before, "b", role, db => {
    db.halls.remove("lobby")
    db.history.remove(("lobby", "1"))
  })

  attempts: List<Text> = if is_approved { [renaming] } else { [renaming, deleting] }
  for broken in attempts {
    expect if keepers.has(role) { broken == "" } else { broken.contains("renames or deletes") }
  }
}

test "a lowered allowed walk is in the history" {
  for (hall_id, broken) in [("lobby", ""), ("other", "a lowered allowed walk is in the history")] {
    var before = with_hall(approved_hall())
    before.halls.put("other", approved_hall())
    expect broken == broken_rule(before, "b", :fire_officer, db => {
      db.halls.put("lobby", Hall { ..approved_hall(), walk_limit: 4 })
      record_lowering(edit db, hall_id)
    })
  }
}

test "a hall's version never repeats" {
  (sent, unsent) = (hall_in_review(), Hall { ..hall_in_review(), is_in_review: false })
  for step in [-1, 0, 1] {
    sending = broken_by(:sales, unsent, hall => {
      hall.send_for_review()
      hall.version = unsent.version + step
    })

    sending_back =
      broken_by(:fire_officer, sent, it => it = Hall { ..unsent, version: it.version + step })
    for broken in [sending, sending_back] {
      expect broken == if step == 1 { "" } else { "a hall's version never repeats" }
    }
  }

  expect broken_by(each(:sales, :fire_officer), sent, it => it.version -= 1).contains("repeats")
}

test "an exhibitor's round counts the reviews that have asked them" {
  unsent = Hall { ..hall_in_review(), is_in_review: false }
  for (a, b) in [(2, 0), (1, 0), (3, 0), (2, 1)] {
    broken = broken_by(:sales, unsent, hall => {
      hall.send_for_review()
      hall.rounds["a"] = a
      hall.rounds["b"] = b
    })

    expect if (a, b) == (2, 0) { broken == "" } else { broken.contains("round counts") }
  }

  expect broken_by(each(Role.all), unsent, it => it.rounds = Map()).contains("round counts")
}

test "a corner's answers are numbered in order" {
  var consented = asking_both()
  consented.answers[named("C3")] = own_consent
  for (hall, next) in [(asking_both(), 1), (consented, 2)] {
    for number in 0..=3 {
      objection = Answer { exhibitor: "b", verdict: :objection, number }
      expect broken_by(:exhibitor, hall, it => it.answers[named("C3")] = objection)
        == if number == next { "" } else { "a corner's answers are numbered in order" }
    }
  }
}

test "a hall's history is only added to, and in one's own name" {
  sent = Private("sam", Entry { at: Moment.epoch(), revision: 1, event: :sent(0) })
  var before = with_hall(bare_hall())
  before.history.put(("lobby", "1"), sent)
  expect broken_rule(before, "sam", :sales, db => db.history.put(("lobby", "2"), sent)) == ""
  expect broken_rule(before, "b", :admin, db => db.history.put(("lobby", "2"), sent)) != ""
  expect broken_rule(before, "sam", :sales, db => db.history.remove(("lobby", "1"))) != ""
  expect broken_rule(before, "sam", :sales, db => db.history.put(("other", "1"), sent)) != ""

  reworded = Private("sam", Entry { at: Moment.epoch(), revision: 1, event: :approved })
  expect broken_rule(before, "sam", :sales, db => db.history.put(("lobby", "1"), reworded)) != ""
}

// The same for b's edit that replaces their answer, and adds to the history.
fn broken_by_answer(was: (hall.Verdict, Int), now: (hall.Verdict, Int)) -> Text {
  var before = asking_both(), after = asking_both()
  before.answers[named("C3")] = Answer { exhibitor: "b", verdict: was.0, number: was.1 }
  after.answers[named("C3")] = Answer { exhibitor: "b", verdict: now.0, number: now.1 }
  entry = Entry { at: Moment.epoch(), revision: 2, event: :consented(named("C3")) }
  broken_rule(with_hall(before), "b", :exhibitor, db => {
    db.halls.put("lobby", after)
    db.history.put(("lobby", "1"), Private("b", entry))
  })
}

test "an exhibitor can't fill a hall's history" {
  expect broken_by_answer((:objection, 9), (:consent, 10)) == ""
  expect broken_by_answer((:consent, 10), (:objection, 11)) == ""
  expect broken_by_answer((:consent, 10), (:consent, 11)).contains("can't fill")
  expect broken_by_answer((:objection, 10), (each(:consent, :objection), 11)).contains("can't fill")
  expect broken_by_answer((:consent, 1), (:consent, 1)).contains("can't fill")
}

test "an approved plan is kept as it was approved" {
  kept = approved_by("b", approved_hall())
  var before = with_hall(approved_hall())
  expect broken_rule(before, "b", :fire_officer, db => db.approved_plans.put(("lobby", 1), kept))
    == ""
  expect broken_rule(before, "b", :admin, db => db.approved_plans.put(("lobby", 1), kept)) != ""
  expect broken_rule(before, "b", :fire_officer, db => db.approved_plans.put(("lobby", 2), kept))
    != ""
  for other in [
    ApprovedPlan { ..kept, plan: hall_in_review().revision },
    ApprovedPlan { ..kept, walk_limit: 6 },
    ApprovedPlan { ..kept, officer_id: "c" },
  ] {
    expect broken_rule(before, "b", :fire_officer, db => db.approved_plans.put(("lobby", 1), other))
      != ""
  }

  before.approved_plans.put(("lobby", 1), approved_by("c", approved_hall()))
  expect broken_rule(before, "b", :fire_officer, db => db.approved_plans.remove(("lobby", 1))) != ""
  expect broken_rule(before, "b", :fire_officer, db => db.approved_plans.put(("lobby", 1), kept))
    != ""
}

test "each approval adds to the approved plans" {
  broken = broken_rule(with_hall(answered("a", :consent)), "b", :fire_officer, db => {
    _ = db.halls.update("lobby", force_approval)
  })

  expect broken == "each approval adds to the approved plans"
}

test "a deleted hall leaves no history behind" {
  var before = with_hall(bare_hall())
  added = Entry { at: Moment.epoch(), revision: 1, event: :added(9) }
  before.history.put(("lobby", "1"), Private("sam", added))
  expect broken_rule(before, "sam", :sales, db => db.halls.remove("lobby")).contains("no history")
}
