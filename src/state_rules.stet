// The rules that every change has to keep, by topic. Each has its check in hall_rules.stet, and
// state.tests breaks each one on purpose.
//
// `keeps_rule` refuses a change that breaks its rule, and the `proved require` below it has
// `stet prove` show that no change ever does.
import server/saved_state { Tx }
import ./hall_rules
import ./roles
import ./state { State }

// ## People's names

pub fn guard_names(before: State, after: State, edit tx: Tx) {
  role = roles.with_rank(tx.role)

  tx.guard_rule(
    "only those who invite people can set someone else's name",
    after.names.all_changes(
      before.names,
      (id, _, _) => hall_rules.may_set_name(id, tx.user_id, role),
    ),
  )

  are_names_on_plans_kept = tx.keeps_rule(
    "a name on an approved plan or a plan in force never changes",
    after.names.all_changes(
      before.names,
      (id, was, _) => hall_rules.keeps_name_on_plans(was, id, before),
    ),
  )
  proved require are_names_on_plans_kept
}

// ## Promised corners

pub fn guard_corners(before: State, after: State, edit tx: Tx) {
  has_consents = tx.keeps_rule(
    "a corner is never lost or changed without its own exhibitor's consent",
    after.halls.all_changes(
      before.halls,
      (_, was, now) => hall_rules.takes_no_corner_unasked(was, now),
    ),
  )
  proved require has_consents

  spares_the_disabled = tx.keeps_rule(
    "an exhibitor who is disabled never loses a corner",
    after.halls.all_changes(
      before.halls,
      (_, was, now) => hall_rules.takes_no_corner_from_disabled(was, now, tx.members),
    ),
  )
  proved require spares_the_disabled
}

// ## Approvals and sales

pub fn guard_plans(before: State, after: State, edit tx: Tx) {
  role = roles.with_rank(tx.role)

  is_approved_or_sold = tx.keeps_rule(
    "the plan in force only changes by a sale, or when the fire officer approves a revision",
    after.halls.all_changes(
      before.halls,
      (_, was, now) => hall_rules.changes_plan_by_approval_or_sale(was, now, role),
    ),
  )
  proved require is_approved_or_sold

  are_approved_plans_kept = tx.keeps_rule(
    "an approved plan is kept as it was approved",
    after.approved_plans.all_changes(
      before.approved_plans,
      (key, was, now) => hall_rules.only_files_approval(
        was,
        now,
        key.1,
        after.halls.get(key.0),
        tx.user_id,
        role,
      ),
    ),
  )
  proved require are_approved_plans_kept

  are_approvals_filed = tx.keeps_rule(
    "each approval adds to the approved plans",
    after.halls.all_changes(
      before.halls,
      (id, was, now) => hall_rules.files_each_approval(was, now, id, after),
    ),
  )
  proved require are_approvals_filed
}

// ## The allowed walk

pub fn guard_allowed_walk(before: State, after: State, edit tx: Tx) {
  role = roles.with_rank(tx.role)

  is_only_lowered = tx.keeps_rule(
    "only the fire officer changes the allowed walk, and only downward",
    after.halls.all_changes(
      before.halls,
      (_, was, now) => hall_rules.never_loosens_limit(was, now, role),
    ),
  )
  proved require is_only_lowered

  is_lowering_recorded = tx.keeps_rule(
    "a lowered allowed walk is in the history",
    after.halls.all_changes(
      before.halls,
      (id, was, now) => hall_rules.records_lowering(was, now, id, after),
    ),
  )
  proved require is_lowering_recorded
}

// ## Drawing

pub fn guard_drawing(before: State, after: State, edit tx: Tx) {
  role = roles.with_rank(tx.role)

  is_drawn_by_sales = tx.keeps_rule(
    "only sales staff and admins draw",
    after.halls.all_changes(
      before.halls,
      (_, was, now) => hall_rules.is_drawn_by_sales(was, now, role),
    ),
  )
  proved require is_drawn_by_sales

  has_no_repeated_version = tx.keeps_rule(
    "a hall's version never repeats",
    after.halls.all_changes(
      before.halls,
      (_, was, now) => hall_rules.never_repeats_version(was, now),
    ),
  )
  proved require has_no_repeated_version
}

// ## Renaming and deleting a hall

pub fn guard_renaming_and_deleting(before: State, after: State, edit tx: Tx) {
  role = roles.with_rank(tx.role)

  are_approved_halls_kept = tx.keeps_rule(
    "a hall that has an approved plan is never deleted",
    after.halls.all_changes(
      before.halls,
      (_, was, now) => hall_rules.keeps_approved_hall(was, now),
    ),
  )
  proved require are_approved_halls_kept

  is_by_right_role = tx.keeps_rule(
    "the fire officer renames or deletes a hall that they've ruled on, and sales any other",
    after.halls.all_changes(
      before.halls,
      (id, was, now) => hall_rules.is_renamed_or_deleted_by_right_role(
        was,
        now,
        before.was_lowered(id),
        role,
      ),
    ),
  )
  proved require is_by_right_role
}

// ## Answers

pub fn guard_answers(before: State, after: State, edit tx: Tx) {
  role = roles.with_rank(tx.role)

  are_own_answers = tx.keeps_rule(
    "nobody answers for an exhibitor but that exhibitor",
    after.halls.all_changes(
      before.halls,
      (_, was, now) => hall_rules.adds_only_own_answers(was, now, tx.user_id),
    ),
  )
  proved require are_own_answers

  are_canceled_by_edits = tx.keeps_rule(
    "editing a revision cancels its answers",
    after.halls.all_changes(
      before.halls,
      (_, was, now) => hall_rules.cancels_answers_if_edited(was, now),
    ),
  )
  proved require are_canceled_by_edits

  are_left_standing = tx.keeps_rule(
    "an answer stands until staff end the review",
    after.halls.all_changes(
      before.halls,
      (_, was, now) => hall_rules.keeps_answers(was, now, role),
    ),
  )
  proved require are_left_standing

  are_numbered = tx.keeps_rule(
    "a corner's answers are numbered in order",
    after.halls.all_changes(before.halls, (_, was, now) => hall_rules.numbers_answers(was, now)),
  )
  proved require are_numbered

  are_rounds_counted = tx.keeps_rule(
    "an exhibitor's round counts the reviews that have asked them",
    after.halls.all_changes(before.halls, (_, was, now) => hall_rules.counts_rounds(was, now)),
  )
  proved require are_rounds_counted

  exhibitor_only_answers = tx.keeps_rule(
    "an exhibitor changes nothing in a hall but answers",
    after.halls.all_changes(
      before.halls,
      (_, was, now) => hall_rules.exhibitor_only_answers(was, now, role),
    ),
  )
  proved require exhibitor_only_answers
}

// ## The history

pub fn guard_history(before: State, after: State, edit tx: Tx) {
  role = roles.with_rank(tx.role)

  is_only_added_to = tx.keeps_rule(
    "a hall's history is only added to, and in one's own name",
    after.history.all_changes(
      before.history,
      (key, was, now) => hall_rules.only_adds_own_entry(
        was,
        now,
        after.halls.has(key.0),
        tx.user_id,
      ),
    ),
  )
  proved require is_only_added_to

  is_bounded = tx.keeps_rule(
    "an exhibitor can't fill a hall's history",
    role is not :exhibitor
      or after.history.all_changes(
        before.history,
        (key, _, _) => hall_rules.uses_up_an_answer(
          before.halls.get(key.0),
          after.halls.get(key.0),
        ),
      ),
  )
  proved require is_bounded

  goes_with_its_hall = tx.keeps_rule(
    "a deleted hall leaves no history behind",
    after.halls.all_changes(
      before.halls,
      (id, _, now) => hall_rules.leaves_no_history(now, id, after),
    ),
  )
  proved require goes_with_its_hall
}
