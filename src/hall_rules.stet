// The check behind each rule of state_rules.stet, under the same headings. Each is asked of every
// row that a change adds, edits or removes. `before` is none for a row that's added, and `after`
// for one that's removed.
//
// None of these calls the steps in hall.stet, or a slip there would change the rules too.
import server/members { Members }
import server/private_rows { Private }
import ../share/booth { Booth }
import ../share/corners { needs_consent }
import ../share/plan { gives, is_whole, Plan, Square }
import ../share/walks
import ./entry { Entry }
import ./hall { Hall, is_asked_for, is_sale_of, keeps_promise, max_answers }
import ./roles { may, Role }
import ./state { ApprovedPlan, State }

// ## People's names

pub fn may_set_name(member_id: Str, user_id: Str, role: Role) -> Bool {
  member_id == user_id or may(role, :invite)
}

// A plan only saves ids, so changing a name is another way to rewrite one.
pub fn keeps_name_on_plans(before: Text?, member_id: Str, db_before: State) -> Bool {
  before is none or not db_before.is_name_fixed(member_id)
}

// ## Promised corners

// The consent has to have been saved already, so a change can't bring its own.
pub fn takes_no_corner_unasked(before: Hall?, after: Hall?) -> Bool {
  claim result
    == if before is some(earlier) and after is some(later) {
      every booth: Booth { keeps_promise(earlier, later.plan, booth) }
    } else {
      true
    }

  (some(was), some(now)) = (before, after) else return true
  corners.losses(was.plan, now.plan).all((booth, loss) => {
    was.answers.get(booth) is some(answer)
      and (answer.exhibitor, answer.verdict) == (loss.exhibitor, :consent)
  })
}

pub spec fn spares_disabled(plan: Plan, next: Plan, accounts: Members) -> Bool {
  every booth: Booth {
    every id: Text {
      if accounts.get(id)?.disabled == true { not needs_consent(plan, next, booth, id) }
    }
  }
}

// Whoever loses a corner could still have signed in and objected.
pub fn takes_no_corner_from_disabled(before: Hall?, after: Hall?, accounts: Members) -> Bool {
  claim result
    == if before is some(earlier) and after is some(later) {
      spares_disabled(earlier.plan, later.plan, accounts)
    } else {
      true
    }

  (some(was), some(now)) = (before, after) else return true
  corners.losses(was.plan, now.plan)
    .all((_, loss) => accounts.get(loss.exhibitor)?.disabled != true)
}

// ## Approvals and sales

pub fn changes_plan_by_approval_or_sale(before: Hall?, after: Hall?, role: Role) -> Bool {
  now = after else return true
  was = before else return now.approvals == 0 and now.plan.squares.all((_, it) => it == :aisle)
  is_approval = role == :fire_officer
    and was.is_in_review
    and now.plan == was.revision
    and now.approvals == was.approvals + 1
  is_approval
    or (now.plan == was.plan and now.approvals == was.approvals)
    or (role is :sales | :admin and is_sale(was, now))
}

// One whole free booth has gone to one exhibitor in both drawings, and nothing else has changed. No
// review would take it from them, since they haven't been asked. This doesn't call `Hall.sell`.
fn is_sale(was: Hall, now: Hall) -> Bool {
  claim result == any booth: Booth {
    any buyer: Text {
      is_sale_of(was, now, booth, buyer) and not is_asked_for(now, buyer, booth)
    }
  }

  now.version == was.version
    and now == Hall { ..was, plan: now.plan, revision: now.revision }
    and was.plan.booths().any(booth => {
      was.plan.exhibitor_of(booth) is none
        and now.plan.exhibitor_of(booth) is some(buyer)
        and only_gives(was.plan, now.plan, booth, buyer)
        and only_gives(was.revision, now.revision, booth, buyer)
        and not is_asked(now, buyer, booth)
    })
}

fn only_gives(before: Plan, after: Plan, booth: Booth, buyer: Str) -> Bool {
  claim result == gives(before, after, booth, buyer)

  (free, sold) = (Square.of_booth(booth, none), Square.of_booth(booth, buyer))
  (after.columns, after.rows) == (before.columns, before.rows)
    and booth.spots().all(spot => before.at(spot) == some(free) and after.at(spot) == some(sold))
    and (before.squares.keys() + after.squares.keys()).all(
      spot => booth.has(spot) or after.at(spot) == before.at(spot)
    )
}

// The only change is that the fire officer adds the plan that's now in force, in their own name.
pub fn only_files_approval(
  before: ApprovedPlan?,
  after: ApprovedPlan?,
  number: Int,
  saved: Hall?,
  user_id: Str,
  role: Role,
) -> Bool {
  (none, some(approved), some(hall)) = (before, after, saved) else return false
  role == :fire_officer
    and approved.officer_id == user_id
    and number == hall.approvals
    and approved.plan == hall.plan
    and approved.walk_limit == hall.walk_limit
}

pub fn files_each_approval(before: Hall?, after: Hall?, id: Str, db_after: State) -> Bool {
  hall = after else return true
  hall.approvals == (before?.approvals else 0)
    or (db_after.approved_plans.get((id, hall.approvals)) is some(filed)
      and filed.plan == hall.plan)
}

// ## The allowed walk

pub fn never_loosens_limit(before: Hall?, after: Hall?, role: Role) -> Bool {
  (some(was), some(now)) = (before, after) else return true
  now.walk_limit == was.walk_limit or (now.walk_limit < was.walk_limit and role == :fire_officer)
}

pub fn records_lowering(before: Hall?, after: Hall?, id: Str, db_after: State) -> Bool {
  (some(was), some(now)) = (before, after) else return true
  now.walk_limit == was.walk_limit or db_after.was_lowered(id)
}

// ## Drawing

// Adding a hall, and sending its revision for review, both count as drawing.
pub fn is_drawn_by_sales(before: Hall?, after: Hall?, role: Role) -> Bool {
  if may(role, :draw) { return true }
  now = after else return true
  was = before else return false
  now.revision == was.revision and (was.is_in_review or not now.is_in_review)
}

// So two screens that show the same version show the same drawings, but for sales, at the same
// stage of review.
pub fn never_repeats_version(before: Hall?, after: Hall?) -> Bool {
  (some(was), some(now)) = (before, after) else return true
  is_same_stage =
    now.revision == was.revision and now.plan == was.plan and now.is_in_review == was.is_in_review
  now.version > was.version or (now.version == was.version and is_same_stage) or is_sale(was, now)
}

// ## Renaming and deleting a hall

pub fn keeps_approved_hall(before: Hall?, after: Hall?) -> Bool {
  was = before else return true
  after is not none or was.approvals == 0
}

// Renaming or removing a hall frees its name for a new one, with another limit and no promises.
pub fn is_renamed_or_deleted_by_right_role(
  before: Hall?,
  after: Hall?,
  was_lowered: Bool,
  role: Role,
) -> Bool {
  was = before else return true
  if after is some(now) and now.name == was.name { return true }
  if was.approvals > 0 or was_lowered { role is :fire_officer } else { role is :sales | :admin }
}

// ## Answers

// An answer that's new or different is the user's own, about a corner that they're being asked for.
pub fn adds_only_own_answers(before: Hall?, after: Hall?, user_id: Str) -> Bool {
  now = after else return true
  was = before else return now.answers.is_empty()
  now.answers.all((booth, answer) => {
    was.answers.get(booth) == some(answer)
      or (answer.exhibitor == user_id and is_asked(was, user_id, booth))
  })
}

// This doesn't call `Hall.asks`, or a slip there would change the rules along with the code.
fn is_asked(hall: Hall, exhibitor: Str, booth: Booth) -> Bool {
  claim result == is_asked_for(hall, exhibitor, booth)

  hall.is_in_review and corners.loss_at(hall.plan, hall.revision, booth)?.exhibitor == exhibitor
}

pub fn cancels_answers_if_edited(before: Hall?, after: Hall?) -> Bool {
  (some(was), some(now)) = (before, after) else return true
  is_same_question = now.revision == was.revision and now.plan == was.plan
  is_same_question
    or (now.answers.is_empty() and not now.is_in_review and now.version > was.version)
    or is_sale(was, now)
}

// Answers only go all at once, when staff end the review. Otherwise an objection could be erased.
pub fn keeps_answers(before: Hall?, after: Hall?, role: Role) -> Bool {
  (some(was), some(now)) = (before, after) else return true
  is_review_ended = role is not :exhibitor and not now.is_in_review and now.answers.is_empty()
  is_review_ended or was.answers.all((booth, _) => now.answers.has(booth))
}

// So within a review, a corner's answer never looks like an earlier one.
pub fn numbers_answers(before: Hall?, after: Hall?) -> Bool {
  (some(was), some(now)) = (before, after) else return true
  now.answers.all((booth, answer) => {
    earlier = was.answers.get(booth)
    earlier == some(answer) or answer.number == (earlier?.number else 0) + 1
  })
}

// An exhibitor's round goes up by one with each review that asks them, so a late answer can't be
// taken for one to the next. It never moves otherwise, so it tells them of nothing else.
pub fn counts_rounds(before: Hall?, after: Hall?) -> Bool {
  (some(was), some(now)) = (before, after) else return true
  is_sent = now.is_in_review and not was.is_in_review
  if not is_sent { return now.rounds == was.rounds }
  asked = corners.losses(now.plan, now.revision).values().map(loss => loss.exhibitor)
  (asked + was.rounds.keys() + now.rounds.keys()).all(id => {
    (now.rounds.get(id) else 0) == (was.rounds.get(id) else 0) + if asked.has(id) { 1 } else { 0 }
  })
}

// So an exhibitor can't end a review that they don't like, even before anyone has answered.
pub fn exhibitor_only_answers(before: Hall?, after: Hall?, role: Role) -> Bool {
  if role is not :exhibitor { return true }
  (some(was), some(now)) = (before, after) else return false
  now == Hall { ..was, answers: now.answers }
}

// ## The history

// An entry is added in its maker's name to a hall that exists, or goes with its hall.
pub fn only_adds_own_entry(
  before: Private<Entry>?,
  after: Private<Entry>?,
  has_hall: Bool,
  user_id: Str,
) -> Bool {
  match (before, after) {
    (none, some(entry)) => entry.owner == user_id and has_hall
    (_, none) => not has_hall
    else => false
  }
}

// The change gave a corner one of the few answers that a review allows it.
pub fn uses_up_an_answer(before: Hall?, after: Hall?) -> Bool {
  (some(was), some(now)) = (before, after) else return false
  now.answers.any((booth, answer) => {
    earlier = was.answers.get(booth)
    takes_back = earlier?.verdict is some(:consent) and answer.verdict is :objection
    answer.number > (earlier?.number else 0) and (answer.number <= max_answers or takes_back)
  })
}

pub fn leaves_no_history(after: Hall?, id: Str, db_after: State) -> Bool {
  after is not none or db_after.history.count_under(id) == 0
}

// ## What's true of every hall
// These are for `State.invariants`, in state.stet.

pub fn is_within_reach(plan: Plan, walk_limit: Int) -> Bool {
  walks.failing(plan, walk_limit).is_empty()
}

// A proof starts from any row at all, so this and the next let off one that was already wrong. None
// is, since at a start every row counts as new.
pub fn keeps_answers_asked(before: Hall?, after: Hall?) -> Bool {
  has_only_asked_answers(after) or not has_only_asked_answers(before)
}

pub fn keeps_booths_whole(before: Hall?, after: Hall?) -> Bool {
  has_whole_booths(after) or not has_whole_booths(before)
}

// No answer outlasts its review, or stands on another's corner.
fn has_only_asked_answers(saved: Hall?) -> Bool {
  hall = saved else return true
  hall.answers.all((booth, answer) => is_asked(hall, answer.exhibitor, booth))
}

fn has_whole_booths(saved: Hall?) -> Bool {
  claim result == if saved is some(it) { is_whole(it.plan) and is_whole(it.revision) } else { true }

  hall = saved else return true
  hall.plan.torn_spots().is_empty() and hall.revision.torn_spots().is_empty()
}
