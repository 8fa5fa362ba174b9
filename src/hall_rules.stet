// What may happen to a hall in one change. `State.rules` asks these of every hall that's added,
// edited or removed. `before` is none for one that's added, and `after` for one that's removed.
import ../share/corners
import ../share/plan { Spot }
import ./hall { Answer, Hall, keeps_promise }
import ./roles { may, Role }

// The consent has to have been saved already, so a change can't bring its own.
pub fn takes_no_corner_unasked(before: Hall?, after: Hall?) -> Bool {
  claim result
    == if before is some(earlier) and after is some(later) {
      every spot: Spot { keeps_promise(earlier, later.plan, spot) }
    } else {
      true
    }

  (some(was), some(now)) = (before, after) else return true
  corners.losses(was.plan, now.plan).all((spot, loss) => {
    was.answers.get(spot) == some(Answer { exhibitor: loss.exhibitor, verdict: :consent })
  })
}

pub fn adds_only_own_answers(before: Hall?, after: Hall?, user_id: Str) -> Bool {
  now = after else return true
  now.answers.all((spot, answer) => {
    answer.exhibitor == user_id or (before is some(was) and was.answers.get(spot) == some(answer))
  })
}

pub fn cancels_answers_if_edited(before: Hall?, after: Hall?) -> Bool {
  (some(was), some(now)) = (before, after) else return true
  is_same_question = now.revision == was.revision and now.plan == was.plan
  is_same_question
    or (now.answers.is_empty() and not now.is_in_review and now.version > was.version)
}

pub fn changes_plan_by_approval(before: Hall?, after: Hall?, role: Role) -> Bool {
  now = after else return true
  was = before else return now.approvals == 0 and now.plan.squares.all((_, it) => it == :aisle)
  is_approval = role == :fire_officer
    and was.is_in_review
    and now.plan == was.revision
    and now.approvals == was.approvals + 1
  is_approval or (now.plan == was.plan and now.approvals == was.approvals)
}

pub fn never_loosens_limit(before: Hall?, after: Hall?, role: Role) -> Bool {
  (some(was), some(now)) = (before, after) else return true
  now.walk_limit == was.walk_limit or (now.walk_limit < was.walk_limit and role == :fire_officer)
}

// Adding a hall, removing one and sending its revision for review all count as drawing.
pub fn is_drawn_by_sales(before: Hall?, after: Hall?, role: Role) -> Bool {
  if may(role, :draw) { return true }
  (some(was), some(now)) = (before, after) else return false
  now.revision == was.revision and (was.is_in_review or not now.is_in_review)
}

pub fn keeps_approved_hall(before: Hall?, after: Hall?) -> Bool {
  was = before else return true
  after is not none or was.approvals == 0
}
