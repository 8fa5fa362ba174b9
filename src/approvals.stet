// What the fire officer decides. None of it can let a failing plan through.
import calls { Seen }
import server/backend { Tx }
import ./access
import ./entry { Reason }
import ./hall { can_be_approved, WalkLimit }
import ./hall_rules
import ./history
import ./notices
import ./roles
import ./stamp { hall_as_seen, is_current, Stamp }
import ./state { ApprovedPlan, State }

export mutation approve(edit db: State, edit tx: Tx, seen: Seen<Stamp>) {
  claim succeeds
    == (roles.with_rank(old tx.role) is :fire_officer
      and is_current(old db, seen)
      and old db.halls.row(seen.value.hall_id) is some(hall)
      and can_be_approved(hall)
      and hall_rules.spares_disabled(hall.plan, hall.revision, old tx.members))
  claim if succeeds {
    db.halls.row(seen.value.hall_id)?.plan == old db.halls.row(seen.value.hall_id)?.revision
  }

  id = seen.value.hall_id
  var hall = hall_as_seen(db, tx, seen, :approve).as_counted(tx.members)
  replaced = copy hall.plan
  hall.approve()
  notices.tell_of_changed_booths(edit tx, id, replaced, hall.plan)
  approved = ApprovedPlan {
    plan: hall.plan,
    walk_limit: hall.walk_limit,
    officer_id: tx.user_id,
    at: tx.now,
  }

  db.approved_plans.insert((id, hall.approvals), approved)
  history.record(edit db, edit tx, id, hall.approvals, :approved)
  db.halls.put(id, hall)
}

export mutation send_back(edit db: State, edit tx: Tx, seen: Seen<Stamp>, reason: Reason) {
  claim if succeeds { is_current(old db, seen) }

  id = seen.value.hall_id
  var hall = hall_as_seen(db, tx, seen, :approve)
  hall.send_back()
  history.record(edit db, edit tx, id, hall.revision_number(), :sent_back(reason))
  db.halls.put(id, hall)
}

export mutation lower_limit(edit db: State, edit tx: Tx, id: Text, walk_limit: WalkLimit) {
  var hall = access.hall(db, tx.role, id, :approve)
  hall.lower_limit(walk_limit)
  history.record(edit db, edit tx, id, hall.revision_number(), :limit_lowered(walk_limit))
  db.halls.put(id, hall)
}
