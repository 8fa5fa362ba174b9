// The plans that the fire officer has approved for a hall, which are kept for good.
import calls
import server/backend { User }
import ../share/plan { Plan }
import ./access
import ./account
import ./state { State }

pub data Approval { key number: Int, by: Text, at: Moment, booths: Int }

// `approvals` has all of the hall's, newest first. `walk_limit` is the one that this plan met.
pub data ShownPlan {
  number: Int,
  plan: Plan,
  walk_limit: Int,
  names: Map<Text, Text>,
  approvals: List<Approval>,
}

// With no `number`, this gives the plan in force, or none if there isn't one yet.
export query open(user: User, db: State, id: Text, number: Int?) -> ShownPlan? {
  hall = access.hall(db, user.role, id, :see_halls)
  if hall.approvals == 0 { return none }
  wanted = number else hall.approvals
  approved =
    db.approved_plans.get((id, wanted)) else fail calls.not_found("This hall has no plan {wanted}.")

  ShownPlan {
    number: wanted,
    plan: approved.plan,
    walk_limit: approved.walk_limit,
    names: account.names_of(db, approved.plan.exhibitors()),
    approvals: db.approved_plans.all().under(id).reversed().to_list().map(((key, row)) => Approval {
      number: key.1,
      by: account.name_of(db, row.officer_id),
      at: row.at,
      booths: row.plan.booths().size,
    }),
  }
}
