// The plans that the fire officer has approved for a hall, which are kept for good, and the plan in
// force, which also has the sales since.
import calls
import server/backend { User }
import ../share/plan { Plan }
import ./access
import ./account
import ./state { State }

pub data Approval { key number: Int, by: Text, at: Moment, booths: Int }

// `approvals` has all of the hall's, newest first. `walk_limit` is the one that this plan met.
// `sales` counts the booths that have been sold since the last approval.
pub data ShownPlan {
  number: Int,
  plan: Plan,
  is_in_force: Bool,
  sales: Int,
  walk_limit: Int,
  names: Map<Text, Text>,
  approvals: List<Approval>,
}

// With no `number`, this gives the plan in force, or none if there isn't one yet.
export query open(user: User, db: State, id: Text, number: Int?) -> ShownPlan? {
  hall = access.hall(db, user.role, id, :see_halls)
  if hall.approvals == 0 { return none }
  wanted = number else hall.approvals
  approved =
    db.approved_plans.get((id, wanted)) else fail calls.not_found("This hall has no plan {wanted}.")

  approvals = db.approved_plans.all().under(id).reversed().to_list()
  sales = hall.plan.assigned_booths().size - approvals[0].1.plan.assigned_booths().size
  plan = if number is none { hall.plan } else { approved.plan }
  ShownPlan {
    number: wanted,
    plan,
    is_in_force: wanted == hall.approvals and plan == hall.plan,
    sales,
    walk_limit: approved.walk_limit,
    names: account.names_of(db, plan.exhibitors()),
    approvals: approvals.map(((key, row)) => Approval {
      number: key.1,
      by: account.name_of(db, row.officer_id),
      at: row.at,
      booths: row.plan.booths().size,
    }),
  }
}
