// Who may see and do what. Queries and mutations get their rows from these functions, and don't
// test the user themselves.
import calls
import server/backend { User }
import server/members
import server/private_rows { Private }
import ./entry { Entry }
import ./hall { Hall, has_booth_in }
import ./roles { Duty, Role }
import ./state { State }

// `rank` is the caller's. A mutation passes `tx.role`, which is what `State.rules` goes by.
pub fn allows(rank: Int, duty: Duty) -> Bool { roles.may(roles.with_rank(rank), duty) }

pub fn permit(rank: Int, duty: Duty) {
  if not allows(rank, duty) { fail calls.forbidden(refusal(duty)) }
}

table refusal(duty: Duty) -> Str {
  :see_halls  => "Only the center's staff can see that."
  :draw       => "Only sales staff can change a hall's drawing."
  :sell       => "Only sales staff and admins can sell a booth."
  :approve    => "Only the fire officer can do that."
  :invite     => "Only sales staff and admins can manage people."
  :give_roles => "Only an admin can give someone a role."
}

// Every hall and its id, oldest first.
pub fn halls(db: State, rank: Int) -> List<(Text, Hall)> {
  permit(rank, :see_halls)
  db.halls.all().to_list()
}

// The role is tested first, so that a stranger can't tell which halls exist.
pub fn hall(db: State, rank: Int, id: Str, duty: Duty) -> Hall {
  permit(rank, duty)
  db.halls.get(id) else fail calls.not_found("That hall has been deleted, or never existed.")
}

// Whoever renames or deletes a hall frees its name for a new one, with another limit and no
// promised corners. So once the fire officer has ruled on a hall, that's for them alone.
fn keeper(db: State, id: Str, hall: Hall) -> Duty {
  if hall.approvals > 0 or db.was_lowered(id) { :approve } else { :draw }
}

pub fn may_rename(db: State, rank: Int, id: Str, hall: Hall) -> Bool {
  allows(rank, keeper(db, id, hall))
}

pub fn may_delete(db: State, rank: Int, id: Str, hall: Hall) -> Bool {
  hall.approvals == 0 and may_rename(db, rank, id, hall)
}

pub fn permit_renaming(db: State, rank: Int, id: Str, hall: Hall) {
  if not may_rename(db, rank, id, hall) { fail ask_keeper(keeper(db, id, hall), "rename") }
}

pub fn permit_deleting(db: State, rank: Int, id: Str, hall: Hall) {
  if hall.approvals > 0 {
    fail calls.invalid("A hall that has an approved plan can't be deleted.")
  }

  if not may_delete(db, rank, id, hall) { fail ask_keeper(keeper(db, id, hall), "delete") }
}

fn ask_keeper(duty: Duty, verb: Str) -> calls.CallError {
  if duty is :draw {
    return calls.forbidden("Only sales staff and admins can {verb} this hall.")
  }

  calls.forbidden(
    "You can't {verb} a hall that has been approved or had its allowed walk lowered. Ask the fire officer."
  )
}

// Whether this account can be given a booth, in a revision or by a sale.
pub fn can_be_assigned(member: members.Member) -> Bool {
  member.role == Role.exhibitor.rank() and not member.disabled
}

// Only the plan in force counts, so a draft can't give away that it has their name on it.
fn exhibits_in(hall: Hall, user_id: Str) -> Bool {
  claim result == has_booth_in(hall, user_id)

  hall.plan.exhibitors().has(user_id)
}

pub fn halls_of_exhibitor(db: State, user_id: Str) -> List<(Text, Hall)> {
  claim every (id, hall) in result {
    identical(db.halls.row(id), some(hall)) and has_booth_in(hall, user_id)
  }

  claim every (id, hall) in db.halls.entries() {
    if has_booth_in(hall, user_id) {
      any it in result { it.0 == id }
    }
  }

  claim every i in 1..result.size { result[i - 1].0 < result[i].0 }

  db.halls.all().to_list().filter(((_, hall)) => exhibits_in(hall, user_id))
}

pub fn hall_of_exhibitor(db: State, user_id: Str, id: Str) -> Hall {
  if db.halls.get(id) is some(hall) and exhibits_in(hall, user_id) { return hall }
  fail calls.not_found("You have no booth in that hall.")
}

// An entry can hold an exhibitor's reasons, so it's only for whoever made it and the center's
// staff.
pub fn entry(user: User, stored: Private<Entry>) -> read Entry? {
  from stored

  claim if result is not none {
    stored.owner == user.id or roles.with_rank(user.role) is not :exhibitor
  }

  reader = if allows(user.role, :see_halls) { stored.owner } else { user.id }
  stored.read(private_rows.read_as(reader))
}
