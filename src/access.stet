// Who may see and do what. Queries and mutations get their rows from these functions, and don't
// test the user themselves.
import calls
import server/backend { User }
import server/private_rows { Private }
import ./entry { Entry }
import ./hall { Hall }
import ./roles { Duty }
import ./state { State }

// `rank` is the caller's. A mutation passes `tx.role`, which is what `State.rules` goes by.
pub fn allows(rank: Int, duty: Duty) -> Bool { roles.may(roles.with_rank(rank), duty) }

pub fn permit(rank: Int, duty: Duty) {
  if not allows(rank, duty) { fail calls.forbidden(refusal(duty)) }
}

table refusal(duty: Duty) -> Str {
  :see_halls  => "Only the center's staff can see that."
  :draw       => "Only sales staff can change a hall's drawing."
  :approve    => "Only the fire officer can do that."
  :invite     => "Only sales staff and admins can manage people."
  :give_roles => "Only an admin can give someone a role."
}

// Every hall and its id, oldest first.
pub fn halls(db: State, rank: Int) -> List<(Text, Hall)> {
  permit(rank, :see_halls)
  db.halls.all().to_list()
}

// The role is tested first, so that a stranger can't tell which halls exist.
pub fn hall(db: State, rank: Int, id: Str, duty: Duty) -> Hall {
  permit(rank, duty)
  db.halls.get(id) else fail calls.not_found("That hall has been deleted, or never existed.")
}

// An entry can hold an exhibitor's reasons, so it's only for whoever made it and the center's
// staff.
pub fn entry(user: User, stored: Private<Entry>) -> read Entry? {
  from stored

  claim if result is not none {
    stored.owner == user.id or roles.with_rank(user.role) is not :exhibitor
  }

  reader = if allows(user.role, :see_halls) { stored.owner } else { user.id }
  stored.read(private_rows.read_as(reader))
}
