// What sales staff and admins do to other people's accounts. Each can change those of a lower rank,
// and admins can also demote or disable each other. Nobody can change their own, so an admin is
// always left.
//
// Nothing here sets a password or an address, since whoever can do that can sign in as anyone, and
// read what's private to them. People choose their own passwords, by a link that's mailed to them.
import calls
import fields
import server/backend { After, Staff, Tx, User }
import server/members
import server/password_reset
import ./access
import ./account
import ./account { UserName }
import ./account_mail
import ./entry { Event }
import ./hall { Hall, is_draft_of }
import ./history
import ./roles
import ./roles { Role }
import ./state { database, State }

// If the role went to whoever joined first, a stranger could take over a new server. If no admin
// can sign in, a new ADMIN_EMAIL adds another, who can then disable the old ones.
pub fn add_first_admin() {
  members.add_admin_from_env_with(
    "ADMIN_EMAIL",
    "ADMIN_PASSWORD",
    database,
    Role.admin.rank(),
    (draft, admin) => { draft.state.names.insert(admin.id, "Admin") },
  )
}

pub data Person {
  key id: Text,
  name: Text,
  email: Text,
  role: Role,
  is_invited: Bool,
  is_disabled: Bool,
  may_change: Bool,
}

pub Person is fields.Fields

export query list(staff: Staff) -> List<Person> {
  access.permit(staff.role, :invite)
  database.members().list().items.map(member => Person {
    id: member.id,
    name: account.name_of(database.state(), member.id),
    email: member.name,
    role: roles.with_rank(member.role),
    is_invited: member.invited,
    is_disabled: member.disabled,
    may_change: member.role < staff.role
      or (member.role == staff.role and staff.role >= Role.admin.rank() and member.id != staff.id),
  })
}

pub data Exhibitor { key id: Text, name: Text, email: Text }

// Those whom a booth can be assigned to. Anyone may join under any name, so this has their address.
// It's empty for the fire officer, who shares the screen that asks for it.
export query exhibitors(staff: Staff) -> List<Exhibitor> {
  if not access.allows(staff.role, :draw) { return [] }
  database.members().list().items.filter(access.can_be_assigned).map(member => Exhibitor {
    id: member.id,
    name: account.name_of(database.state(), member.id),
    email: member.name,
  })
}

// Adds a member, and mails them a link. Until they've used it, inviting them again sends a new one.
// Checking the mail settings needs a port, which a transaction can't use. So this returns `After`,
// and Invitation's `save` is the transaction.
export mutation invite(
  staff: Staff,
  name: UserName,
  email: Text,
  role: Role,
) -> After<Invitation, ()> {
  access.permit(staff.role, :invite)
  account_mail.check_can_send()
  After(Invitation { name, email, role })
}

data Invitation { name: UserName, email: Text, role: Role }

Invitation is backend.Change {
  fn save(self, staff: Staff, edit db: State, edit tx: Tx) {
    access.permit(tx.role, if @role is :exhibitor { :invite } else { :give_roles })
    member = password_reset.invite(edit tx, @email, members.as_staff(staff), database)
    give_role(staff, db, edit tx, member.id, @role)
    if db.names.get(member.id) is some(name) and name != @name and db.is_name_fixed(member.id) {
      message = "They're on an approved plan as “{name}”, so that name has to stay."
      fail calls.invalid(message, field: "name")
    }

    db.names.put(member.id, @name)
  }
}

// Removes someone who hasn't accepted, which ends their link and frees their address.
export mutation withdraw(staff: Staff, edit db: State, edit tx: Tx, id: Text) {
  access.permit(tx.role, :invite)
  members.withdraw_invitation(edit tx, id, members.as_staff(staff), database)
  check_has_no_booth(db, id, "their invitation can't be deleted")
  if not db.is_name_fixed(id) { db.names.remove(id) }
}

export mutation set_role(staff: Staff, edit db: State, edit tx: Tx, id: Text, role: Role) {
  access.permit(tx.role, :give_roles)
  give_role(staff, db, edit tx, id, role)
}

fn give_role(staff: Staff, db: State, edit tx: Tx, id: Str, role: Role) {
  if role is not :exhibitor { check_has_no_booth(db, id, "they have to stay an exhibitor") }
  members.set_role(edit tx, id, role.rank(), members.as_staff(staff), database)
}

// Whoever has a booth has to be there to answer for it, and mustn't be the one who decides.
fn check_has_no_booth(db: State, id: Str, consequence: Str) {
  if db.halls.all().values().any(hall => hall.exhibitors().has(id)) {
    fail calls.invalid("They have a booth, so {consequence}.")
  }
}

pub data Review { hall_id: Text, hall_name: Text }

// The reviews that would end if this person were disabled now.
export query reviews_at_stake(user: User, db: State, id: Text) -> List<Review> {
  access.permit(user.role, :invite)
  access.halls(db, user.role)
    .filter(((_, hall)) => hall.has_consent_from(id))
    .map(((hall_id, hall)) => Review { hall_id, hall_name: hall.name })
}

// For someone who has left. They're signed out and can't sign in, and their rows stay. `warned_of`
// has the ids of the halls whose reviews the caller was told that this would end.
export mutation set_disabled(
  staff: Staff,
  edit db: State,
  edit tx: Tx,
  id: Text,
  is_disabled: Bool,
  warned_of: List<Text> = [],
) {
  // Just the reviews where they have a consent standing are ended, and their drawings stay.
  claim if succeeds {
    every hall_id: Text {
      if is_disabled {
        is_ended_if_consented(old db.halls.row(hall_id), db.halls.row(hall_id), id)
      } else {
        identical(db.halls.row(hall_id), old db.halls.row(hall_id))
      }
    }
  }

  // No review ends without a warning.
  claim if succeeds {
    every hall_id: Text {
      warned_of.has(hall_id) or identical(db.halls.row(hall_id), old db.halls.row(hall_id))
    }
  }

  claim history.is_only_added_to(old db, db, old tx.user_id)

  access.permit(tx.role, :invite)
  if is_disabled {
    members.disable(edit tx, id, members.as_staff(staff), database)
    end_reviews_with_consent_from(edit db, edit tx, id, warned_of)
  } else {
    members.enable(edit tx, id, members.as_staff(staff), database)
  }
}

spec fn is_ended_if_consented(before: Hall?, after: Hall?, exhibitor: Text) -> Bool {
  if before is some(was) and was.has_consent_from(exhibitor) {
    after is some(now) and is_draft_of(now, was)
  } else {
    identical(after, before)
  }
}

// They can no longer take a consent back, so nothing may be approved on it.
fn end_reviews_with_consent_from(edit db: State, edit tx: Tx, exhibitor: Str, warned_of: [Text]) {
  event = Event.ended_by_disabling(account.name_of(db, exhibitor))
  hall_ids = db.halls.keys_in(:all)
  for done, hall_id in hall_ids {
    invariant every id: Text {
      if hall_ids[..done].has(id) {
        is_ended_if_consented(old db.halls.row(id), db.halls.row(id), exhibitor)
          and (warned_of.has(id) or identical(db.halls.row(id), old db.halls.row(id)))
      } else {
        identical(db.halls.row(id), old db.halls.row(id))
      }
    }

    // Each entry so far is a new one, in the caller's name.
    invariant tx.user_id == old tx.user_id and history.is_only_added_to(old db, db, tx.user_id)

    var hall = db.halls.get(hall_id) else panic("its key was just listed")
    if not hall.has_consent_from(exhibitor) { continue }
    if not warned_of.has(hall_id) {
      fail calls.invalid(
        "They've just consented in {hall.name}, and disabling them would end that review. Disable them again if you mean to."
      )
    }

    hall.return_to_draft()
    history.record(edit db, edit tx, hall_id, hall.revision_number(), event)
    db.halls.put(hall_id, hall)
  }
}
