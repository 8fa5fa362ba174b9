// Selling a free booth of the plan in force, which needs nobody's approval.
import calls
import server/backend { Tx }
import ../share/booth { Booth }
import ../share/walks
import ./access
import ./account
import ./entry { Event }
import ./hall { asks_the_same, can_be_sold, is_sale_of }
import ./history
import ./notices
import ./roles
import ./state { State }

// This takes no version. The booth's shape and the buyer are all that the seller confirmed, so a
// change elsewhere in the hall doesn't stop it.
export mutation sell(edit db: State, edit tx: Tx, id: Text, booth: Booth, buyer: Text) {
  claim succeeds
    == (roles.with_rank(old tx.role) is :sales | :admin
      and old db.halls.row(id) is some(hall)
      and can_be_sold(hall, booth)
      and old tx.members.get(buyer) is some(member)
      and member.role == roles.Role.exhibitor.rank()
      and not member.disabled)
  claim if succeeds {
    (old db.halls.row(id), db.halls.row(id)) is (some(was), some(now))
      and is_sale_of(was, now, booth, buyer)
      and asks_the_same(was, now)
      and walks.is_safe(now.plan, now.walk_limit)
  }

  claim db.halls.differs_only_at(old db.halls, id)
  claim history.is_only_added_to(old db, db, old tx.user_id)

  var hall = access.hall(db, tx.role, id, :sell)
  if not (tx.members.get(buyer) is some(member) and access.can_be_assigned(member)) {
    fail calls.invalid("{booth.label()} can only be sold to an active exhibitor.")
  }

  // The store never holds a plan that fails, but a proof starts from any row at all.
  if not walks.failing(hall.plan, hall.walk_limit).is_empty() { panic("the plan in force fails") }
  hall.sell(booth, buyer)
  notices.tell_of_sale(edit tx, id, booth, buyer)
  event = Event.sold(booth, account.name_of(db, buyer))
  history.record(edit db, edit tx, id, hall.revision_number(), event)
  db.halls.put(id, hall)
}
