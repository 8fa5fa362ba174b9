// What sales staff do to a hall's revision.
import calls { Seen }
import server/backend { Tx }
import ../share/drawing { Change }
import ./access
import ./hall { can_be_sent, Hall }
import ./history
import ./notices
import ./roles
import ./stamp { hall_as_seen, is_current, Stamp }
import ./state { State }

// `ends_review` says that they were warned that the revision is in review. Without it, someone
// whose screen is behind could cancel consents that they've never heard of.
export mutation save(
  edit db: State,
  edit tx: Tx,
  id: Text,
  changes: List<Change>,
  ends_review: Bool,
) {
  var hall = access.hall(db, tx.role, id, :draw)
  if hall.is_in_review and not ends_review {
    fail calls.invalid(
      "This revision has just been sent for review, and saving would end that. Save again if you mean to."
    )
  }

  for change in changes { check_exhibitor(tx, hall, change) }
  before = copy hall
  hall.draw(changes)
  squares = drawing.differences(before.revision, hall.revision).size
  if squares == 0 { return }
  consents = before.answers.count((_, answer) => answer.verdict is :consent)
  history.record(edit db, edit tx, id, hall.revision_number(), :edited(squares, consents))
  db.halls.put(id, hall)
}

// A booth can always go back to whoever has it in the plan in force, even if they've since been
// disabled. Otherwise a slip of the pen could take a corner that nobody can consent to lose. Nor is
// it an assignment to join or split what they already have.
fn check_exhibitor(tx: Tx, hall: Hall, change: Change) {
  id = change.now.exhibitor() else return
  if hall.plan.exhibitor_at(change.spot) == id { return }
  if hall.revision.exhibitor_at(change.spot) == id { return }
  if tx.members.get(id) is some(member) and access.can_be_assigned(member) { return }
  label = if change.now is :joined_booth(booth, _) { booth.label() } else { change.spot.label() }
  fail calls.invalid("Booth {label} can only be assigned to an active exhibitor.")
}

export mutation send(edit db: State, edit tx: Tx, seen: Seen<Stamp>) {
  claim succeeds
    == (roles.with_rank(old tx.role) is :sales | :admin
      and is_current(old db, seen)
      and old db.halls.row(seen.value.hall_id) is some(hall)
      and can_be_sent(hall))
  claim if succeeds { db.halls.row(seen.value.hall_id)?.is_in_review == true }

  id = seen.value.hall_id
  var hall = hall_as_seen(db, tx, seen, :draw)
  hall.send_for_review()
  notices.ask_exhibitors(edit tx, id, hall)
  history.record(edit db, edit tx, id, hall.revision_number(), :sent(hall.losses().size))
  db.halls.put(id, hall)
}

export mutation discard(edit db: State, edit tx: Tx, seen: Seen<Stamp>) {
  claim if succeeds { is_current(old db, seen) }

  id = seen.value.hall_id
  var hall = hall_as_seen(db, tx, seen, :draw)
  hall.discard_revision()
  history.record(edit db, edit tx, id, hall.revision_number(), :discarded)
  db.halls.put(id, hall)
}
