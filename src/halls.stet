// The center's halls, as its staff see them.
import calls { Edit, Seen }
import unicode
import server/backend { Tx, User }
import ../share/booth { Booth }
import ../share/corners
import ../share/plan { ColumnCount, Plan, RowCount }
import ../share/status { Status }
import ./access
import ./account
import ./hall { Hall, HallName, Verdict, WalkLimit }
import ./history
import ./layouts { Layout }
import ./stamp { hall_as_seen, is_current, Stamp }
import ./state { database, State }

// The drawing and its figures are the revision's.
pub data Summary {
  key id: Text,
  name: Text,
  status: Status,
  drawing: Plan,
  booths: Int,
  assigned_booths: Int,
  corners: Int,
}

// Those that wait for the fire officer come first, and then the newest. This and `open` need the
// accounts, which a query that takes `db` can't read.
export query list(user: User) -> List<Summary> {
  (db, accounts) = (database.state(), database.members())
  access.halls(db, user.role)
    .reversed()
    .map(((id, hall)) => summary(id, hall.as_counted(accounts)))
    .sorted_by(it => it.status is not :ready)
}

fn summary(id: Str, hall: Hall) -> Summary {
  Summary {
    id,
    name: hall.name,
    status: hall.status(),
    drawing: hall.revision,
    booths: hall.revision.booths().size,
    assigned_booths: hall.revision.assigned_booths().size,
    corners: corners.count(hall.revision),
  }
}

pub data Reply { verdict: Verdict, reason: Text? }

// `sent_back_for` is the fire officer's reason, until the revision is sent again or discarded.
// `names` has the name of each exhibitor in either drawing, by their id.
pub data Detail {
  id: Text,
  name: HallName,
  walk_limit: Int,
  status: Status,
  plan: Plan,
  approvals: Int,
  revision: Plan,
  is_in_review: Bool,
  version: Int,
  replies: Map<Booth, Reply>,
  sent_back_for: Text?,
  names: Map<Text, Text>,
  may_rename: Bool,
  may_delete: Bool,
}

export query open(user: User, id: Text) -> Detail {
  db = database.state()
  hall = access.hall(db, user.role, id, :see_halls).as_counted(database.members())
  var replies = Map<Booth, Reply>()
  for booth, answer in hall.answers {
    reason = history.reason_for(db, user, id, booth, answer.verdict)
    replies[booth] = Reply { verdict: answer.verdict, reason }
  }

  Detail {
    id,
    name: hall.name,
    walk_limit: hall.walk_limit,
    status: hall.status(),
    plan: hall.plan,
    approvals: hall.approvals,
    revision: hall.revision,
    is_in_review: hall.is_in_review,
    version: hall.version,
    replies,
    sent_back_for: history.sent_back_for(db, user, id),
    names: account.names_of(db, hall.exhibitors()),
    may_rename: access.may_rename(db, user.role, id, hall),
    may_delete: access.may_delete(db, user.role, id, hall),
  }
}

pub data NewHall {
  name: HallName,
  columns: ColumnCount,
  rows: RowCount,
  walk_limit: WalkLimit,
  layout: Layout,
}

// Returns the new hall's id.
export mutation add(edit db: State, edit tx: Tx, wanted: NewHall) -> Text {
  access.permit(tx.role, :draw)
  id = tx.new_id()
  check_name_is_free(db, id, wanted.name)
  drawing = layouts.first_drawing(wanted.layout, wanted.columns, wanted.rows)
  db.halls.insert(id, Hall(wanted.name, wanted.walk_limit, drawing))
  history.record(edit db, edit tx, id, 1, :added(wanted.walk_limit))
  id
}

export mutation rename(edit db: State, edit tx: Tx, id: Text, name: Edit<HallName>) -> HallName {
  hall = access.hall(db, tx.role, id, :see_halls)
  access.permit_renaming(db, tx.role, id, hall)
  new_name = name.over(hall.name)
  if new_name != hall.name {
    check_name_is_free(db, id, new_name)
    history.record(edit db, edit tx, id, hall.revision_number(), :renamed(hall.name))
    db.halls.put(id, Hall { ..hall, name: new_name })
  }

  new_name
}

// This is for a hall that was added by mistake, in which nothing has been promised to anyone.
export mutation delete(edit db: State, edit tx: Tx, seen: Seen<Stamp>) {
  claim if succeeds { is_current(old db, seen) }

  id = seen.value.hall_id
  hall = hall_as_seen(db, tx, seen, :see_halls)
  access.permit_deleting(db, tx.role, id, hall)
  db.halls.remove(id)
  entries = db.history.keys_in(:under(id))
  for done, key in entries {
    invariant db.history.count_in(:under(id)) == entries.size - done
    invariant every i in done..entries.size { db.history.row(entries[i]) is not none }

    db.history.remove(key)
  }
}

// An exhibitor knows a hall only by its name, so no two may share one.
fn check_name_is_free(db: State, id: Str, name: Str) {
  for row in db.halls.all() {
    if row.key() != id and unicode.name_key(row.value().name) == unicode.name_key(name) {
      fail calls.invalid("Another hall has that name.", field: "name")
    }
  }
}
