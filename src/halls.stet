// The center's halls, as its staff see them.
import calls
import unicode
import server/backend { Tx, User }
import ../share/corners
import ../share/plan { ColumnCount, Plan, RowCount }
import ../share/status { Status }
import ./access
import ./hall { Hall, HallName, WalkLimit }
import ./layouts { Layout }
import ./state { State }

// The drawing and its figures are the revision's, and the drawing has no exhibitors' ids.
pub data Summary {
  key id: Text,
  name: Text,
  status: Status,
  drawing: Plan,
  booths: Int,
  let_booths: Int,
  corners: Int,
}

// Those that wait for the fire officer come first, and then the newest.
export query list(user: User, db: State) -> List<Summary> {
  access.halls(db, user.role)
    .reversed()
    .map(((id, hall)) => summary(id, hall))
    .sorted_by(it => it.status is not :ready)
}

fn summary(id: Str, hall: Hall) -> Summary {
  booths = hall.revision.booths()
  Summary {
    id,
    name: hall.name,
    status: hall.status(),
    drawing: hall.revision.as_seen_by(""),
    booths: booths.size,
    let_booths: booths.count(spot => hall.revision.exhibitor_at(spot) is not none),
    corners: corners.count(hall.revision),
  }
}

pub data NewHall {
  name: HallName,
  columns: ColumnCount,
  rows: RowCount,
  walk_limit: WalkLimit,
  layout: Layout,
}

// Returns the new hall's id.
export mutation add(edit db: State, edit tx: Tx, wanted: NewHall) -> Text {
  access.permit(tx.role, :draw)
  id = tx.new_id()
  check_name_is_free(db, id, wanted.name)
  drawing = layouts.first_drawing(wanted.layout, wanted.columns, wanted.rows)
  db.halls.insert(id, Hall(wanted.name, wanted.walk_limit, drawing))
  id
}

// An exhibitor knows a hall only by its name, so no two may share one.
fn check_name_is_free(db: State, id: Str, name: Str) {
  for row in db.halls.all() {
    if row.key() != id and unicode.name_key(row.value().name) == unicode.name_key(name) {
      fail calls.invalid("Another hall has that name.", field: "name")
    }
  }
}
