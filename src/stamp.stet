// A decision about a revision comes with the stamp of the screen that it was made on, and is
// refused if that's out of date.
import calls { Seen }
import server/backend { Tx }
import ./access
import ./hall { Hall }
import ./roles { Duty }
import ./state { State }

// The revision that someone was looking at when they decided.
pub data Stamp { hall_id: Text, version: Int }

// The hall hasn't been edited or changed hands since the screen that sent this was drawn.
pub spec fn is_current(db: State, seen: Seen<Stamp>) -> Bool {
  db.halls.row(seen.value.hall_id) is some(hall) and hall.version == seen.value.version
}

pub fn hall_as_seen(db: State, tx: Tx, seen: Seen<Stamp>, duty: Duty) -> Hall {
  hall_id = seen.value.hall_id
  hall = access.hall(db, tx.role, hall_id, duty)
  seen.check_unchanged(
    Stamp { hall_id, version: hall.version },
    "This revision has changed since you saw it. Look at it again before you go on.",
  )

  hall
}
