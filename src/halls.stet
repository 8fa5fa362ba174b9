// The center's halls, as its staff see them.
import server/backend { User }
import ./access
import ./state { State }

pub data Summary { key id: Text, name: Text, walk_limit: Int }

export query list(user: User, db: State) -> List<Summary> {
  access.halls(db, user.role)
    .map(((id, hall)) => Summary { id, name: hall.name, walk_limit: hall.walk_limit })
}
