// The project's villages.
import server/backend { User }
import ./access
import ./state { State }

export query list(user: User, db: State) -> List<Text> {
  access.villages(db, access.viewer(user)).map(((_, village)) => Text(village.name))
}
