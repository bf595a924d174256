// The lists that reporters and editors work from.
import time { Date }
import server/backend { User }
import ./state { State }

pub data ListedSitting { key day: Date, title: Text }

// Gives the latest first.
export query sittings(_: User, db: State) -> List<ListedSitting> {
  db.sittings.all()
    .reversed()
    .map(row => ListedSitting { day: row.key(), title: row.value().title })
}
