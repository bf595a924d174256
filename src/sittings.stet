// What an editor does to a whole sitting.
import calls
import time { Date }
import server/backend { Staff }
import ../share/entries { Title }
import ./state { Sitting, State }

export mutation open(_: Staff, edit db: State, day: Date, title: Title) {
  if db.sittings.has(day) {
    fail calls.invalid("That day already has a sitting.", field: "day")
  }

  db.sittings.insert(day, Sitting { title })
}
