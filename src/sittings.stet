// What an editor does to a whole sitting.
import calls { Edit }
import time { Date }
import server/backend { Staff }
import ../share/entries { Title }
import ./state { Sitting, State }

export mutation open(_: Staff, edit db: State, day: Date, title: Title) {
  if db.sittings.has(day) {
    fail calls.invalid("That day already has a sitting.", field: "day")
  }

  db.sittings.insert(day, Sitting { title })
}

export mutation retitle(_: Staff, edit db: State, day: Date, title: Edit<Title>) -> Title {
  var sitting = db.sitting(day)
  sitting.title = title.over(sitting.title)
  db.sittings.put(day, sitting)
  sitting.title
}

export mutation close(_: Staff, edit db: State, day: Date) {
  sitting = db.sitting(day)
  next = db.stitched_count(day) + 1
  if next <= db.turn_count(day) {
    fail calls.invalid("The sitting can't be closed, since turn {next} isn't in the record yet.")
  }

  db.release_rest(day)
  db.sittings.put(day, Sitting { ..sitting, is_closed: true })
}

// Nothing is taken back from the public. A further turn starts a new paragraph.
export mutation reopen(_: Staff, edit db: State, day: Date) {
  db.sittings.put(day, Sitting { ..db.sitting(day), is_closed: false })
}

// For a sitting that was opened on the wrong day.
export mutation discard(_: Staff, edit db: State, day: Date) {
  if db.turn_count(day) > 0 {
    fail calls.invalid("A sitting that has turns can't be discarded.")
  }

  db.sittings.remove(day)
}
