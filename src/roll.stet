// The roll of members of Parliament, which editors keep and the whole desk may read.
import calls { Edit, Seen }
import unicode
import extra/text_order
import server/backend { Staff, Tx, User }
import ../share/membership { Member }
import ./state { State }

pub data Entry { key id: Text, member: Member }

// Gives them by name.
export query list(_: User, db: State) -> List<Entry> {
  var entries = db.roll.all().map(row => Entry { id: row.key(), member: row.value() })
  text_order.sort_by(edit entries, entry => entry.member.name)
  entries
}

// These still mark a speaker, even if no member has them any more.
export query past_labels(_: User, db: State) -> List<Text> { db.past_labels.all().keys() }

// allow(mass-assignment): an editor sets all of a member's fields.
export mutation add(_: Staff, edit db: State, edit tx: Tx, member: Member) -> Text {
  id = tx.new_id()
  enter(edit db, id, member.tidied())
  id
}

// Adds a member for each line that isn't blank, or else fails, and so adds nobody.
export mutation paste(_: Staff, edit db: State, edit tx: Tx, lines: Text) {
  if unicode.trim(lines).is_empty() { fail calls.invalid("Paste a line for each member.") }
  for index, line in lines.split('\n').list() {
    invariant if (old db).has_no_clashes() { db.has_no_clashes() }
    invariant db.remembers_members_changed_since(old db)
    invariant every id: Text {
      if db.roll.row(id) is none { (old db).roll.row(id) is none }
    }

    if unicode.trim(line).is_empty() { continue }
    member = membership.from_line(line) else fail bad_line(index + 1, how_to_paste)
    enter(edit db, tx.new_id(), member) catch e { fail bad_line(index + 1, e.message) }
  }
}

const how_to_paste = "Write it as “name; seat; label”. Each has up to 100 characters, only the seat may be empty, and a label has no colon."

fn bad_line(number: Int, reason: Str) -> calls.CallError {
  calls.invalid("Line {number} was refused, so nobody was added. {reason}", field: "lines")
}

// allow(mass-assignment): an editor sets all of a member's fields.
export mutation update(_: Staff, edit db: State, id: Text, change: Edit<Member>) -> Member {
  member = change.over(saved_member(db, id)).tidied()
  enter(edit db, id, member)
  member
}

// allow(mass-assignment): what was seen is only compared.
export mutation remove(_: Staff, edit db: State, seen: Seen<Entry>) {
  id = seen.value.id
  member = saved_member(db, id)
  seen.check_unchanged(Entry { id, member })
  if db.is_named_in_a_correction(id) {
    fail calls.invalid("{member.name} can't be removed, since a correction names them.")
  }

  db.remember_labels_of(id)
  db.roll.remove(id)
}

fn saved_member(db: State, id: Str) -> Member {
  db.roll.get(id) else fail calls.not_found("That member isn't on the roll.")
}

fn enter(edit db: State, id: Str, member: Member) {
  claim if (old db).has_no_clashes() { db.has_no_clashes() }
  claim db.roll.differs_only_at(old db.roll, id) and (fails or db.roll.row(id) == member)
  claim if fails { identical(db, old db) }
  claim db.remembers_members_changed_since(old db)

  if db.clash(id, member) is some((label, holder)) {
    fail calls.invalid("{holder} already has the label “{label}” on some of those dates.")
  }

  db.remember_labels_of(id)
  db.roll.put(id, member)
}
