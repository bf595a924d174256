// Two members' labels clash if they're the same on any date, which the roll never allows.
part of state

// No label is two members' on one date.
pub spec fn State.has_no_clashes(self) -> Bool {
  every id: Text {
    if @roll.row(id) is some(member) { @leaves_room_for(id, member) }
  }
}

spec fn State.leaves_room_for(self, id: Str, member: Member) -> Bool {
  every other_id: Text {
    if other_id != id and @roll.row(other_id) is some(other) {
      every label: Text {
        every day: Date { not (member.has(label, day) and other.has(label, day)) }
      }
    }
  }
}

pub proof fn new_state_has_no_clashes() { claim State {}.has_no_clashes() }

// Finds a label of `member` that someone other than `id` has on one of its dates, and their name.
pub fn State.clash(self, id: Str, member: Member) -> (Text, Text)? {
  claim if result is none { @leaves_room_for(id, member) }

  for i, label in member.labels {
    invariant every own in member.labels[..i] { @is_free_for(id, own) }

    if @rival(id, label) is some(other) { return (label.text, other.name) }
  }

  none
}

fn State.rival(self, id: Str, label: Label) -> Member? {
  claim if result is none { @is_free_for(id, label) }

  holders = @roll.all_with_key(it => it.label, label.text).keys()
  for i, other_id in holders {
    invariant every earlier in holders[..i] { earlier == id or @lacks(earlier, label) }

    other = @roll.get(other_id) else panic("it's in the index")
    if other_id != id and other.labels.any(it => it.clashes_with(label)) { return other }
  }

  none
}

spec fn State.is_free_for(self, id: Str, label: Label) -> Bool {
  every other_id: Text { other_id == id or @lacks(other_id, label) }
}

spec fn State.lacks(self, id: Str, label: Label) -> Bool {
  if @roll.row(id) is some(member) {
    every own in member.labels {
      own.text != label.text or every day: Date { not (own.covers(day) and label.covers(day)) }
    }
  }
}
