// Who has which label, on the roll of members.
part of state

pub data RollIndexes { label: store.Index<Text>, half: store.Index<Half> }

pub RollIndexes is store.Indexes<Text, Member> {
  fn add_keys(edit self, _id: Text, member: Member) {
    claim every text: Text {
      @label.has(text) == ((old @label).has(text) or member.labels.any(it => it.text == text))
    }

    for label in member.labels { @label.add(label.text) }
    for half in member.labels.flat_map(it => slips.halves_of(it.text)) { @half.add(half) }
  }
}

pub data PastLabel {}

pub data PastLabelIndexes { half: store.Index<Half> }

pub PastLabelIndexes is store.Indexes<Text, PastLabel> {
  fn add_keys(edit self, label: Text, _row: PastLabel) {
    for half in slips.halves_of(label) { @half.add(half) }
  }
}

// Call this before changing or removing a member.
pub fn State.remember_labels_of(edit self, id: Str) {
  claim identical(self, State { ..old self, past_labels: @past_labels })
  claim @remembers_all_of(old self)
  claim if @roll.row(id) is some(member) { @remembers(member) }

  member = @roll.get(id) else return
  for i, label in member.labels {
    invariant identical(self, State { ..old self, past_labels: @past_labels })
    invariant @remembers_all_of(old self)
    invariant every earlier in member.labels[..i] { @past_labels.row(earlier.text) is not none }

    @past_labels.put(label.text, PastLabel {})
  }
}

spec fn State.remembers(self, member: Member) -> Bool {
  every label in member.labels { @past_labels.row(label.text) is not none }
}

spec fn State.remembers_all_of(self, was: State) -> Bool {
  every text: Text {
    was.past_labels.row(text) is none or @past_labels.row(text) is not none
  }
}

// A loop that changes the roll needs this as its invariant.
pub spec fn State.keeps_labels_of(self, was: State) -> Bool {
  @remembers_all_of(was) and every id: Text {
    if was.roll.row(id) is some(member) { @roll.row(id) == member or @remembers(member) }
  }
}

// No label is two members' on one date.
pub spec fn State.has_labels_apart(self) -> Bool {
  every id: Text {
    if @roll.row(id) is some(member) { @leaves_room_for(id, member) }
  }
}

spec fn State.leaves_room_for(self, id: Str, member: Member) -> Bool {
  every other_id: Text {
    if other_id != id and @roll.row(other_id) is some(other) {
      every label: Text {
        every day: Date { not (member.has(label, day) and other.has(label, day)) }
      }
    }
  }
}

pub proof fn new_state_has_labels_apart() { claim State {}.has_labels_apart() }

// Finds a label of `member` that someone other than `id` has on one of its dates, and their name.
pub fn State.clash(self, id: Str, member: Member) -> (Text, Text)? {
  claim if result is none { @leaves_room_for(id, member) }

  for i, label in member.labels {
    invariant every own in member.labels[..i] { @is_free_for(id, own) }

    if @rival(id, label) is some(other) { return (label.text, other.name) }
  }

  none
}

fn State.rival(self, id: Str, label: Label) -> Member? {
  claim if result is none { @is_free_for(id, label) }

  holders = @roll.all_with_key(it => it.label, label.text).keys()
  for i, other_id in holders {
    invariant every earlier in holders[..i] { earlier == id or @lacks(earlier, label) }

    other = @roll.get(other_id) else panic("it's in the index")
    if other_id != id and other.labels.any(it => it.clashes_with(label)) { return other }
  }

  none
}

spec fn State.is_free_for(self, id: Str, label: Label) -> Bool {
  every other_id: Text { other_id == id or @lacks(other_id, label) }
}

spec fn State.lacks(self, id: Str, label: Label) -> Bool {
  if @roll.row(id) is some(member) {
    every own in member.labels {
      own.text != label.text or every day: Date { not (own.covers(day) and label.covers(day)) }
    }
  }
}

fn State.is_label(self, text: Str) -> Bool {
  @roll.count_by(it => it.label, text) > 0 or @past_labels.has(text)
}

pub State is speakers.Roll {
  fn has_members(self) -> Bool { @roll.size() > 0 }
  fn is_held(self, label: Str, day: Date) -> Bool { @holder(label, day) is not none }

  fn marks_speaker(self, typed: Str) -> Bool {
    if @is_label(typed) { return true }
    for half in slips.halves_to_seek(typed) {
      for row in @roll.all_with_key(it => it.half, half) {
        if row.value().has_label_like(typed) { return true }
      }

      for row in @past_labels.all_with_key(it => it.half, half) {
        if slips.is_like(typed, row.key()) { return true }
      }
    }

    false
  }
}

// The id of the member who has this label on this day.
pub fn State.holder(self, label: Str, day: Date) -> Text? {
  for (id, member) in @roll.all_with_key(it => it.label, label).to_list() {
    if member.has(label, day) { return id }
  }

  none
}
