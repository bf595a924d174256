// Remembers the labels that leave the roll, so that they still mark a speaker.
part of state

pub data PastLabel {}

pub data PastLabelIndexes { half: store.Index<Half> }

pub PastLabelIndexes is store.Indexes<Text, PastLabel> {
  fn add_keys(edit self, label: Text, _row: PastLabel) {
    for half in slips.halves_of(label) { @half.add(half) }
  }
}

// Call this before changing or removing a member.
pub fn State.remember_labels_of(edit self, id: Str) {
  claim identical(self, State { ..old self, past_labels: @past_labels })
  claim @remembers_all_of(old self)
  claim if @roll.row(id) is some(member) { @remembers(member) }

  member = @roll.get(id) else return
  for i, label in member.labels {
    invariant identical(self, State { ..old self, past_labels: @past_labels })
    invariant @remembers_all_of(old self)
    invariant every earlier in member.labels[..i] { @past_labels.row(earlier.text) is not none }

    @past_labels.put(label.text, PastLabel {})
  }
}

spec fn State.remembers(self, member: Member) -> Bool {
  every label in member.labels { @past_labels.row(label.text) is not none }
}

spec fn State.remembers_all_of(self, was: State) -> Bool {
  every text: Text {
    was.past_labels.row(text) is none or @past_labels.row(text) is not none
  }
}

// A loop that changes the roll needs this as its invariant.
pub spec fn State.remembers_members_changed_since(self, was: State) -> Bool {
  @remembers_all_of(was) and every id: Text {
    if was.roll.row(id) is some(member) { @roll.row(id) == member or @remembers(member) }
  }
}
