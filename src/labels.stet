// Recognizes a speaker by their label, on the roll of members.
part of state

pub data RollIndexes { label: store.Index<Text>, half: store.Index<Half> }

pub RollIndexes is store.Indexes<Text, Member> {
  fn add_keys(edit self, _id: Text, member: Member) {
    claim every text: Text {
      @label.has(text) == ((old @label).has(text) or member.labels.any(it => it.text == text))
    }

    for label in member.labels { @label.add(label.text) }
    for half in member.labels.flat_map(it => slips.halves_of(it.text)) { @half.add(half) }
  }
}

// The id of the member who has this label on this day.
pub fn State.holder(self, label: Str, day: Date) -> Text? {
  for (id, member) in @roll.all_with_key(it => it.label, label).to_list() {
    if member.has(label, day) { return id }
  }

  none
}

// Whether anyone has or had exactly this label.
fn State.is_label(self, text: Str) -> Bool {
  @roll.count_by(it => it.label, text) > 0 or @past_labels.has(text)
}

pub State is speakers.Roll {
  fn has_members(self) -> Bool { @roll.size() > 0 }
  fn is_held(self, label: Str, day: Date) -> Bool { @holder(label, day) is not none }

  fn marks_speaker(self, typed: Str) -> Bool {
    if @is_label(typed) { return true }
    for half in slips.halves_to_seek(typed) {
      for row in @roll.all_with_key(it => it.half, half) {
        if row.value().has_label_like(typed) { return true }
      }

      for row in @past_labels.all_with_key(it => it.half, half) {
        if slips.is_like(typed, row.key()) { return true }
      }
    }

    false
  }
}
