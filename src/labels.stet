// Who has which label, on the roll of members.
part of state

pub data RollIndexes { label: store.Index<Text> }

pub RollIndexes is store.Indexes<Text, Member> {
  fn add_keys(edit self, _id: Text, member: Member) {
    for label in member.labels { @label.add(label.text) }
  }
}

// Finds a label of `member` that someone other than `id` has on one of its dates, and their name.
pub fn State.clash(self, id: Str, member: Member) -> (Text, Text)? {
  for label in member.labels {
    for (other_id, other) in @roll.all_with_key(it => it.label, label.text).to_list() {
      if other_id != id and other.labels.any(it => it.clashes_with(label)) {
        return (label.text, other.name)
      }
    }
  }

  none
}

// Whether a paragraph begins with a label that anyone has, on any date.
pub fn State.has_label(self, paragraph: Str) -> Bool {
  house_style.label_of(paragraph) is some(label) and @is_label(label)
}

fn State.is_label(self, text: Str) -> Bool { @roll.count_by(it => it.label, text) > 0 }

// The id of the member who has this label on this day.
pub fn State.holder(self, label: Str, day: Date) -> Text? {
  for (id, member) in @roll.all_with_key(it => it.label, label).to_list() {
    if member.has(label, day) { return id }
  }

  none
}

// Nobody is unknown while the roll is empty.
pub fn State.unknown_speakers(self, text: Str, day: Date) -> List<Text> {
  if @roll.size() == 0 { return [] }
  speakers.unknown_in(text, label => {
    if @holder(label, day) is not none { return :held }
    if @is_label(label) { :vacant } else { :absent }
  })
}
