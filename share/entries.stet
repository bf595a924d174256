// What people may enter in a form, which shows the message that follows each `where`.

pub type Title = Text
  where not it.is_blank() and it.char_count() <= 120, "Enter a title of up to 120 characters."

pub type Transcript = Text
  where it.char_count() <= 20_000, "A turn can have up to 20,000 characters."

pub type Note = Text
  where not it.is_blank() and it.char_count() <= 1_000, "Enter a note of up to 1,000 characters."

pub type TurnCount = Int where 1 <= it <= 200, "Add from 1 to 200 turns at a time."
pub type Minutes = Int where 1 <= it <= 15, "A turn lasts from 1 to 15 minutes."
