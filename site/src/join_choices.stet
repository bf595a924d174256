// What an editor has chosen on a join's screen, and the wording that comes of it.
import ../../share/differences { Side }
import ../../share/joins { Excerpt }
import ../../share/overlaps { Overlap }
import ../../share/words { Word }
import ../../src/settling { ShownJoin }

// Each choice is a var of its own, so that typing a wording doesn't redraw the two versions.
pub helper choices_at(join: ShownJoin) {
  pub var overlap = join.overlap
  pub var readings = Map<Int, Side>()  // by the number of the difference
  pub var by_hand: Text? = none
  pub var starts_paragraph = true  // This counts only if the overlap is empty.
  pub var is_overruling = false    // The join is agreed or settled, and they're settling it anew.

  pub live is_deciding = join.may_settle and (join.stage is :disputed or @is_overruling)
  pub live excerpt = joins.excerpt_of(join.versions.earlier, join.versions.later, @overlap)

  pub live stretches =
    @excerpt.map(it => differences.compare(it.ending, it.opening, join.rewordable)) else []

  // What the preview shows, and "Settle join" sends. It's none while a difference is undecided.
  pub live wording = work_out_wording()

  fn work_out_wording() -> List<Word>? {
    chosen = if not @is_deciding and join.versions.ruling is some(standing) {
      words.split(standing.wording)
    } else if @by_hand is some(typed) {
      words.split(typed)
    } else if @stretches.is_empty() and @starts_paragraph {
      [words.paragraph_break]
    } else {
      try differences.wording(@stretches, @readings)
    }

    if join.follows_close { with_break_of_close(chosen, try @excerpt) } else { chosen }
  }

  pub fn choose(numbers: [Int], side: Side) {
    for number in numbers { @readings[number] = side }
  }

  pub fn set_by_hand(typed: Text?) { @by_hand = typed }
  pub fn set_starts_paragraph(is_on: Bool) { @starts_paragraph = is_on }
  pub fn set_overruling(is_on: Bool) { @is_overruling = is_on }

  // Another overlap has other words, so what was chosen or typed for this one is dropped.
  pub fn start_over(resized: Overlap) { (@overlap, @readings, @by_hand) = (resized, Map(), none) }

  // They start from the wording so far, with the earlier turn's reading where they haven't chosen.
  pub fn begin_by_hand() {
    @by_hand =
      words.to_text(@wording else @stretches.flat_map(it => it.chosen(@readings) else it.earlier))
  }

  pub fn cancel() {
    start_over(join.overlap)
    @is_overruling = false
  }
}

// A close released the earlier turn's last paragraph, so the record starts a new one with whatever
// is added to that turn. A wording that changes the turn is left as it is, for the server to
// refuse.
fn with_break_of_close(chosen: [Word], excerpt: Excerpt) -> List<Word> {
  added = chosen.strip_prefix(excerpt.ending) else return chosen
  if (added + excerpt.after).first() == words.paragraph_break { return chosen }
  excerpt.ending + [words.paragraph_break] + added
}
