// Where two versions of an overlap differ, and the wording that comes of choosing between them.
import diff
import ./words { Word }

pub type Side = earlier | later

// A run of words that both versions have, or one in which they differ. Differences count from 1.
// One that `is_fixed` touches words that a settlement may not reword, so it has no choice to make.
pub data Stretch {
  earlier: List<Word> = [],
  later: List<Word> = [],
  difference: Int? = none,
  is_fixed: Bool = false,
}

pub fn Stretch.reading(self, side: Side) -> List<Word> {
  if side is :earlier { @earlier } else { @later }
}

// A settlement may reword only the last `rewordable` words of `earlier`.
pub fn compare(earlier: [Word], later: [Word], rewordable: Int) -> List<Stretch> {
  var stretches = List<Stretch>(), found = 0, words_left: Int = earlier.size
  changes = diff.items(earlier, later)
  for run in changes.chunks_by(change => change is :same(_, _)) {
    var stretch = Stretch {}
    for change in run {
      if change is :same(at, _) | :removed(at) { stretch.earlier.push(earlier[at]) }
      if change is :same(_, at) | :added(at) { stretch.later.push(later[at]) }
    }

    if stretch.earlier != stretch.later {
      found += 1
      stretch.difference = found
      stretch.is_fixed = words_left > rewordable
    }

    words_left -= stretch.earlier.size
    stretches.push(stretch)
  }

  stretches
}

// Returns none for a difference that hasn't been decided.
pub fn Stretch.chosen(self, choices: Map<Int, Side>) -> List<Word>? {
  claim if @is_fixed { result == @earlier }

  if @difference is none { return @earlier }
  @reading(try @chosen_side(choices))
}

pub fn Stretch.chosen_side(self, choices: Map<Int, Side>) -> Side? {
  if @is_fixed { :earlier } else { choices.get(try @difference) }
}

// Returns none until every difference has been decided.
pub fn wording(stretches: [Stretch], choices: Map<Int, Side>) -> List<Word>? {
  var chosen = List<Word>()
  for stretch in stretches { chosen.append(try stretch.chosen(choices)) }
  chosen
}
