// Where two versions of an overlap differ, and the wording that comes of choosing between them.
import diff
import ./words { Word }

pub type Side = earlier | later

// A run of words that both versions have, or one in which they differ. Differences count from 1.
pub data Stretch { earlier: List<Word> = [], later: List<Word> = [], difference: Int? = none }

pub fn Stretch.reading(self, side: Side) -> List<Word> {
  if side is :earlier { @earlier } else { @later }
}

pub fn compare(earlier: [Word], later: [Word]) -> List<Stretch> {
  var stretches = List<Stretch>(), found = 0
  changes = diff.items(earlier, later)
  for run in changes.chunks_by(change => change is :same(_, _)) {
    var stretch = Stretch {}
    for change in run {
      if change is :same(at, _) | :removed(at) { stretch.earlier.push(earlier[at]) }
      if change is :same(_, at) | :added(at) { stretch.later.push(later[at]) }
    }

    if stretch.earlier != stretch.later {
      found += 1
      stretch.difference = found
    }

    stretches.push(stretch)
  }

  stretches
}

// Returns none for a difference that hasn't been decided.
pub fn Stretch.chosen(self, choices: Map<Int, Side>) -> List<Word>? {
  number = @difference else return @earlier
  @reading(try choices.get(number))
}

// Returns none until every difference has been decided.
pub fn wording(stretches: [Stretch], choices: Map<Int, Side>) -> List<Word>? {
  var chosen = List<Word>()
  for stretch in stretches { chosen.append(try stretch.chosen(choices)) }
  chosen
}
