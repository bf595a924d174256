// One sitting as NOTES.md describes it, in plain lists. It shares no code with the server, which
// sitting_day.tests compares it with.
import ../share/stages { JoinStage, Stage }

pub type Person = ann | bo | editor

pub data Ruled {
  before: List<Text>,
  ending: List<Text>,
  opening: List<Text>,
  after: List<Text>,
  wording: List<Text>,
}

// `stage` is never `:stitched`, and `ruled` is the settlement of its join with the turn before.
pub data ModelTurn {
  reporter: Person,
  words: List<Text> = [],
  stage: Stage = :awaited,
  ruled: Ruled? = none,
}

// A word that an editor supplied may count as either turn's.
data Said { word: Text, turns: List<Int> }

pub data ModelParagraph { text: Text, turns: List<Int> }

pub type Model {
  pub turns: List<ModelTurn> = [],
  pub readonly stitched: Int = 0,
  pub readonly is_closed: Bool = false,
  text: List<Said> = [],
  rewordable: Int = 0,
  closes: List<Int> = [],                     // How long the text was at each close.
  pub readonly closed_after: List<Int> = [],  // The last turn at each close.
}

pub fn Model.new() -> Model { Model {} }

pub fn ModelTurn.is_filed(self) -> Bool { @stage is :filed | :approved }

pub fn Model.turn(self, number: Int) -> ModelTurn { @turns[number - 1] }

pub fn Model.may_write(self, person: Person, number: Int) -> Bool {
  turn = @turn(number)
  turn.stage != :approved and (person is :editor or person == turn.reporter)
}

pub fn Model.may_review(self, person: Person, number: Int) -> Bool {
  person is :editor and @turn(number).stage is :filed
}

// Replaces a whole word, and says how often each turn that's changed had it.
pub fn Model.replace_word(edit self, wrong: Str, right: Str) -> List<Int> {
  var counts = List<Int>()
  for edit turn in @turns {
    if turn.stage is :approved or not turn.words.has(wrong) { continue }
    counts.push(turn.words.count(word => word == wrong))
    for edit word in turn.words {
      if word == wrong { word = right }
    }
  }

  counts
}

pub fn Model.has_join(self, number: Int) -> Bool {
  number > 1 and @turn(number - 1).is_filed() and @turn(number).is_filed()
}

// The two texts that the join before this turn is judged on.
pub fn Model.sides(self, number: Int) -> (List<Text>, List<Text>) {
  (earlier, later) = (@turn(number - 1), @turn(number).words)
  if earlier.ruled is some(ruled) and earlier.words.starts_with(ruled.opening) {
    return (ruled.wording + earlier.words[ruled.opening.size..], later)
  }

  (earlier.words, later)
}

pub fn Model.ruling(self, number: Int, ending: Int, opening: Int, wording: [Text]) -> Ruled {
  (earlier, later) = @sides(number)
  Ruled {
    before: earlier[..max(0, earlier.size - ending)].last_items(12),
    ending: earlier.last_items(ending),
    opening: later.first_items(opening),
    after: later[min(opening, later.size)..].first_items(12),
    wording,
  }
}

// A typed wording has no two breaks in a row, so leaving one out isn't a change to what's final.
pub fn Model.as_meant(self, number: Int, ending: [Text], typed: [Text]) -> List<Text> {
  var meant = typed.list()
  for at in 0..ending.size - @reach(number) {
    if at > 0 and ending[at - 1..=at] == ["\n", "\n"] and meant.starts_with(ending[..at]) {
      meant.insert(at, "\n")
    }
  }

  meant
}

fn Ruled.unchanged(self) -> Int { @ending.common_prefix(@wording).size }

pub fn Model.is_in_reach(self, number: Int, ruled: Ruled) -> Bool {
  ruled.ending.size - ruled.unchanged() <= @reach(number)
}

fn Model.reach(self, number: Int) -> Int {
  if number == @stitched + 1 { @rewordable } else { 300 }
}

// The size of the overlap, if there's just one way to line the turns up and it has five words.
pub fn Model.exact_overlap(self, number: Int) -> Int? {
  (earlier, later) = @sides(number)
  sizes =
    List.filled_by(later.size + 1, n => n).filter(n => n >= 3 and earlier.ends_with(later[..n]))
  [size] = sizes else return none
  if later[..size].count(word => word != "\n") >= 5 { size } else { none }
}

// Words that come twice may also line up with a slip in them. NOTES.md doesn't say how near such a
// match has to be, so the server may dispute an exact overlap then, and only then.
pub fn Model.may_be_doubted(self, number: Int) -> Bool {
  size = @exact_overlap(number) else return false
  (earlier, later) = @sides(number)
  spoken = (earlier + later[size..]).filter(word => word != "\n")
  Set.of(spoken).size < spoken.size
}

pub fn Model.join(self, number: Int, is_doubted: Bool) -> JoinStage {
  if not @has_join(number) { return :waiting }
  if @turn(number).ruled is some(ruled) {
    stands = ruled == @ruling(number, ruled.ending.size, ruled.opening.size, ruled.wording)
    return if number <= @stitched or (stands and @is_in_reach(number, ruled)) {
      :settled
    } else {
      :disputed
    }
  }

  if @exact_overlap(number) is none or (is_doubted and @may_be_doubted(number)) {
    :disputed
  } else {
    :agreed
  }
}

// Stitches all that it can. `doubted` has the joins that the server calls disputed.
pub fn Model.catch_up(edit self, doubted: [Int]) {
  for number in @stitched + 1..=@turns.size {
    if @turn(number).stage != :approved { return }
    if number > 1 and @join(number, doubted.has(number)) is :disputed { return }
    @stitch(number)
  }
}

fn Model.stitch(edit self, number: Int) {
  turn = @turn(number)
  var skipped = 0
  if turn.ruled is some(ruled) {
    expect @text.map(it => it.word).ends_with(ruled.ending)
    @text.truncate(@text.size - ruled.ending.size + ruled.unchanged())
    for word in ruled.wording[ruled.unchanged()..] {
      @text.push(Said { word, turns: [number - 1, number] })
    }

    skipped = ruled.opening.size
  } else if number > 1 {
    skipped = @exact_overlap(number) else never
    expect @text.map(it => it.word).ends_with(turn.words[..skipped])
  }

  for word in turn.words[skipped..] { @text.push(Said { word, turns: [number] }) }
  @rewordable = min(300, turn.words.size - skipped)
  @stitched = number
}

pub fn Model.close(edit self) {
  @closes.push(@text.size)
  @closed_after.push(@stitched)
  @rewordable = 0
  @is_closed = true
}

pub fn Model.reopen(edit self) { @is_closed = false }

// A paragraph is public once it has ended where no join can reword it.
pub fn Model.released(self) -> List<ModelParagraph> {
  var finished = List<ModelParagraph>(), current = List<Said>()
  for at, said in @text[..@text.size - @rewordable] {
    if said.word != "\n" { current.push(said) }
    if (said.word == "\n" or @closes.has(at + 1)) and not current.is_empty() {
      finished.push(ModelParagraph {
        text: current.map(it => it.word).join(" "),
        turns: current[0].turns,
      })

      current.clear()
    }
  }

  finished
}
