import random

fn judged(earlier: Str, later: Str, settlement: Settlement? = none) -> Join {
  judge(words.of_turn(earlier), words.of_turn(later), settlement)
}

// Returns none if the turns agree.
fn doubt(earlier: Str, later: Str) -> Dispute? {
  if judged(earlier, later) is :agreed(_) { return none }
  doubt_about(words.of_turn(earlier), words.of_turn(later)).1
}

fn settle(earlier: Str, later: Str, size: Size, wording: Str) -> Settlement {
  overlap = Overlap { ending: size, opening: size }
  excerpt = excerpt_of(words.of_turn(earlier), words.of_turn(later), overlap) else never
  Settlement { excerpt, wording: words.split(wording) }
}

test "five words that are exactly the same agree, and four don't" {
  expect judged("so a b c d e", "a b c d e then") == :agreed(Cut { skipped: 5 })
  expect judged("so a b\nc d e", "a b\n\nc d e then") == :agreed(Cut { skipped: 6 })
  expect doubt("so a b c d", "a b c d then") == :too_short
  expect doubt("so a b\nc d", "a b\nc d then") == :too_short
}

test "an exact overlap agrees, however long it is" {
  speech = List.filled_by(1_000, n => "w{n}")
  size = each(310, 500)
  expect judge(speech[..700], speech[700 - size..], none) == :agreed(Cut { skipped: size })
}

test "a word, a capital, a comma or a paragraph break is a disagreement" {
  later = each("a b x d e f g", "a b C d e f g", "a b c, d e f g", "a b c\nd e f g", "a b d e f g")
  expect doubt("so a b c d e f g", "{later} then") == :differs
}

test "turns that don't overlap are disputed, since something may be missing between them" {
  expect doubt("The Ayes have it.", "I beg to move.") == :no_overlap
}

test "words that a speaker repeats aren't taken for the overlap" {
  cry = "Order! Order! Order! Order! Order!"
  expect doubt("The Speaker: {cry}", "{cry} Sit down.") == :repeats

  // Both turns match exactly on the title, but the real overlap is longer, and has a mistake in it.
  title = "the hon. Member for Eastmere"
  expect doubt(
    "So {title} owes fifteen pounds to {title}",
    "{title} owes fifty pounds to {title} North.",
  ) == :differs

  // Here nothing but the mistakes tell the two ways apart.
  expect doubt("So {title} fifteen {title}", "{title} fifty {title} North.") == :differs
  expect doubt("So {title} at two {title}", "{title} and to {title} North.") == :repeats
}

test "a settlement cuts from its first changed word" {
  (earlier, later) = ("so it cost fifteen million pounds", "it cost fifty million pounds then")
  settlement = settle(earlier, later, 5, "it cost fifty million pounds")
  expect judged(earlier, later, settlement)
    == :settled(Cut { replaced: 3, wording: ["fifty", "million", "pounds"], skipped: 5 })
}

test "a settlement outlasts a change that's over twelve words away, but not a nearer one" {
  eleven = "1 2 3 4 5 6 7 8 9 10 11"
  (earlier, later) = ("far near {eleven} a b c d e", "a b x d e {eleven} near far")
  settlement = settle(earlier, later, 5, "a b c d e")
  expect judged(earlier.replace("far", "new"), later.replace("far", "new"), settlement)
    is :settled(_)
  expect judged(earlier.replace("near", "new"), later, settlement) == :disputed(:outdated)
  expect judged(earlier, later.replace(each("near", "x"), "c"), settlement) == :disputed(:outdated)
  expect judged("Order.", later, settlement) == :disputed(:outdated)
}

test "keeping the earlier turn's reading never rewords more than is allowed" (
  breaks: List<Bool>,
  reach: u8,
) {
  ending: List<Word> = breaks.map(is_break => Text(if is_break { "\n" } else { "word" }))
  rewordable = Int(reach) % (ending.size + 1)
  excerpt = Excerpt { before: [], ending, opening: [], after: [] }
  wording = excerpt.read_wording(words.to_text(ending), rewordable)
  expect Settlement { excerpt, wording }.cut().replaced <= rewordable
  expect words.split(words.to_text(wording)) == words.split(words.to_text(ending))
}

// ## Overlaps of any length

type Extent = Int where 0 <= it <= 1_500
type Spacing = Int where 6 <= it <= 500
type Slip = misheard | missed | added
type Vocabulary = small | like_speech | endless

// Two turns share 40 + `more_shared` words, and the later reporter makes a slip in every `spacing`
// of them. If it `has_formula`, the overlap begins and ends with the same five words.
data Handover {
  before: Extent,
  more_shared: Extent,
  after: Extent,
  vocabulary: Vocabulary,
  has_formula: Bool,
  slip: Slip,
  spacing: Spacing,
}

fn speech(edit rng: random.Rng, vocabulary: Vocabulary, size: Int) -> List<Word> {
  List.filled_by(size, _ => match vocabulary {
    :small => "w{rng.below(40)}"
    :like_speech => "w{rng.below(2 << rng.below(12))}"
    :endless => "w{rng.below(1 << 40)}"
  })
}

fn Handover.as_heard(self, said: [Word]) -> List<Word> {
  var heard = List<Word>()
  for at, word in said {
    if at % @spacing != 0 {
      heard.push(word)
      continue
    }

    if @slip is not :missed { heard.push("slip{at}") }
    if @slip is :added { heard.push(word) }
  }

  heard
}

test "an overlap with slips is disputed and found whole, however long it is" (
  handover: Handover,
  seed: u32,
) {
  set_time_limit(120s)
  var rng = random.new(seed)
  [before, start, middle, end, after] = [
    handover.before,
    10,
    20 + handover.more_shared,
    10,
    handover.after,
  ].map(size => speech(edit rng, handover.vocabulary, size)) else never
  formula = words.split(if handover.has_formula { "Question put and agreed to." } else { "" })
  ending = formula + start + middle + end + formula
  opening = formula + start + handover.as_heard(middle) + end + formula
  (earlier, later) = (before + ending, opening + after)
  expect judge(earlier, later, none) is :disputed(_)
  expect overlaps.likeliest(earlier, later)
    == Overlap { ending: ending.size, opening: opening.size }
}
