// A debate is cut into overlapping turns, and the record has to come back as that same debate.
import ../share/differences { Side }
import ../share/overlaps { Overlap }

type OverlapSize = Int where 12 <= it <= 300
type OwnSize = Int where 0 <= it <= 150
type Spacing = Int where 4 <= it <= 200

// One turn has `own` words to itself, and then shares `shared` with the next. If it `mishears`, it
// gets one of those wrong, which `slip` picks. Turns are approved in the order of their `delay`.
data Stint { own: OwnSize, shared: OverlapSize, mishears: Bool, slip: u16, delay: u8 }

const sitting_day = Date.of(2027, 3, 2) else never

test "the record is always the start of the debate, and ends as all of it" (
  first: Stint,
  others: List<Stint>,
  spacing: Spacing,
) {
  set_time_limit(120s)
  stints = [first] + others[..min(others.size, 5)]
  debate = List.filled_by(stints.sum(it => it.own + it.shared), n => if n % spacing == 1 {
    "\n"
  } else {
    "w{n}"
  })

  said: List<Text> =
    debate.join(" ").lines().map(line => Text(line.trim())).filter(line => not line.is_empty())
  var db = reported(debate, stints)

  for i in List.filled_by(stints.size, i => i).sorted_by(i => stints[i].delay) {
    _ = db.turns.update((sitting_day, i + 1), it => { it.status = :approved })
    db.release(sitting_day)
    approved = db.turns.all().values().find_where(it => it.status != :approved) else stints.size
    undisputed = (stints.find_where(it => it.mishears) else stints.size) + 1
    expect db.stitched_count(sitting_day) == min(approved, undisputed)
    expect said.starts_with(record_of(db))
  }

  for number in 2..=stints.size {
    if stints[number - 2].mishears {
      (earlier, later) = sides_of(db, number)
      overlap = overlaps.likeliest(earlier, later)
      settle_as(edit db, number, overlap, later[..overlap.opening])
    }

    expect said.starts_with(record_of(db))
  }

  db.release_rest(sitting_day)
  expect record_of(db) == said
}

fn reported(debate: [Word], stints: [Stint]) -> State {
  var db = State {}, start = 0, end = 0
  for i, stint in stints {
    end += stint.own + stint.shared
    var heard: List<Word> = copy debate[start..end]

    // The overlap's first word may be a break, which the next turn wouldn't have to compare.
    slip_at = heard.size - 1 - Int(stint.slip) % (stint.shared - 1)
    if stint.mishears and i < stints.size - 1 { heard[slip_at] = "misheard" }
    starts = TimeOfDay.from_ms_since_midnight(0)
    db.add_turn(sitting_day, Turn {
      reporter_id: "ann",
      starts,
      text: heard.join(" "),
      status: :filed,
    })

    start = end - stint.shared
  }

  db
}

// ## Short turns, and words that repeat

type Few = Int where 0 <= it <= 9

// One turn goes back over the last `shared + 3` words, or all of the turn before, and adds `own`
// more. So several overlaps often have the same word. `slip` says which of the shared words is
// misheard, and whether by the earlier reporter or by this one.
data Snatch { shared: Few, own: Few, slip: (Few, Side)? }

test "short turns come back as the debate, whichever reporter slips" (
  snatches: List<Snatch>,
  spacing: Spacing,
) {
  expect_debate_back(snatches, n => if n % spacing == 2 { "w{n}\n" } else { "w{n} " })
}

// With a slip as well, repeated words could agree on the wrong overlap, which only an editor can
// see.
test "words that a speaker repeats are neither lost nor doubled" (
  snatches: List<Snatch>,
  chant: List<Bool>,
) {
  expect_debate_back(
    snatches.map(it => Snatch { ..it, slip: none }),
    n => if chant.get(n % (chant.size + 1)) == true { "Order! " } else { "Hear! " },
  )
}

// Every turn is approved at the start. The editor knows what was said, and settles only where the
// record stops.
fn expect_debate_back(snatches: [Snatch], word_at: fn(Int) -> Text) {
  var debate = List.filled_by(8, word_at), heard = [copy debate].list()
  var shared_words = List<List<Word>>()
  for snatch in snatches.first_items(8) {
    edit earlier = heard[heard.size - 1]
    size = min(snatch.shared + 3, earlier.size)
    shared_words.push(words.of_turn(debate.last_items(size).join("")))
    for _ in 0..snatch.own { debate.push(word_at(debate.size)) }
    var later = debate.last_items(size + snatch.own).list()
    match snatch.slip {
      some((at, :earlier)) => mishear(edit earlier[earlier.size - 1 - at % size], heard.size - 1)
      some((at, :later)) => mishear(edit later[at % size], heard.size)
      none => {}
    }

    heard.push(later)
  }

  var db = State {}
  for turn in heard {
    starts = TimeOfDay.from_ms_since_midnight(0)
    db.add_turn(sitting_day, Turn {
      reporter_id: "ann",
      starts,
      text: turn.join(""),
      status: :approved,
    })
  }

  said: List<Text> = debate.join("").lines().map(line => Text(line.trim()))
  db.release(sitting_day)
  for i, wording in shared_words {
    overlap = Overlap { ending: wording.size, opening: wording.size }
    if not db.is_stitched((sitting_day, i + 2)) { settle_as(edit db, i + 2, overlap, wording) }
    expect db.is_stitched((sitting_day, i + 2)) and said.starts_with(record_of(db))
  }

  db.release_rest(sitting_day)
  expect record_of(db) == said
}

// No two reporters make the same slip, since the desk couldn't notice that.
fn mishear(edit word: Text, reporter: Int) { word = "slip{reporter}{word}" }

// ## What both kinds of debate need

fn sides_of(db: State, number: Int) -> (List<Word>, List<Word>) {
  earlier = db.settled_words((sitting_day, number - 1)) else never
  later = db.filed_words((sitting_day, number)) else never
  (earlier, later)
}

fn settle_as(edit db: State, number: Int, overlap: Overlap, wording: [Word]) {
  (earlier, later) = sides_of(db, number)
  excerpt = joins.excerpt_of(earlier, later, overlap) else never
  db.put_settlement((sitting_day, number), Settlement { excerpt, wording })
  db.release(sitting_day)
}

fn record_of(db: State) -> List<Text> { db.paragraphs.all().values().map(it => it.text) }
