// People work on one sitting at random, through the real server. After each call, it has to have
// been accepted or refused as model.tests says, and the board and the public record have to match
// that.
import calls { CallError, Edit, Seen }
import random { Rng }
import time
import server/scenarios { TestClient, kill, start }
import ../share/overlaps { Overlap }
import ../share/spellings { Spellings }
import ./helpers { Team, day, from_half_past_two, listed_turns, public_paragraphs, team_with_turns }
import ./main { play }
import ./model { Model, ModelTurn, Person }
import ./respelling
import ./review
import ./rota { Timing }
import ./settling { Ruling }
import ./sittings
import ./turns

type Day {
  team: Team,
  rng: Rng,
  vocabulary: Int,
  model: Model = Model(),
  debate: List<Text> = [],
  spans: List<(Int, Int)> = [],  // The part of the debate that each turn covers.
  seen: Set<Text> = Set(),  // What has happened, so that a test can tell that it went far enough.
}

fn work_for_a_day(seed: Int, steps: Int) -> Set<Text> {
  var rng = random.new(seed)
  vocabulary = rng.choice([3, 20, 1_000_000, 1_000_000]) else never
  var work = Day { team: team_with_turns(1), rng, vocabulary }
  work.plan_turn(:ann)
  for _ in 0..steps {
    work.take_step()
    work.compare()
  }

  work.seen
}

test "the server agrees with a plain model of a sitting" (seed: u32) with scenarios {
  set_time_limit(5m)
  play(() => { _ = work_for_a_day(seed, steps: 100) })
}

test "those days are busy enough to reach each kind of step" with scenarios {
  set_time_limit(5m)
  wanted: [Str] = [
    "write", "write refused", "approve", "approve refused", "send back", "send back refused",
    "hand over", "hand over refused", "settle", "settle refused", "extend", "extend refused",
    "shorten", "shorten refused", "close", "close refused", "reopen", "restart", "agreed",
    "settled", "differs", "no_overlap", "too_short", "outdated", "out_of_reach", "reworded",
    "replace", "replace refused", "replaced around an approved turn",
  ]

  play(() => {
    seen = work_for_a_day(2, steps: 800)
    expect wanted.filter(name => not seen.has(name)) == []
  })
}

// ## The steps

fn Day.take_step(edit self) {
  person = if @rng.chance(0.9) { Person.editor } else { @some_reporter() }
  waiting = @model.turns.size - @model.stitched
  if waiting == 0 or @rng.chance(0.15) { return @change_sitting(person) }

  // Most work is on the next few turns, and is what they need next.
  number = (@model.stitched + @rng.between(0, 3)).clamp(1, @model.turns.size)
  turn = @model.turn(number)
  match @rng.below(15) {
    0 => @write(@some_reporter(), number)
    1 => @write(person, number)
    2 => @send_back(person, number)
    3 => @hand_over(person, number)
    4 => @approve(person, number)
    5 => @settle(person, number)
    6 => @replace_name(person, number)
    else => if not turn.is_filed() {
      @write(turn.reporter, number)
    } else if @model.join(number, is_doubted: true) is :disputed {
      @settle(person, number)
    } else {
      @approve(person, number)
    }
  }
}

fn Day.change_sitting(edit self, person: Person) {
  (client, is_editor, count) = (@client(person), person is :editor, @model.turns.size)
  match @rng.below(12) {
    0 | 1 | 2 => if @attempt(
      "close",
      is_editor and @model.stitched == count,
      () => client.send(Server.sittings.close(day)),
    ) {
      @model.close()
    }
    3 => @remove_last(person)
    4 => {
      kill()
      start([])
      @seen.add("restart")
    }
    else => if @model.is_closed and @rng.chance(0.8) {
      if @attempt("reopen", is_editor, () => client.send(Server.sittings.reopen(day))) {
        @model.reopen()
      }
    } else {
      reporter = @some_reporter()
      call = Server.rota.extend(day, count + 1, [@id_of(reporter)], Timing {
        starts: start_of(count + 1),
        minutes: 5,
        count: 1,
      })

      if @attempt("extend", is_editor and not @model.is_closed, () => client.send(call)) {
        @plan_turn(reporter)
      }
    }
  }
}

fn Day.remove_last(edit self, person: Person) {
  (client, last) = (@client(person), @model.turns.size)
  if last == 1 { return }
  is_allowed = person is :editor and @model.turn(last).words.is_empty()
  if @attempt("shorten", is_allowed, () => client.send(Server.rota.shorten(day, last, last))) {
    @model.turns.truncate(last - 1)
    @spans.truncate(last - 1)
  }
}

fn Day.write(edit self, person: Person, number: Int) {
  (client, turn) = (@client(person), @model.turn(number))
  words = if @rng.chance(0.1) { [] } else { @hear(number) }
  step: turns.Step = if @rng.chance(0.8) { :file } else { :save }
  is_filed = step is :file or turn.is_filed()
  is_allowed = @model.may_write(person, number) and not (is_filed and words.is_empty())
  call = Server.turns.write(day, number, Edit.of(turn.words.join(" "), words.join(" ")), step)
  if @attempt("write", is_allowed, () => { _ = client.send(call) }) {
    @model.turns[number - 1] = ModelTurn {
      ..turn,
      words,
      stage: if is_filed { :filed } else { turn.stage },
    }
  }
}

fn Day.approve(edit self, person: Person, number: Int) {
  client = @client(person)
  call = Server.review.approve(day, number, Seen.of(@model.turn(number).words.join(" ")))
  if @attempt("approve", @model.may_review(person, number), () => client.send(call)) {
    @model.turns[number - 1].stage = :approved
  }
}

fn Day.send_back(edit self, person: Person, number: Int) {
  client = @client(person)
  call =
    Server.review.send_back(day, number, Seen.of(@model.turn(number).words.join(" ")), "Again.")
  if @attempt("send back", @model.may_review(person, number), () => client.send(call)) {
    @model.turns[number - 1].stage = :sent_back
  }
}

fn Day.hand_over(edit self, person: Person, number: Int) {
  (client, reporter) = (@client(person), @some_reporter())
  call = Server.rota.reassign(
    day,
    number,
    Edit.of(@id_of(@model.turn(number).reporter), @id_of(reporter)),
  )
  is_allowed = person is :editor and @model.may_write(person, number)
  if @attempt("hand over", is_allowed, () => { _ = client.send(call) }) {
    @model.turns[number - 1].reporter = reporter
  }
}

fn Day.settle(edit self, person: Person, number: Int) {
  if not @model.has_join(number) { return }
  (client, (earlier, later)) = (@client(person), @model.sides(number))
  shown = client.send(Server.settling.get(day, number))
  expect (shown.versions.earlier, shown.versions.later) == (earlier, later)
  expect shown.follows_close == @model.closed_after.has(number - 1)
  if shown.dispute is some(dispute) { @seen.add(dispute.name) }
  if shown.is_reworded { @seen.add("reworded") }

  overlap = if @rng.chance(0.7) {
    shown.overlap
  } else {
    Overlap { ending: @rng.below(earlier.size + 1), opening: @rng.below(later.size + 1) }
  }

  (ending, opening) = (earlier.last_items(overlap.ending), later[..overlap.opening])
  wording = single_breaks(match @rng.below(5) {
    0 => ending.list()
    1 => opening.list()
    2 => ending[..ending.size / 2] + opening[opening.size / 2..]
    3 => ending.filter(word => word != "\n")
    else => List.filled_by(@rng.below(4), _ => @some_word())
  })

  meant = @model.as_meant(number, ending, wording)
  ruled = @model.ruling(number, overlap.ending, overlap.opening, meant)
  is_allowed = person is :editor and number > @model.stitched and @model.is_in_reach(number, ruled)
  call = Server.settling.settle(day, number, Seen.of(shown.versions), Ruling {
    overlap,
    wording: wording.join(" "),
  })

  if @attempt("settle", is_allowed, () => client.send(call)) {
    @model.turns[number - 1].ruled = ruled
  }
}

// The word is near a turn's start, so the turn before may have it too.
fn Day.replace_name(edit self, person: Person, number: Int) {
  spoken = @model.turn(number).words.filter(word => word != "\n")
  wrong = @rng.choice(spoken.first_items(10)) else return
  spellings = Spellings { wrong, right: "{wrong}y" }
  found = @team.editor.send(Server.respelling.preview(day, spellings)).turns
  (client, call) = (@client(person), Server.respelling.replace(day, spellings, Seen.of(found)))
  var told = respelling.Tally { matches: 0, turns: 0 }
  if @attempt("replace", person is :editor, () => { told = client.send(call) }) {
    counts = @model.replace_word(wrong, spellings.right)
    expect (told.matches, told.turns) == (counts.sum(), counts.size)
    if 0 < counts.size < found.size { @seen.add("replaced around an approved turn") }
  }

  for it in found {
    text = @team.editor.send(Server.turns.get(day, it.number)).text
    expect text == @model.turn(it.number).words.join(" ")
  }
}

// A broken rule would be refused too, but as the server's own fault.
fn Day.attempt(edit self, name: Str, is_allowed: Bool, send: fn() fails CallError) -> Bool {
  var is_done = true
  send() catch refusal {
    expect refusal.kind is :forbidden | :invalid
    is_done = false
  }

  expect (name, is_done) == (name, is_allowed)
  @seen.add(if is_done { name } else { "{name} refused" })
  is_done
}

fn Day.compare(edit self) {
  board = listed_turns(@team)
  doubted = board.filter(it => it.join is :disputed).map(it => it.number)
  @model.catch_up(doubted)
  expect board.size == @model.turns.size
  for listed in board {
    (number, turn) = (listed.number, @model.turn(listed.number))
    expect listed.stage == if number <= @model.stitched { :stitched } else { turn.stage }
    expect listed.join == @model.join(number, doubted.has(number))
    expect listed.reporter == turn.reporter.name
    expect listed.word_count == turn.words.count(word => word != "\n")
    @seen.add(listed.join.name)
  }

  (paragraphs, expected) = (public_paragraphs(), @model.released())
  expect paragraphs.map(it => it.text) == expected.map(it => it.text)
  for i, paragraph in paragraphs {
    expect paragraph.number == i + 1 and expected[i].turns.map(start_of).has(paragraph.spoken_at)
  }
}

// ## The debate

// Most turns are so short that their two overlaps share words. A few are too long to be held whole.
fn Day.plan_turn(edit self, reporter: Person) {
  (from, to) = @spans.last() else (0, 0)
  end = to + @rng.between(1, if @rng.chance(0.15) { 420 } else { 8 })
  while @debate.size < end { @debate.push(@some_word()) }
  @spans.push((max(from, to - @rng.between(2, 14)), end))
  @model.turns.push(ModelTurn { reporter })
}

// Neighbors sometimes make the same slip, as they would with a word that was hard to hear.
fn Day.hear(edit self, number: Int) -> List<Text> {
  (from, to) = @spans[number - 1]
  var heard = @debate[from..to].list()
  at = @rng.below(heard.size)
  match @rng.below(10) {
    0 | 1 | 2 => for edit word in heard {
      if word.ends_with("1") { word.add("x") }
    }
    3 => heard[at] = @some_word()
    4 => heard.insert(at, "\n")
    5 => { _ = heard.remove(at) }
    else => {}
  }

  heard = single_breaks(heard)
  if heard.first() == "\n" { heard.remove(0) }
  if heard.last() == "\n" { _ = heard.pop() }
  heard
}

fn single_breaks(words: [Text]) -> List<Text> {
  var kept = List<Text>()
  for word in words {
    if word != "\n" or kept.last() != "\n" { kept.push(word) }
  }

  kept
}

fn Day.some_word(edit self) -> Text {
  if @rng.chance(0.15) { "\n" } else { "w{@rng.below(@vocabulary)}" }
}

fn Day.some_reporter(edit self) -> Person {
  if @rng.chance(0.5) { :ann } else { :bo }
}

fn Day.id_of(self, reporter: Person) -> Text {
  if reporter is :ann { @team.ann_id } else { @team.bo_id }
}

fn Day.client(self, person: Person) -> TestClient {
  match person {
    :ann => @team.ann
    :bo => @team.bo
    :editor => @team.editor
  }
}

fn start_of(number: Int) -> time.TimeOfDay { from_half_past_two(1).starts.plus(5m * (number - 1)) }
