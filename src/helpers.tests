// What more than one file of tests needs, to set up a sitting, work on it and read it back.
import calls { Edit, Seen }
import test_tabs { BrowserTab }
import time { Date, TimeOfDay }
import server/scenarios { TestClient, anonymous }
import ../share/membership { Label, Member }
import ../share/overlaps { Overlap }
import ./desk { ListedTurn }
import ./members
import ./people { invited }
import ./record
import ./review
import ./roll { Entry }
import ./rota { Timing }
import ./settling { Ruling, Versions }
import ./sittings
import ./turns { Step }

// ## Things to say

// The record holds this back, and so releases all that comes before it.
pub const cheering = "Hear! ".repeat(300)

// Each of these agrees with the next on five or more words.
pub const agreeing_turns: [Str] = [
  "# Ferries\nThe Speaker: Order.\nMs Okafor: I beg to move that",
  "I beg to move that fares be cut.\nMr Lind: Who is to pay for it?",
  "Who is to pay for it?\nMs Okafor: The Treasury.\n[Laughter.]",
]

// These agree too, and give a speech to each of `enter_three_members`.
pub const ferry_debate: [Str] = [
  "# Ferries Bill\nThe Speaker: Order.\nMs Okafor: Fares have doubled.\n[Interruption.]\nThe islands have waited eleven years",
  "The islands have waited eleven years for this.\nWho is to pay?\nMr Lind: The Treasury.\n# Adjournment\nQuestion put and agreed to.",
]

// The words from w`first` to w`last`, on one line.
pub fn said(first: Int, last: Int) -> Text {
  List.filled_by(last - first + 1, i => "w{first + i}").join(" ")
}

// ## A team and its sitting

pub const day = Date.of(2027, 3, 1) else never
pub const next_day = Date.of(2027, 3, 2) else never

pub type Team {
  pub editor: TestClient,
  pub ann: TestClient,
  pub bo: TestClient,
  pub ann_id: Text,
  pub bo_id: Text,
}

pub fn team_with_turns(count: Int) -> Team {
  ((ann, ann_id), (bo, bo_id)) = (invited("ann"), invited("bo"))
  (editor, _) = invited("ed", :editor)
  team = Team { editor, ann, bo, ann_id, bo_id }
  open_sitting(team, day, count)
  team
}

pub fn team_that_filed(texts: [Str]) -> Team {
  team = team_with_turns(texts.size)
  file_turns(team, texts)
  team
}

// Files all of `agreeing_turns`, and approves the first `count` of them.
pub fn team_that_approved(count: Int) -> Team {
  team = team_that_filed(agreeing_turns)
  for number in 1..=count { approve_turn(team, number) }
  team
}

pub fn team_that_finished(texts: [Str]) -> Team {
  team = team_that_filed(texts)
  finish(team)
  team
}

// Its five-minute turns start at 14:30. Ann has the odd ones, and Bo the even.
pub fn open_sitting(team: Team, date: Date, count: Int) {
  team.editor.send(Server.sittings.open(date, "House of Assembly"))
  team.editor.send(
    Server.rota.extend(date, 1, [team.ann_id, team.bo_id], from_half_past_two(count))
  )
}

pub fn from_half_past_two(count: Int) -> Timing {
  Timing { starts: TimeOfDay.of(14, 30, 0) else never, minutes: 5, count }
}

// Approves each turn that isn't approved yet, and closes the sitting.
pub fn finish(team: Team, date: Date = day) {
  for turn in listed_turns(team, date) {
    if turn.stage is not :approved | :stitched { approve_turn(team, turn.number, date) }
  }

  team.editor.send(Server.sittings.close(date))
}

// Closes the sitting and reopens it, with one more turn.
pub fn reopen_for_a_turn(team: Team, number: Int) {
  team.editor.send(Server.sittings.close(day))
  team.editor.send(Server.sittings.reopen(day))
  reporter_id = if number % 2 == 1 { team.ann_id } else { team.bo_id }
  team.editor.send(Server.rota.extend(day, number, [reporter_id], from_half_past_two(1)))
}

// ## Turns

pub fn listed_turns(team: Team, date: Date = day) -> List<ListedTurn> {
  team.editor.send(Server.desk.board(date)).turns
}

// Has the turn's own reporter replace its text.
pub fn type_turn(team: Team, number: Int, text: Str, step: Step = :file, date: Date = day) {
  reporter = if number % 2 == 1 { team.ann } else { team.bo }
  saved = reporter.send(Server.turns.get(date, number)).text
  _ = reporter.send(Server.turns.write(date, number, Edit.of(saved, text), step))
}

pub fn file_turns(team: Team, texts: [Str], date: Date = day) {
  for i, text in texts { type_turn(team, i + 1, text, date: date) }
}

pub fn approve_turn(team: Team, number: Int, date: Date = day) {
  text = team.editor.send(Server.turns.get(date, number)).text
  team.editor.send(Server.review.approve(date, number, Seen.of(text)))
}

// ## Joins, each of which goes by the number of its later turn

pub fn versions_at(team: Team, number: Int) -> Seen<Versions> {
  Seen.of(team.editor.send(Server.settling.get(day, number)).versions)
}

pub fn ruling_on(size: Size, wording: Str) -> Ruling {
  Ruling { overlap: Overlap { ending: size, opening: size }, wording }
}

pub fn settle_join(team: Team, number: Int, size: Size, wording: Str) {
  team.editor.send(
    Server.settling.settle(day, number, versions_at(team, number), ruling_on(size, wording))
  )
}

pub fn open_join(team: Team, number: Int = 2) -> BrowserTab {
  team.editor.open_tab("/desk/{day}/joins/{number}")
}

pub fn overlap_sizes(tab: BrowserTab) -> List<Text> {
  [1, 2].map(number => tab.value("Words of turn {number} in the overlap"))
}

// Settles the join as the tab shows it, and finishes the sitting.
pub fn record_once_settled(team: Team, tab: BrowserTab) -> List<Text> {
  tab.click("Settle join")
  finish(team)
  released()
}

// ## The roll

pub data Ids { okafor: Text, lind: Text, reyes: Text }

// The Speaker is Joy Reyes until 1 March, and Per Lind from 2 March.
pub fn enter_three_members(team: Team) -> Ids {
  three = [
    Member {
      name: "Per Lind",
      seat: "Harbor",
      labels: [Label { text: "Mr Lind" }, Label { text: "The Speaker", first: next_day }],
    },
    Member { name: "Ada Okafor", seat: "Isles", labels: [Label { text: "Ms Okafor" }] },
    Member { name: "Joy Reyes", labels: [Label { text: "The Speaker", last: day }] },
  ]
  ids = three.map(member => team.editor.send(Server.roll.add(member)))
  Ids { lind: ids[0], okafor: ids[1], reyes: ids[2] }
}

pub fn entry_of(team: Team, id: Str) -> Entry {
  team.editor.send(Server.roll.list()).first_where(it => it.id == id) else panic("it's on the roll")
}

pub fn change_member(team: Team, id: Str, make_change: fn(edit Member)) {
  was = entry_of(team, id).member
  var now = copy was
  make_change(edit now)
  _ = team.editor.send(Server.roll.update(id, Edit.of(was, now)))
}

// ## What the public reads

pub fn public_paragraphs() -> List<record.Paragraph> {
  shown = anonymous().send(Server.record.get(day)) catch e {
    if e.kind is :not_found { return [] }
    fail e
  }

  shown.paragraphs
}

pub fn released() -> List<Text> { public_paragraphs().map(paragraph => paragraph.text) }

pub fn public_list() -> List<Text> {
  anonymous()
    .send(Server.members.list())
    .map(it => "{it.name}, {it.seat else "-"}, {it.speech_count}")
}

// The numbers of each speech's paragraphs.
pub fn speeches_of(id: Str, search: Str = "", page: Int = 1) -> List<List<Int>> {
  shown = anonymous().send(Server.members.get(id, search, page))
  shown.speeches.map(speech => speech.paragraphs.map(it => it.number))
}
