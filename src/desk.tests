import calls { Edit, Seen }
import server/scenarios { TestClient, anonymous }
import ./people { invited }
import ./record
import ./review
import ./rota { Timing }
import ./sittings
import ./turns { Step }

pub const day = Date.of(2027, 3, 1) else never

pub type Team {
  pub editor: TestClient,
  pub ann: TestClient,
  pub bo: TestClient,
  pub ann_id: Text,
  pub bo_id: Text,
}

// Opens a sitting whose five-minute turns start at 14:30. Ann has the odd ones, and Bo the even.
pub fn team_with_turns(count: Int) -> Team {
  ((ann, ann_id), (bo, bo_id)) = (invited("ann"), invited("bo"))
  (editor, _) = invited("ed", :editor)
  editor.send(Server.sittings.open(day, "House of Assembly"))
  editor.send(Server.rota.extend(day, 1, [ann_id, bo_id], from_half_past_two(count)))
  Team { editor, ann, bo, ann_id, bo_id }
}

pub fn from_half_past_two(count: Int) -> Timing {
  Timing { starts: time.TimeOfDay.of(14, 30, 0) else never, minutes: 5, count }
}

pub fn listed_turns(team: Team) -> List<ListedTurn> {
  team.editor.send(Server.desk.board(day)).turns
}

// Has the turn's own reporter replace its text.
pub fn type_turn(team: Team, number: Int, text: Str, step: Step = :file) {
  reporter = if number % 2 == 1 { team.ann } else { team.bo }
  saved = reporter.send(Server.turns.get(day, number)).text
  _ = reporter.send(Server.turns.write(day, number, Edit.of(saved, text), step))
}

pub fn approve_turn(team: Team, number: Int) {
  text = team.editor.send(Server.turns.get(day, number)).text
  team.editor.send(Server.review.approve(day, number, Seen.of(text)))
}

// The paragraphs that the public can read.
pub fn released() -> List<Text> {
  shown = anonymous().send(Server.record.get(day)) catch e {
    if e.kind is :not_found { return [] }
    fail e
  }

  shown.paragraphs.map(paragraph => paragraph.text)
}
