import calls { Edit, Seen }
import test_tabs { css }
import server/scenarios { TestClient, anonymous, wait }
import ../share/membership { Label }
import ./main { play }
import ./people { invited }
import ./record { agreeing_turns }
import ./review
import ./roll { change_member, enter_three_members }
import ./rota { Timing }
import ./sittings
import ./turns { Step }

pub const day = Date.of(2027, 3, 1) else never

pub type Team {
  pub editor: TestClient,
  pub ann: TestClient,
  pub bo: TestClient,
  pub ann_id: Text,
  pub bo_id: Text,
}

// Opens a sitting whose five-minute turns start at 14:30. Ann has the odd ones, and Bo the even.
pub fn team_with_turns(count: Int) -> Team {
  ((ann, ann_id), (bo, bo_id)) = (invited("ann"), invited("bo"))
  (editor, _) = invited("ed", :editor)
  editor.send(Server.sittings.open(day, "House of Assembly"))
  editor.send(Server.rota.extend(day, 1, [ann_id, bo_id], from_half_past_two(count)))
  Team { editor, ann, bo, ann_id, bo_id }
}

pub fn from_half_past_two(count: Int) -> Timing {
  Timing { starts: time.TimeOfDay.of(14, 30, 0) else never, minutes: 5, count }
}

pub fn listed_turns(team: Team) -> List<ListedTurn> {
  team.editor.send(Server.desk.board(day)).turns
}

// Has the turn's own reporter replace its text.
pub fn type_turn(team: Team, number: Int, text: Str, step: Step = :file) {
  reporter = if number % 2 == 1 { team.ann } else { team.bo }
  saved = reporter.send(Server.turns.get(day, number)).text
  _ = reporter.send(Server.turns.write(day, number, Edit.of(saved, text), step))
}

pub fn approve_turn(team: Team, number: Int) {
  text = team.editor.send(Server.turns.get(day, number)).text
  team.editor.send(Server.review.approve(day, number, Seen.of(text)))
}

// Closes the sitting and reopens it, with one more turn.
pub fn reopen_for_a_turn(team: Team, number: Int) {
  team.editor.send(Server.sittings.close(day))
  team.editor.send(Server.sittings.reopen(day))
  reporter_id = if number % 2 == 1 { team.ann_id } else { team.bo_id }
  team.editor.send(Server.rota.extend(day, number, [reporter_id], from_half_past_two(1)))
}

// The paragraphs that the public can read.
pub fn released() -> List<Text> {
  shown = anonymous().send(Server.record.get(day)) catch e {
    if e.kind is :not_found { return [] }
    fail e
  }

  shown.paragraphs.map(paragraph => paragraph.text)
}

test "the board shows each turn and join, and counts what's left to do" with scenarios, test_tabs {
  set_time_limit(120s)  // The board's table needs Chromium.
  play(() => {
    team = team_with_turns(7)
    for i, text in agreeing_turns { type_turn(team, i + 1, text) }
    for number in 4..=5 { type_turn(team, number, "Speech number {number}.") }
    type_turn(team, 6, "Half done", step: :save)
    for number in [1, 2, 5] { approve_turn(team, number) }
    type_turn(team, 7, "Order.")

    tab = team.editor.open_tab("/desk/{day}")
    expect tab.texts(css(".stats dd")) == ["2 of 7", "2", "3", "2"]
    expect tab.texts(css("tbody tr > :nth-child(4)"))
      == ["Stitched", "Stitched", "Filed", "Filed", "Approved", "Awaited", "Filed"]
    expect tab.texts(css("tbody tr > :nth-child(5)"))
      == ["–", "Agreed", "Agreed", "Disputed", "Disputed", "Waiting", "Waiting"]
    expect tab.texts(css("tbody tr > :nth-child(6)")) == ["12", "16", "11", "3", "3", "2", "1"]
    expect tab.texts(css(".seam .stitched")) == ["1", "2"]
      and tab.texts(css(".seam .filed")) == ["3", "4", "7"]
    expect tab.texts(css(".seam .disputed + .patch")) == ["4", "5"]

    approve_turn(team, 3)
    type_turn(team, 6, "Done.")
    wait(2s)
    expect tab.texts(css(".stats dd")) == ["3 of 7", "3", "3", "4"]
    tab.click("Join of turns 4 and 5: Disputed")
    expect tab.address() == "/desk/{day}/joins/5"
  })
}

test "the board says what the record is waiting for" with scenarios, test_tabs {
  set_time_limit(120s)  // The board's table needs Chromium.
  play(() => {
    team = team_with_turns(2)
    tab = team.editor.open_tab("/desk/{day}")
    expect tab.is_visible("The record is waiting for ann to file turn 1.")
    for number in 1..=2 { type_turn(team, number, "Order.") }
    wait(2s)
    expect tab.is_visible("The record is waiting for an editor to approve turn 1.")
    approve_turn(team, 1)
    wait(2s)
    expect tab.is_visible("The record stops at the disputed join of turns 1 and 2.")
    expect tab.texts(css(".stats dd")) == ["1 of 2", "0", "1", "1"]
    tab.click("Settle the join")
    expect tab.address() == "/desk/{day}/joins/2"
  })
}

const slip = "Ms Okafor: No.\nMs Okafo: Never.\nNot once."

fn marks_for(person: TestClient) -> List<Bool> {
  person.send(Server.desk.board(day)).turns.map(turn => turn.has_unknown_speaker)
}

test "the board marks a turn with an unknown speaker, for those who may read it"
    with scenarios, test_tabs {
  set_time_limit(120s)  // The board's table needs Chromium.
  play(() => {
    team = team_with_turns(2)
    type_turn(team, 1, slip, step: :save)
    type_turn(team, 2, "The Speaker: Order.")
    expect marks_for(team.editor) == [false, false]
    okafor = enter_three_members(team).okafor
    expect marks_for(team.ann) == [true, false] and marks_for(team.editor) == [true, false]
    expect marks_for(team.bo) == [false, false]

    type_turn(team, 1, slip)
    tab = team.bo.open_tab("/desk/{day}")
    expect tab.texts(css("tbody tr > :nth-child(4) .badge"))
      == ["Filed", "Unknown speaker", "Filed"]
    change_member(team, okafor, it => it.labels.push(Label { text: "Ms Okafo" }))
    expect marks_for(team.bo) == [false, false]
  })
}
