import calls { Seen }
import test_tabs { css }
import server/scenarios { TestClient, wait }
import ../share/membership { Label }
import ./helpers {
  agreeing_turns, approve_turn, change_member, day, enter_three_members, file_turns,
  team_that_filed, team_with_turns, type_turn,
}
import ./main { play }
import ./roll
import ./turns

test "the board shows each turn and join, and counts what's left to do" with scenarios, test_tabs {
  set_time_limit(120s)  // The board's table needs Chromium.
  play(() => {
    team = team_with_turns(7)
    file_turns(team, agreeing_turns)
    for number in 4..=5 { type_turn(team, number, "Speech number {number}.") }
    type_turn(team, 6, "Half done", step: :save)
    for number in [1, 2, 5] { approve_turn(team, number) }
    type_turn(team, 7, "Order.")

    tab = team.editor.open_tab("/desk/{day}")
    expect tab.texts(css(".stats dd")) == ["2 of 7", "2", "3", "2"]
    expect tab.texts(css("tbody tr > :nth-child(4)"))
      == ["Stitched", "Stitched", "Filed", "Filed", "Approved", "Awaited", "Filed"]
    expect tab.texts(css("tbody tr > :nth-child(5)"))
      == ["–", "Agreed", "Agreed", "Disputed", "Disputed", "Waiting", "Waiting"]
    expect tab.texts(css("tbody tr > :nth-child(6)")) == ["12", "16", "11", "3", "3", "2", "1"]
    expect tab.texts(css(".seam .stitched")) == ["1", "2"]
      and tab.texts(css(".seam .filed")) == ["3", "4", "7"]
    expect tab.texts(css(".seam .disputed + .patch")) == ["4", "5"]

    approve_turn(team, 3)
    type_turn(team, 6, "Done.")
    wait(2s)
    expect tab.texts(css(".stats dd")) == ["3 of 7", "3", "3", "4"]
    tab.click("Join of turns 4 and 5: Disputed")
    expect tab.address() == "/desk/{day}/joins/5"
  })
}

test "the board says what the record is waiting for" with scenarios, test_tabs {
  set_time_limit(120s)  // The board's table needs Chromium.
  play(() => {
    team = team_with_turns(2)
    tab = team.editor.open_tab("/desk/{day}")
    expect tab.is_visible("The record is waiting for ann to file turn 1.")
    for number in 1..=2 { type_turn(team, number, "Order.") }
    wait(2s)
    expect tab.is_visible("The record is waiting for an editor to approve turn 1.")
    approve_turn(team, 1)
    wait(2s)
    expect tab.is_visible("The record stops at the disputed join of turns 1 and 2.")
    expect tab.texts(css(".stats dd")) == ["1 of 2", "0", "1", "1"]
    tab.click("Settle the join")
    expect tab.address() == "/desk/{day}/joins/2"
  })
}

const slip = "Ms Okafor: No.\nMs Okafo: Never.\nNot once."

fn marks_for(person: TestClient) -> List<Bool> {
  person.send(Server.desk.board(day)).turns.map(turn => turn.has_unknown_speaker)
}

test "the board marks a turn with an unknown speaker, for those who may read it"
    with scenarios, test_tabs {
  set_time_limit(120s)  // The board's table needs Chromium.
  play(() => {
    team = team_with_turns(2)
    type_turn(team, 1, slip, step: :save)
    type_turn(team, 2, "The Speaker: Order.")
    expect marks_for(team.editor) == [false, false]
    okafor = enter_three_members(team).okafor
    expect marks_for(team.ann) == [true, false] and marks_for(team.editor) == [true, false]
    expect marks_for(team.bo) == [false, false]

    type_turn(team, 1, slip)
    tab = team.bo.open_tab("/desk/{day}")
    expect tab.texts(css("tbody tr > :nth-child(4) .badge"))
      == ["Filed", "Unknown speaker", "Filed"]
    change_member(team, okafor, it => it.labels.push(Label { text: "Ms Okafo" }))
    expect marks_for(team.bo) == [false, false]
  })
}

test "a past label is an unknown speaker only while someone is on the roll" with scenarios {
  play(() => {
    team = team_that_filed(["Mr Lind: Yes.\nMs van der Berg: No."])
    team.editor.send(Server.roll.paste("Eva van der Berg; ; Ms van der Berg"))
    team.editor.send(Server.roll.remove(Seen.of(team.editor.send(Server.roll.list())[0])))
    turn = Server.turns.get(day, 1)
    expect team.ann.send(turn).unknown_speakers == [] and marks_for(team.editor) == [false]

    team.editor.send(Server.roll.paste("Per Lind; ; Mr Lind"))
    expect team.ann.send(turn).unknown_speakers == ["Ms van der Berg"]
    expect marks_for(team.editor) == [true]
  })
}
