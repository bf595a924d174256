// Overlaps that go back further than the 300 words which the record holds back.
import test_tabs { BrowserTab, css }
import server/scenarios
import ./desk { Team, approve_turn, day, released, team_with_turns, type_turn }
import ./main { play }
import ./sittings

with scenarios, test_tabs

// The words from w`first` to w`last`, on one line.
fn said(first: Int, last: Int) -> Text {
  List.filled_by(last - first + 1, i => "w{first + i}").join(" ")
}

fn team_that_filed(earlier: Str, later: Str) -> Team {
  team = team_with_turns(2)
  type_turn(team, 1, earlier)
  type_turn(team, 2, later)
  team
}

fn open_join(team: Team) -> BrowserTab { team.editor.open_tab("/desk/{day}/joins/2") }

fn overlap_sizes(tab: BrowserTab) -> List<Text> {
  [1, 2].map(number => tab.value("Words of turn {number} in the overlap"))
}

// Settles the join as it's shown, approves both turns and closes the sitting. Returns the record.
fn finish(team: Team, tab: BrowserTab) -> List<Text> {
  tab.click("Settle join")
  for number in 1..=2 { approve_turn(team, number) }
  team.editor.send(Server.sittings.close(day))
  released()
}

test "a long overlap with a slip isn't agreed on the formula that begins and ends it" {
  play(() => {
    formula = "Question put and agreed to."
    shared = "{formula} {said(201, 700)} {formula}"
    team =
      team_that_filed("{said(1, 200)} {shared}", "{shared.replace("w686", "X")} {said(701, 1_000)}")
    tab = open_join(team)
    expect tab.is_visible("Disputed") and overlap_sizes(tab) == ["510", "510"]
    expect tab.texts(css(".reading")) == ["1w686", "1X"]
    tab.click("Take all from turn 1")
    expect finish(team, tab) == ["{said(1, 200)} {shared} {said(701, 1_000)}"]
  })
}

test "a long overlap with a slip is shown whole, and printed once" {
  play(() => {
    team = team_that_filed(said(1, 700), said(301, 1_200).replace("w690", "X"))
    tab = open_join(team)
    expect overlap_sizes(tab) == ["400", "400"]
    expect tab.texts(css(".passage"))[..2]
      == ["… {said(289, 689)} 1w690 {said(691, 700)}", "{said(301, 689)} 1X {said(691, 712)} …"]
    tab.click("Take all from turn 2")
    expect finish(team, tab) == [said(1, 1_200).replace("w690", "X")]
  })
}

test "an overlap of thousands of words is found" {
  play(() => {
    tab = open_join(team_that_filed(said(1, 3_000), said(501, 3_500).replace("w2900", "X")))
    expect overlap_sizes(tab) == ["2500", "2500"]
    expect tab.texts(css(".reading")) == ["1w2900", "1X"]
  })
}

test "long turns that don't meet are said not to overlap" {
  play(() => {
    tab = open_join(team_that_filed(said(1, 700), said(801, 1_500)))
    expect tab.is_visible("These turns don't seem to overlap, so words may be missing.")
  })
}
