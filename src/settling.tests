import server/scenarios
import ./desk { Team, approve_turn, day, released, team_with_turns, type_turn }
import ./main { play }

with scenarios

// The record holds this back, and so releases all that comes before it.
const cheering = "Hear! ".repeat(100)

// Turns 1 and 2 overlap by eight words, and differ on two of them.
pub fn team_in_dispute() -> Team {
  team = team_with_turns(3)
  type_turn(team, 1, "Order.\nMr Lind: So far the pier has cost us fifteen million pounds")
  type_turn(team, 2, "the peer has cost us fifty million pounds in all.\n{cheering}")
  team
}

pub fn versions_at(team: Team, number: Int) -> Seen<Versions> {
  Seen.of(team.editor.send(Server.settling.get(day, number)).versions)
}

pub fn ruling_on(size: Size, wording: Str) -> Ruling {
  Ruling { overlap: Overlap { ending: size, opening: size }, wording }
}

pub fn settle_join(team: Team, number: Int, size: Size, wording: Str) {
  team.editor.send(
    Server.settling.settle(day, number, versions_at(team, number), ruling_on(size, wording))
  )
}

const right_wording = "the pier has cost us fifty million pounds"

test "a settlement releases what was waiting for it, and is then final" {
  play(() => {
    team = team_in_dispute()
    for number in 1..=2 { approve_turn(team, number) }
    expect released() == []
    settle_join(team, 2, 8, right_wording)
    expect released() == ["Order.", "Mr Lind: So far {right_wording} in all."]
    expect settle_join(team, 2, 8, "nothing") fails e
      and e.message == "That join is already in the record."
  })
}

test "a reporter's change to a settled overlap puts it back in dispute" {
  play(() => {
    team = team_in_dispute()
    settle_join(team, 2, 8, right_wording)
    type_turn(team, 2, "the pier has cost us sixty million pounds in all.\nI give way.")
    for number in 1..=2 { approve_turn(team, number) }
    expect team.editor.send(Server.settling.get(day, 2)).dispute == :outdated
    expect released() == []
  })
}

test "a settlement is refused if a turn has changed, or another editor got there first" {
  play(() => {
    team = team_in_dispute()
    late = Server.settling.settle(day, 2, versions_at(team, 2), ruling_on(8, "late"))
    if each(true, false) {
      settle_join(team, 2, 8, right_wording)
    } else {
      type_turn(team, 2, "Aye.")
    }

    expect team.editor.send(late) fails e and e.code == "changed_elsewhere"
  })
}

test "only an editor settles, and only an overlap that two filed turns have" {
  play(() => {
    team = team_in_dispute()
    expect team.ann.send(
      Server.settling.settle(day, 2, versions_at(team, 2), ruling_on(8, "mine"))
    ) fails e and e.kind is :forbidden
    expect settle_join(team, 2, 99, "") fails e
      and e.message == "An overlap can't be longer than its turn."
    for number in [Int.min_value(), 1, 3, 4] {
      expect versions_at(team, number) fails e and e.message == not_filed
    }
  })
}

test "a settlement can't reach back to words that may be public" {
  play(() => {
    team = team_with_turns(2)
    type_turn(team, 1, "Order.\n{"aye ".repeat(100)}")
    type_turn(team, 2, "no ".repeat(102))
    expect settle_join(team, 2, 101, "maybe") fails e
      and e.message.contains("only the last 100 words of turn 1")
    settle_join(team, 2, 100, "maybe")
  })
}

test "two joins can't both replace the same words of a short turn" {
  play(() => {
    team = team_with_turns(3)
    type_turn(team, 1, "So a b c d e")
    type_turn(team, 2, "a b c d e f")
    type_turn(team, 3, "c d x f g\n{cheering}")
    settle_join(team, 3, 4, "c d x f")
    for number in 1..=3 { approve_turn(team, number) }
    expect team.editor.send(Server.settling.get(day, 3)).dispute == :out_of_reach
    settle_join(team, 3, 4, "c d e f")
    expect released() == ["So a b c d e f g"]
  })
}
