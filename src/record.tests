import server/scenarios { anonymous, kill, start }
import ./desk { approve_turn, day, released, team_with_turns, type_turn }
import ./main { play }

with scenarios

// Each of these agrees with the next on five or more words.
pub const agreeing_turns: [Str] = [
  "# Ferries\nThe Speaker: Order.\nMs Okafor: I beg to move that",
  "I beg to move that fares be cut.\nMr Lind: Who is to pay for it?",
  "Who is to pay for it?\nMs Okafor: The Treasury.\n[Laughter.]",
]

test "the record stops at a turn that's missing or not approved, and then catches up" {
  play(() => {
    team = team_with_turns(3)
    for number in [1, 3] {
      type_turn(team, number, agreeing_turns[number - 1])
      approve_turn(team, number)
    }

    expect released() == []
    type_turn(team, 2, agreeing_turns[1])
    expect released() == []
    approve_turn(team, 2)
    expect released()
      == ["# Ferries", "The Speaker: Order.", "Ms Okafor: I beg to move that fares be cut."]
  })
}

test "the record stops at a disputed join, though both turns are approved" {
  play(() => {
    team = team_with_turns(3)
    for i, text in agreeing_turns { type_turn(team, i + 1, text) }
    type_turn(team, 3, agreeing_turns[2].replace("pay", "pray"))
    for number in 1..=3 { approve_turn(team, number) }
    expect released() == ["# Ferries", "The Speaker: Order."]
  })
}

test "numbers and times carry on after a restart" {
  play(() => {
    team = team_with_turns(3)
    for i, text in agreeing_turns { type_turn(team, i + 1, text) }
    type_turn(team, 3, "{agreeing_turns[2]}\n{"Hear! ".repeat(100)}")
    for number in 1..=2 { approve_turn(team, number) }
    kill()
    start([])
    approve_turn(team, 3)
    paragraphs = anonymous().send(Server.record.get(day)).paragraphs
    expect paragraphs.map(it => (it.number, Int(it.spoken_at.minute)))
      == [(1, 30), (2, 30), (3, 30), (4, 35), (5, 40), (6, 40)]
  })
}
