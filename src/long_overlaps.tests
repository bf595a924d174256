// Overlaps that go back further than the 300 words which the record holds back.
import test_tabs { css }
import server/scenarios { wait }
import ../share/differences { Side }
import ../share/words
import ./helpers {
  approve_turn, day, finish, listed_turns, open_join, overlap_sizes, record_once_settled, released,
  reopen_for_a_turn, said, settle_join, team_that_filed, team_with_turns, type_turn,
}
import ./main { play }
import ./sittings

with scenarios, test_tabs

test "a long overlap with a slip isn't agreed on the formula that begins and ends it" {
  play(() => {
    formula = "Question put and agreed to."
    shared = "{formula} {said(201, 700)} {formula}"
    team = team_that_filed([
      "{said(1, 200)} {shared}",
      "{shared.replace("w686", "X")} {said(701, 1_000)}",
    ])
    tab = open_join(team)
    expect tab.is_visible("Disputed") and overlap_sizes(tab) == ["510", "510"]
    expect tab.texts(css(".reading")) == ["1w686", "1X"]
    tab.click("Take all from turn 1")
    expect record_once_settled(team, tab) == ["{said(1, 200)} {shared} {said(701, 1_000)}"]
  })
}

test "a long overlap with a slip is shown whole, and printed once" {
  play(() => {
    team = team_that_filed([said(1, 700), said(301, 1_200).replace("w690", "X")])
    tab = open_join(team)
    expect overlap_sizes(tab) == ["400", "400"]
    expect tab.texts(css(".passage"))[..2]
      == ["… {said(289, 689)} 1w690 {said(691, 700)}", "{said(301, 689)} 1X {said(691, 712)} …"]
    tab.click("Take all from turn 2")
    expect record_once_settled(team, tab) == [said(1, 1_200).replace("w690", "X")]
  })
}

test "an overlap of thousands of words is found" {
  play(() => {
    tab = open_join(team_that_filed([said(1, 3_000), said(501, 3_500).replace("w2900", "X")]))
    expect overlap_sizes(tab) == ["2500", "2500"]
    expect tab.texts(css(".reading")) == ["1w2900", "1X"]
  })
}

test "long turns that don't meet are said not to overlap" {
  play(() => {
    tab = open_join(team_that_filed([said(1, 700), said(801, 1_500)]))
    expect tab.is_visible("These turns don't seem to overlap, so words may be missing.")
  })
}

// ## Differences that a settlement can't reword

const out_of_reach = "Difference 1 keeps turn 1's reading. This join can reword only the last 300 words of turn 1, since the rest may be public already. Once it's public, a correction is the way to put it right."

test "a difference before the last 300 words keeps the earlier turn's reading" {
  play(() => {
    later = said(201, 1_200).replace("w690", "Y")
    team = team_that_filed([said(1, 700), later.replace("w400", "X")])
    tab = open_join(team)
    expect overlap_sizes(tab) == ["500", "500"]
    expect tab.texts(css(".reading")) == ["1w400", "2w690", "1X", "2Y"]
    expect tab.is_disabled("Difference 1: w400") and tab.is_disabled("Difference 1: X")
    expect tab.is_visible(out_of_reach)
      and tab.is_visible("Choose a reading above for 1 difference.")
    tab.click("Take all from turn 2")
    expect record_once_settled(team, tab) == [said(1, 1_200).replace("w690", "Y")]
  })
}

test "a difference in the first of the last 300 words can be chosen" {
  play(() => {
    whole = said(1, 1_200).replace("w401", "X").replace("w690", "Y")
    team = team_that_filed([said(1, 700), whole.replace(said(1, 200), "")])
    tab = open_join(team)
    expect not tab.has_text(css("main"), "a correction")
    for reading in ["Difference 1: X", "Difference 2: Y"] { tab.click(reading) }
    expect record_once_settled(team, tab) == [whole]
  })
}

test "a join has to be settled even if it has nothing to choose" {
  play(() => {
    team = team_that_filed([said(1, 700), said(201, 1_200).replace("w210", "X")])
    for number in 1..=2 { approve_turn(team, number) }
    expect listed_turns(team)[1].join is :disputed and listed_turns(team)[1].stage is :approved

    tab = open_join(team)
    expect not tab.is_disabled("Settle join")
    tab.click("Reword by hand")
    tab.type("Wording of the overlap", said(201, 700).replace("w210", "X"))
    tab.click("Settle join")
    expect tab.has_text(css("body"), "Keep its reading up to there.")

    tab.click("Discard my wording")
    expect record_once_settled(team, tab) == [said(1, 1_200)]
  })
}

test "no difference can be chosen in words that a close has released" {
  play(() => {
    team = team_with_turns(1)
    type_turn(team, 1, "So I declare that the Eyes")
    approve_turn(team, 1)
    reopen_for_a_turn(team, 2)
    type_turn(team, 2, "I declare that the Ayes have it.")
    tab = open_join(team)
    expect tab.is_disabled("Difference 1: Ayes")
    expect tab.has_text(
      css(".alert"),
      "This join can't reword turn 1, since the sitting was closed after it.",
    )
    tab.click("Take all from turn 2")
    expect record_once_settled(team, tab) == ["So I declare that the Eyes", "have it."]
    tab.reload()
    expect tab.has_text(css(".alert"), "a correction is the way to put it right")
  })
}

test "a choice is dropped once the join before has used its words" {
  play(() => {
    team = team_that_filed(["So a b c d e", "a b c d e f", "b c d x f g"])
    tab = open_join(team, 3)
    tab.click("Difference 1: x")
    for number in 1..=3 { approve_turn(team, number) }
    wait(2s)
    expect tab.is_disabled("Difference 1: x")
      and tab.texts(css(".preview")) == ["… a b c d e f g …"]
    expect tab.has_text(
      css(".alert"),
      "only the last 1 word of turn 2, since the join before it has used the rest.",
    )
    expect record_once_settled(team, tab) == ["So a b c d e f g"]
  })
}

// The first join's wording ends with a break, and so turn 2 has two in a row.
test "a doubled paragraph break that can't be reworded doesn't stop a settlement" {
  play(() => {
    team =
      team_that_filed(["So a b c d e", "a b x d e\n{said(1, 400)}", "a b c d e\n{said(1, 500)}"])
    settle_join(team, 2, 5, "a b c d e\n")
    for number in 1..=3 { approve_turn(team, number) }
    tab = open_join(team, 3)
    tab.click("Settle join")
    expect tab.is_visible("Settled")
    team.editor.send(Server.sittings.close(day))
    expect released() == ["So a b c d e", said(1, 500)]
  })
}

// Each turn has 20,000 characters, and the longer reading of one difference.
test "the readings of two full turns can be taken, though together they're longer than a turn" {
  play(() => {
    middle = List.filled_by(999, n => n.zero_pad(19)).join(" ")
    team = team_that_filed(["Parliamentarians, {middle} so", "MPs {middle} notwithstanding,"])
    tab = open_join(team)
    tab.click("Take all from turn 2")
    expect record_once_settled(team, tab) == ["Parliamentarians, {middle} notwithstanding,"]
  })
}

type Shared = Int where 320 <= it <= 600
type Offset = Int where -3 <= it <= 3
type Few = Int where 0 <= it <= 3

// Where the earlier turn has `replaced` words, the later one has `added` others.
data Slip { replaced: Few, added: Few } where replaced + added > 0

// One slip is near each end of the overlap, and one is about where its last 300 words begin.
test "taking either turn's readings prints an overlap once, and leaves what's public alone" (
  shared: Shared,
  slips: [Slip; 3],
  offset: Offset,
  side: Side,
  is_reopened: Bool,
) {
  set_time_limit(5m)
  end = 45 + shared
  debate = List.filled_by(end + 50, n => if n % 25 == 24 and n != end - 1 { "\n" } else { "w{n}" })
  starts = [53, end - 300 + offset, end - 14]
  var heard = copy debate, expected = copy debate
  for i, slip in reverse slips {
    (from, to) = (starts[i], starts[i] + slip.replaced)
    others = List.filled_by(slip.added, n => "x{i}-{n}")
    heard = heard[..from] + others + heard[to..]
    if side is :later and not is_reopened and from >= end - 300 {
      expected = expected[..from] + others + expected[to..]
    }
  }

  play(() => {
    team = team_with_turns(if is_reopened { 1 } else { 2 })
    type_turn(team, 1, words.to_text(debate[..end]))
    approve_turn(team, 1)
    if is_reopened { reopen_for_a_turn(team, 2) }
    public = released()
    type_turn(team, 2, words.to_text(heard[45..]))

    tab = open_join(team)
    tab.click("Take all from turn {if side is :earlier { 1 } else { 2 }}")
    tab.click("Settle join")
    expect tab.is_visible("Settled")
    finish(team)
    expect released().starts_with(public)
    expect words.split(released().join(" ")) == expected.filter(words.is_spoken)
  })
}
