// Joins whose first offer is wrong, as when one reporter missed a passage near the overlap's edge.
import test_tabs { BrowserTab, css }
import server/scenarios
import ../share/differences { Side }
import ./helpers { Team, day, open_join, overlap_sizes, record_once_settled, said, team_that_filed }
import ./main { play }

with scenarios, test_tabs

const move_end = "Move the overlap's end there"
const move_start = "Move the overlap's start there"

fn notices(tab: BrowserTab) -> List<Text> { tab.texts(css(".stray-edge span")) }

const ferry = "Ms Okafor: The ferry was late on every day of last week."

const disgrace =
  "That is a disgrace. The Minister was told in May, and has done nothing at all since."

const demand = "I want an answer."
const reply = "Mr Lind: She shall have one."

fn team_that_missed_two_sentences() -> Team {
  team_that_filed([
    "{ferry} {demand}",
    "was late on every day of last week. {disgrace} {demand}\n{reply}",
  ])
}

test "one press takes an overlap on to the earlier turn's last words" {
  play(() => {
    team = team_that_missed_two_sentences()
    tab = open_join(team)
    expect overlap_sizes(tab) == ["12", "12"]
    expect notices(tab) == [
      "Turn 1's last words, “want an answer.”, are elsewhere in turn 2, and not where this overlap ends.",
    ]
    tab.click(move_end)
    expect overlap_sizes(tab) == ["12", "29"] and notices(tab) == []

    (turn, speech) = each((1, "{ferry} {demand}"), (2, "{ferry} {disgrace} {demand}"))
    tab.click("Take all from turn {turn}")
    expect record_once_settled(team, tab) == [speech, reply]
  })
}

test "one press takes an overlap back to the later turn's first words" {
  play(() => {
    team = team_that_filed([
      "Mr Lind: I will not resign. The figures were checked twice by my officials in May, and once more in June. They are not wrong. The ferry was on time on most days",
      "I will not resign. The ferry was on time on most days last week.",
    ])
    tab = open_join(team)
    expect notices(tab) == [
      "Turn 2's first words, “I will not”, are elsewhere in turn 1, and not where this overlap starts.",
    ]
    tab.click(move_start)
    expect overlap_sizes(tab) == ["31", "12"] and notices(tab) == []
    tab.click("Take all from turn 2")
    expect record_once_settled(team, tab)
      == ["Mr Lind: I will not resign. The ferry was on time on most days last week."]
  })
}

test "nothing is said of last words that are where the overlap ends, and elsewhere too" {
  play(() => {
    tab = open_join(team_that_filed([
      "Ms Okafor: The scheme will cost fifteen million pounds a year",
      "The scheme will cost fifty million pounds a year, and nobody here has ever had to find that many pounds a year before.",
    ]))
    expect overlap_sizes(tab) == ["9", "9"] and notices(tab) == []
  })
}

test "a press at each end keeps both of two divisions with the same names" {
  play(() => {
    division = List.filled_by(60, i => "Mr Name{i + 1}: Aye.")
    votes = division.join("\n")
    team = team_that_filed([
      "{said(1, 200)}\n{votes}\n{said(201, 240)}",
      "{said(211, 260)}\n{votes}\n{said(1_001, 1_200)}",
    ])
    tab = open_join(team)
    expect notices(tab).size == 2
    for press in each([move_end, move_start], [move_start, move_end]) { tab.click(press) }
    expect overlap_sizes(tab) == ["30", "30"] and notices(tab) == []
    expect record_once_settled(team, tab)
      == [said(1, 200)] + division + [said(201, 260)] + division + [said(1_001, 1_200)]
  })
}

test "the notice doesn't stop a settlement, or undo a wording, and is only for whoever settles" {
  play(() => {
    team = team_that_missed_two_sentences()
    expect notices(team.ann.open_tab("/desk/{day}/joins/2")) == []
    tab = open_join(team)
    tab.click("Reword by hand")
    expect notices(tab).size == 1 and tab.is_disabled(move_end)
    tab.click("Settle join")
    expect tab.is_visible("Settled") and notices(tab) == []
    tab.click("Settle it differently")
    expect notices(tab).size == 1
  })
}

test "moving an edge drops the readings that were chosen" {
  play(() => {
    tab = open_join(team_that_missed_two_sentences())
    tab.click("Take all from turn 1")
    expect not tab.is_disabled("Settle join")
    tab.click(move_end)
    expect tab.is_disabled("Settle join")
      and tab.is_visible("Choose a reading above for 1 difference.")
  })
}

test "cancelling a new settlement takes its notices away, and puts the agreed overlap back" {
  play(() => {
    tab = open_join(team_that_filed(["No. We will not pay it.", "We will not pay it. Never."]))
    tab.click("Settle it differently")
    for number in 1..=2 { tab.type("Words of turn {number} in the overlap", "0") }
    tab.press("tab")
    expect tab.texts(css(".stray-edge button")) == [move_start, move_end]

    tab.click("Cancel")
    expect notices(tab) == [] and tab.is_visible("Agreed")
    expect tab.texts(css(".preview")) == ["… No. We will not pay it. Never. …"]
    tab.click("Settle it differently")
    expect overlap_sizes(tab) == ["5", "5"]
  })
}

test "a short turn that lies deep inside the one before can be printed once" {
  play(() => {
    team = team_that_filed([said(1, 60), said(21, 30)])
    tab = open_join(team)
    expect tab.is_visible("These turns don't seem to overlap, so words may be missing.")
    expect tab.texts(css(".stray-edge button")) == [move_start]
    tab.click(move_start)
    expect overlap_sizes(tab) == ["40", "0"]

    tab.type("Words of turn 2 in the overlap", "10")
    tab.press("tab")
    tab.click("Take all from turn 1")
    expect record_once_settled(team, tab) == [said(1, 60)]
  })
}

type Heard = Int where 3 <= it <= 40
type Missed = Int where 1 <= it <= 60

// Both reporters have the overlap's `head` and `tail`, and only one has what was said between them.
test "whatever one reporter missed, following the screen prints each word once" (
  head: Heard,
  missed: Missed,
  tail: Heard,
  lacking: Side,
  taken: Side,
) {
  set_time_limit(5m)
  (from, to) = (20 + head, 20 + head + missed)
  whole = List.filled_by(to + tail + 20, n => if n % 7 == 6 { "w{n}\n" } else { "w{n} " })
  with_gap = whole[..from] + whole[to..]
  (earlier, later) = if lacking is :earlier { (with_gap, whole) } else { (whole, with_gap) }
  expected = if taken is :earlier { earlier } else { later }

  play(() => {
    team = team_that_filed([earlier[..earlier.size - 20].join(""), later[20..].join("")])
    tab = open_join(team)
    take_all = "Take all from turn {if taken is :earlier { 1 } else { 2 }}"
    for press in [move_start, move_end, take_all] {
      if tab.is_visible(press) { tab.click(press) }
    }

    expect record_once_settled(team, tab).join("\n") == expected.join("").trim()
  })
}
