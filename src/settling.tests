import test_tabs { css }
import server/scenarios { kill, start, wait }
import ./helpers {
  Team, approve_turn, change_member, cheering, day, enter_three_members, finish, from_half_past_two,
  open_join, record_once_settled, released, reopen_for_a_turn, ruling_on, settle_join, speeches_of,
  team_that_filed, team_with_turns, type_turn, versions_at,
}
import ./main { play }
import ./roll
import ./rota
import ./sittings

with scenarios

// Turns 1 and 2 overlap by eight words, and differ on two of them.
fn team_in_dispute() -> Team {
  team = team_with_turns(3)
  type_turn(team, 1, "Order.\nMr Lind: So far the pier has cost us fifteen million pounds")
  type_turn(team, 2, "the peer has cost us fifty million pounds in all.\n{cheering}")
  team
}

const right_wording = "the pier has cost us fifty million pounds"

test "a settlement releases what was waiting for it, and is then final" {
  play(() => {
    team = team_in_dispute()
    for number in 1..=2 { approve_turn(team, number) }
    expect released() == []
    settle_join(team, 2, 8, right_wording)
    expect released() == ["Order.", "Mr Lind: So far {right_wording} in all."]
    expect settle_join(team, 2, 8, "nothing") fails e
      and e.message == "That join is already in the record."
  })
}

test "a reporter's change to a settled overlap puts it back in dispute" {
  play(() => {
    team = team_in_dispute()
    settle_join(team, 2, 8, right_wording)
    type_turn(team, 2, "the pier has cost us sixty million pounds in all.\nI give way.")
    for number in 1..=2 { approve_turn(team, number) }
    expect team.editor.send(Server.settling.get(day, 2)).dispute == :outdated
    expect released() == []
  })
}

test "a settlement is refused if a turn has changed, or another editor got there first" {
  play(() => {
    team = team_in_dispute()
    late = Server.settling.settle(day, 2, versions_at(team, 2), ruling_on(8, "late"))
    if each(true, false) {
      settle_join(team, 2, 8, right_wording)
    } else {
      type_turn(team, 2, "Aye.")
    }

    expect team.editor.send(late) fails e and e.code == "changed_elsewhere"
  })
}

test "only an editor settles, and only an overlap that two filed turns have" {
  play(() => {
    team = team_in_dispute()
    expect team.ann.send(
      Server.settling.settle(day, 2, versions_at(team, 2), ruling_on(8, "mine"))
    ) fails e and e.kind is :forbidden
    expect settle_join(team, 2, 99, "") fails e
      and e.message == "An overlap can't be longer than its turn."
    for number in [Int.min_value(), 1, 3, 4] {
      expect versions_at(team, number) fails e and e.message == not_filed
    }
  })
}

test "a settlement can't reach back to words that may be public" {
  play(() => {
    team = team_that_filed(["Order.\n{"aye ".repeat(300)}", "no ".repeat(302)])
    expect settle_join(team, 2, 301, "maybe") fails e
      and e.message.contains("only the last 300 words of turn 1")
    settle_join(team, 2, 300, "maybe")
  })
}

test "a settlement can't add more than a turn's length" {
  play(() => {
    team = team_in_dispute()
    expect settle_join(team, 2, 8, "x".repeat(20_001)) fails e
      and e.message == "That wording is too long."
    settle_join(team, 2, 8, "x".repeat(20_000))
  })
}

test "two joins can't both replace the same words of a short turn" {
  play(() => {
    team = team_that_filed(["So a b c d e", "a b c d e f", "c d x f g\n{cheering}"])
    settle_join(team, 3, 4, "c d x f")
    for number in 1..=3 { approve_turn(team, number) }
    expect team.editor.send(Server.settling.get(day, 3)).dispute == :out_of_reach
    settle_join(team, 3, 4, "c d e f")
    expect released() == ["So a b c d e f g"]
  })
}

// Turn 2 is so short that both of its overlaps have its `x`, which is settled as `e`.
fn team_with_a_shared_word(last_turn: Str) -> Team {
  team = team_that_filed(["a b c d e f g h", "c d x f g h i", last_turn])
  settle_join(team, 2, 6, "c d e f g h")
  for number in 1..=3 { approve_turn(team, number) }
  team
}

test "a join isn't agreed on a word that the join before it has replaced" {
  play(() => {
    team = team_with_a_shared_word("d x f g h i j")
    expect team.editor.send(Server.settling.get(day, 3)).dispute == :differs
    expect team.editor.send(Server.sittings.close(day)) fails _

    // Nor can an editor be told that the record will have that word.
    expect settle_join(team, 3, 6, "d x f g h i") fails e
      and e.message.contains("only the last 1 word of turn 2")
    settle_join(team, 3, 6, "d e f g h i")
    team.editor.send(Server.sittings.close(day))
    expect released() == ["a b c d e f g h i j"]
  })
}

test "a join is agreed on a word that the join before it has put right" {
  play(() => {
    team = team_with_a_shared_word("d e f g h i j")
    expect team.editor.send(Server.settling.get(day, 3)).stage is :agreed
    team.editor.send(Server.sittings.close(day))
    expect released() == ["a b c d e f g h i j"]
  })
}

test "a settlement is disputed again if the join before it then rewords its overlap" {
  play(() => {
    team = team_that_filed(["a b c d e f g h", "c d x f g h i", "d x f g h y j"])
    late = Server.settling.settle(day, 3, versions_at(team, 3), ruling_on(6, "d x f g h i"))
    is_in_time = each(true, false)
    if is_in_time { team.editor.send(late) }
    settle_join(team, 2, 6, "c d e f g h")
    expect team.editor.send(late) fails e and e.code == "changed_elsewhere"
    for number in 1..=3 { approve_turn(team, number) }
    expect team.editor.send(Server.settling.get(day, 3)).dispute
      == if is_in_time { :outdated } else { :differs }
  })
}

// ## Through the page

test "an editor sees the earlier turn as the join before it was settled" with test_tabs {
  play(() => {
    tab = open_join(team_with_a_shared_word("d x f g h i j"), 3)
    expect tab.texts(css(".reading")) == ["1e", "1x"]
    expect tab.texts(css(".version .muted")) == ["bo, as reworded at the join before", "ann"]
    tab.click("Take all from turn 2")
    expect tab.texts(css(".preview")) == ["… c d e f g h i j …"]
    tab.click("Settle join")
    expect tab.is_visible("Settled")
  })
}

test "an editor sees both versions, and takes a reading from each" with test_tabs {
  play(() => {
    team = team_in_dispute()
    for number in 1..=2 { approve_turn(team, number) }
    tab = open_join(team)
    expect tab.texts(css(".earlier .passage"))
      == ["… Order. ¶ Mr Lind: So far the 1pier has cost us 2fifteen million pounds"]
    expect tab.texts(css(".later .reading")) == ["1peer", "2fifty"]
    expect tab.texts(css(".version .muted")) == ["ann", "bo"]

    tab.click("Difference 2: fifty")
    expect tab.is_disabled("Settle join")
      and tab.is_visible("Choose a reading above for 1 difference.")
    tab.click("Difference 1: pier")
    expect tab.has_text(css(".preview"), "So far {right_wording} in all. ¶ Hear!")
    tab.set_network(each(:ok, :lost_reply(1)))
    tab.click("Settle join")
    wait(45s)
    expect tab.is_visible("Settled") and not tab.is_visible("Settle it differently")
    expect tab.has_text(css(".preview"), "So far {right_wording} in all.")
    expect released() == ["Order.", "Mr Lind: So far {right_wording} in all."]
  })
}

test "where turns don't overlap, an editor breaks, runs on, or supplies what's missing"
    with test_tabs {
  play(() => {
    team = team_that_filed(["The Ayes", "have it.\n{cheering}"])
    for number in 1..=2 { approve_turn(team, number) }
    tab = open_join(team)
    expected = each("The Ayes|have it.", "The Ayes have it.", "The Ayes clearly have it.")
    if expected == "The Ayes have it." { tab.click("Turn 2 starts a new paragraph") }
    if expected.contains("clearly") {
      tab.click("Reword by hand")
      tab.type("Wording of the overlap", "clearly")
    }

    tab.click("Settle join")
    expect released().join("|") == expected
  })
}

test "an editor overrules an agreed overlap that was really said twice" with test_tabs {
  play(() => {
    team = team_that_filed(["No. We will not pay it.", "We will not pay it. Never.\n{cheering}"])
    tab = open_join(team)
    expect tab.is_visible("Agreed")
      and tab.has_text(css(".preview"), "No. We will not pay it. Never.")
    tab.click("Settle it differently")
    for number in 1..=2 { tab.type("Words of turn {number} in the overlap", "0") }
    tab.press("tab")
    tab.click("Settle join")
    for number in 1..=2 { approve_turn(team, number) }
    expect released() == ["No. We will not pay it.", "We will not pay it. Never."]
  })
}

fn roll_call(first: Int, last: Int) -> List<Text> {
  List.filled_by(last - first + 1, i => "Mr Member{first + i}: Aye.")
}

test "a roll call keeps every vote, though its lines all look alike" with test_tabs {
  play(() => {
    team = team_that_filed([roll_call(1, 60).join("\n"), roll_call(56, 120).join("\n")])
    tab = open_join(team)
    expect tab.count(css(".reading")) == 0
    expect tab.is_visible("Words are repeated here, so the turns line up in more than one way.")
    expect record_once_settled(team, tab) == roll_call(1, 120)
  })
}

test "an overlap's size that's out of range is taken as the nearest that isn't" with test_tabs {
  play(() => {
    tab = open_join(team_in_dispute())
    (typed, taken) = each(("-1", "0"), ("99", "14"))
    tab.type("Words of turn 1 in the overlap", typed)
    tab.press("tab")
    expect tab.value("Words of turn 1 in the overlap") == taken
  })
}

test "an editor's choices are dropped when a reporter changes the words, and a reporter has none"
    with test_tabs {
  play(() => {
    team = team_in_dispute()
    tab = open_join(team)
    tab.click("Take all from turn 2")
    expect tab.has_text(css(".preview"), "So far the peer has cost us fifty million pounds in all.")
    type_turn(team, 2, "has cost us sixty million pounds in all.")
    wait(2s)
    expect tab.is_visible("Difference 1: sixty") and tab.is_disabled("Settle join")

    anns = team.ann.open_tab("/desk/{day}/joins/2")
    expect anns.is_disabled("Difference 1: sixty") and not anns.is_visible("Settle join")
  })
}

test "an open join shows another editor's new overlap, though the wording is the same"
    with test_tabs {
  play(() => {
    team = team_that_filed(["So we go on and on", "on and on for ever."])
    settle_join(team, 2, 0, "")
    tab = open_join(team)
    expect tab.texts(css(".preview")) == ["… So we go on and on on and on for ever. …"]

    ruling = Ruling { overlap: Overlap { ending: 0, opening: 3 }, wording: "" }
    team.editor.send(Server.settling.settle(day, 2, versions_at(team, 2), ruling))
    wait(2s)
    expect tab.texts(css(".preview")) == ["… So we go on and on for ever. …"]
  })
}

test "the first join after a close shows the paragraph break that the record will have"
    with test_tabs {
  play(() => {
    team = team_with_turns(1)
    type_turn(team, 1, "So I declare that the Ayes")
    approve_turn(team, 1)
    reopen_for_a_turn(team, 2)
    type_turn(team, 2, each("have it.", "I declare that the Ayes have it."))

    tab = open_join(team)
    expect tab.texts(css(".preview")) == ["… So I declare that the Ayes ¶ have it. …"]
    expect not tab.is_visible("Turn 2 starts a new paragraph")
    if tab.is_visible("Settle join") { tab.click("Settle join") }
    finish(team)
    expect released() == ["So I declare that the Ayes", "have it."]
  })
}

test "the first join after a close still shows its break once it's stitched" with test_tabs {
  play(() => {
    team = team_with_turns(1)
    type_turn(team, 1, "So I declare that the Ayes")
    approve_turn(team, 1)
    reopen_for_a_turn(team, 2)
    type_turn(team, 2, "I declare that the Ayes have it.")

    tab = open_join(team)
    for step in ["filed", "approved", "closed", "restarted"] {
      if step == "approved" { approve_turn(team, 2) }
      if step == "closed" { team.editor.send(Server.sittings.close(day)) }
      if step == "restarted" {
        kill()
        start([])
      }

      tab.reload()
      expect tab.is_visible("Agreed")
      expect (step, tab.texts(css(".preview")).join(""))
        == (step, "… So I declare that the Ayes ¶ have it. …")
    }

    expect released() == ["So I declare that the Ayes", "have it."]
  })
}

type Extent = Int where 0 <= it <= 7
type Source = earlier | later | nothing | new_line
data Decision { ending: Extent, opening: Extent, source: Source }

// The turns are so short that the preview has all of both.
test "whatever is settled while a join is open, its preview is what the record gets, and stays so" (
  first: Decision,
  others: List<Decision>,
  is_reopened: Bool,
) with test_tabs {
  set_time_limit(5m)
  play(() => {
    team = team_with_turns(1)
    type_turn(team, 1, "a b\nc d e f")
    approve_turn(team, 1)
    if is_reopened {
      team.editor.send(Server.sittings.close(day))
      team.editor.send(Server.sittings.reopen(day))
    }

    team.editor.send(Server.rota.extend(day, 2, [team.bo_id], from_half_past_two(1)))
    type_turn(team, 2, "c d x f\ng h")
    settle_join(team, 2, 0, "")
    tab = open_join(team)
    for decision in [first] + others.first_items(3) {
      seen = versions_at(team, 2)
      wording = words.to_text(match decision.source {
        :earlier => seen.value.earlier.last_items(decision.ending).list()
        :later => seen.value.later.first_items(decision.opening).list()
        :nothing => []
        :new_line => ["\n"]
      })

      overlap = Overlap { ending: decision.ending, opening: decision.opening }
      team.editor.send(Server.settling.settle(day, 2, seen, Ruling { overlap, wording })) catch e {
        expect is_reopened and e.message.contains("only the last 0 words")
      }

      wait(2s)
    }

    preview = tab.texts(css(".preview")).join("").replace("…", "")
    finish(team)
    wait(2s)
    expect tab.texts(css(".preview")).join("").replace("…", "") == preview
    expect released()
      == preview.split_text("¶").list().map(it => Text(it.trim())).filter(it => not it.is_empty())
  })
}

test "a turn's screen shows each of its joins, and leads to it" with test_tabs {
  play(() => {
    tab = team_in_dispute().bo.open_tab("/desk/{day}/turns/2")
    expect tab.is_visible("bo, from 2:35 PM")
    expect tab.texts(css(".joins li > *"))
      == ["Join with turn 1", "Disputed", "Join with turn 3", "Waiting"]
    tab.click("Disputed")
    tab.click("Open turn 1")
    expect tab.texts(css(".joins li > *")) == ["Join with turn 2", "Disputed"]
  })
}

fn team_that_misheard_a_name() -> Team {
  team_that_filed([
    "Ms Okafor: It will be met from the budget.\nMr Lind: Who is to pay",
    "be met from the budget.\nMr Lund: Who is to pay for it?",
  ])
}

test "a join's screen lists the unknown speakers in the wording that's chosen" with test_tabs {
  play(() => {
    team = team_that_misheard_a_name()
    lind = enter_three_members(team).lind
    tab = open_join(team)
    tab.click("Take all from turn 2")
    expect tab.texts(css(".unknown-speakers b")) == ["Mr Lund"]
    tab.click("Take all from turn 1")
    expect tab.count(css(".unknown-speakers")) == 0

    tab.click("Settle join")
    finish(team)
    expect speeches_of(lind) == [[2]] and released()[1] == "Mr Lind: Who is to pay for it?"
  })
}

test "an unknown speaker doesn't stop a settlement, and needs a roll to be listed" with test_tabs {
  play(() => {
    team = team_that_misheard_a_name()
    tab = open_join(team)
    tab.click("Take all from turn 2")
    expect tab.count(css(".unknown-speakers")) == 0

    team.editor.send(Server.roll.paste("Per Lind; Harbor; Mr Lind"))
    wait(2s)
    tab.click("Reword by hand")
    tab.type("Wording of the overlap", "be met from the budget.\nMr Lint: Who is to pay")
    expect tab.texts(css(".unknown-speakers b")) == ["Mr Lint"]
    tab.click("Settle join")
    expect tab.has_text(css("h1"), "Settled")
      and tab.texts(css(".unknown-speakers b")) == ["Mr Lint"]
  })
}

test "a join's screen lists a slip in a label, and a label that has left the roll" with test_tabs {
  play(() => {
    team = team_that_misheard_a_name()
    okafor = enter_three_members(team).okafor
    tab = open_join(team)
    tab.click("Reword by hand")
    tab.type("Wording of the overlap", "be met.\nMs Okafor:No.\nmr lint:Who is to pay")
    expect tab.texts(css(".unknown-speakers b")) == ["mr lint"]
    change_member(team, okafor, it => { it.labels[0].text = "Dr Ada Okafor" })
    wait(2s)
    expect tab.texts(css(".unknown-speakers b")) == ["Ms Okafor", "mr lint"]
  })
}
