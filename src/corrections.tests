import calls { Seen }
import tasks
import test_tabs { css }
import server/scenarios { kill, start, wait }
import ./helpers {
  Team, change_member, day, enter_three_members, entry_of, ferry_debate, public_list,
  public_paragraphs, released, speeches_of, team_that_approved, team_that_finished,
}
import ./main { play }
import ./roll
import ./turns

with scenarios

test "a later correction goes under its paragraph, which keeps its words" with test_tabs {
  play(() => {
    team = team_that_approved(3)
    wait(25h)
    tab = team.editor.open_tab("/record/{day}#p2")
    tab.click("Add a correction")
    tab.type("What should it have said?", "This was the Deputy Speaker.")
    tab.set_network(:lost_reply(1))
    tab.click("Publish")
    wait(45s)

    reader = team.ann.open_tab("/record/{day}#p2")
    expect reader.texts(css("#p2 .words")) == ["The Speaker: Order."]
    expect reader.texts(css("#p2 .correction"))
      == ["Correction, Mar 2, 2027: This was the Deputy Speaker."]
    expect reader.count(css(".correction")) == 1 and not reader.is_visible("Add a correction")
  })
}

test "only an editor corrects, and only what has been released" {
  play(() => {
    team = team_that_approved(3)
    expect team.ann.send(Server.corrections.publish(day, 2, "No.")) fails e and e.kind is :forbidden
    expect team.editor.send(Server.corrections.publish(day, 4, "No.")) fails e
      and e.message == "That paragraph hasn't been released."
  })
}

fn credit(team: Team, number: Int, member_id: Str) {
  team.editor.send(Server.corrections.publish(day, number, "Misattributed.", member_id))
}

fn names_under(number: Int) -> List<Text?> {
  public_paragraphs()[number - 1].corrections.map(it => it.spoken_by)
}

test "a correction that names a member begins their speech, and the latest such one wins" {
  play(() => {
    team = team_that_finished(ferry_debate)
    (ids, words) = (enter_three_members(team), released())
    credit(team, 6, ids.lind)
    expect speeches_of(ids.okafor) == [[3, 5]] and speeches_of(ids.lind) == [[6], [7]]

    change_member(team, ids.lind, it => { it.name = "Per Lindqvist" })
    expect public_list()[2] == "Per Lindqvist, Harbor, 2" and names_under(6) == ["Per Lind"]

    credit(team, 6, ids.okafor)
    team.editor.send(Server.corrections.publish(day, 6, "She said it twice."))
    kill()
    start([])
    expect speeches_of(ids.okafor) == [[3, 5], [6]] and speeches_of(ids.lind) == [[7]]
    expect names_under(6) == ["Per Lind", "Ada Okafor", none]
    expect released() == words and words[5] == "Who is to pay?"
    expect team.editor.send(Server.roll.remove(Seen.of(entry_of(team, ids.lind)))) fails e
      and e.message == "Per Lindqvist can't be removed, since a correction names them."
  })
}

test "a correction outranks a label, and can credit text that's outside any speech" {
  play(() => {
    team = team_that_finished(ferry_debate)
    ids = enter_three_members(team)
    for number in [2, 7, 9, 9] { credit(team, number, ids.lind) }
    expect speeches_of(ids.lind) == [[2], [7], [9]]
    expect public_list() == ["Ada Okafor, Isles, 1", "Per Lind, Harbor, 3"]
  })
}

test "a colon after a sentence's first word ends a speech, and a correction gives the rest back" {
  play(() => {
    team = team_that_finished([
      "Ms Okafor: I have three points.\nFirst: fares have doubled.\nThey must fall.",
    ])
    okafor = enter_three_members(team).okafor
    expect team.ann.send(Server.turns.get(day, 1)).unknown_speakers == ["First"]
    expect speeches_of(okafor) == [[1]]
    credit(team, 2, okafor)
    expect speeches_of(okafor) == [[1], [2, 3]]
  })
}

test "a correction names only a member on the roll, and not on a heading or an event" {
  play(() => {
    team = team_that_finished(ferry_debate)
    lind = enter_three_members(team).lind
    for number in [1, 4] {
      expect credit(team, number, lind) fails e
        and e.message == "A correction on a heading or an event can't name a member."
      team.editor.send(Server.corrections.publish(day, number, "Misheard."))
      expect names_under(number) == [none]
    }

    expect credit(team, 6, "nobody") fails e and e.message == "That member isn't on the roll."
  })
}

test "of a member's removal and a correction that names them, exactly one wins a race" {
  play(() => {
    team = team_that_finished(ferry_debate)
    lind = entry_of(team, enter_three_members(team).lind)
    simulate(only: [], () => {
      replies = tasks.map_index(2, i => if i == 0 {
        team.editor.post_call(Server.roll.remove(Seen.of(lind)))
      } else {
        team.editor.post_call(Server.corrections.publish(day, 6, "Misattributed.", lind.id))
      })

      is_removed = replies[0].status() == 200
      expect replies.map(it => it.status()).sorted() == [200, 400]
      expect (names_under(6).size, public_list().size) == if is_removed { (0, 2) } else { (1, 3) }
    })
  })
}

test "an editor picks who really spoke, whose name then has the speech's link" with test_tabs {
  set_time_limit(120s)  // The list of members to pick from needs Chromium.
  play(() => {
    team = team_that_finished(ferry_debate)
    ids = enter_three_members(team)
    team.editor.send(Server.roll.paste("Per Lind; Hills; Dr Lind"))
    tab = team.editor.open_tab("/record/{day}#p3")
    for name in ["Joy Reyes", "Per Lind (Mr Lind)", ""] {
      tab.click("Add a correction")
      tab.type("What should it have said?", "See the tape.")
      tab.type("Who really spoke?", name)
      tab.click("Publish")
    }

    expect tab.count(css("#p3 .correction")) == 3
    expect tab.texts(css("#p3 .credit")) == ["Spoken by Joy Reyes", "Spoken by Per Lind"]
    expect tab.texts(css("#p3 a.member")) == ["Per Lind"]
    tab.click("Per Lind")
    expect tab.address() == "/members/{ids.lind}" and tab.count(css(".correction")) == 3
    expect tab.texts(css(".margin-number")) == ["3", "5", "6", "7"]

    tab.visit("/record/{day}#p4")
    tab.click("Add a correction")
    expect not tab.is_visible("Who really spoke?")
  })
}
