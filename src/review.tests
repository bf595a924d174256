import calls { Edit }
import tasks
import test_tabs { css }
import server/scenarios { wait }
import ../share/membership { Label }
import ./account { signed_in }
import ./desk
import ./helpers {
  agreeing_turns, approve_turn, change_member, day, enter_three_members, listed_turns, next_day,
  released, team_that_approved, team_with_turns, type_turn,
}
import ./main { play }
import ./rota
import ./turns

with scenarios

test "an editor corrects a turn and approves it, and then nobody can change it" with test_tabs {
  play(() => {
    team = team_with_turns(1)
    type_turn(team, 1, "Oder.")
    tab = team.editor.open_tab("/desk/{day}/turns/1")
    tab.type("Transcript", "Order.")
    expect tab.is_disabled("Approve turn")
    tab.click("Save")
    tab.click("Approve turn")
    tab.click("Approve")
    expect tab.texts(css(".transcript")) == ["Order."] and not tab.is_visible("Save")

    for person in [copy team.ann, copy team.editor] {
      expect person.send(Server.turns.write(day, 1, Edit.of("Order.", "No."), :save)) fails e
        and e.message == "That turn has been approved, so it can't be changed."
    }

    expect team.editor.send(Server.review.send_back(day, 1, Seen.of("Order."), "Again")) fails e
      and e.message == "That turn has already been approved."
  })
}

test "a turn that's sent back shows the editor's note, and has to be filed again" with test_tabs {
  play(() => {
    team = team_with_turns(1)
    type_turn(team, 1, "Order.")
    tab = team.editor.open_tab("/desk/{day}/turns/1")
    tab.click("Send back")
    tab.type("What should they check?", "Who said this?")
    tab.click("Send")
    expect approve_turn(team, 1) fails e and e.message == "That turn hasn't been filed."

    anns = team.ann.open_tab("/desk")
    expect anns.texts(css(".my-turns .badge")) == ["Sent back"]
    anns.click("Turn 1")
    expect anns.has_text(css(".alert"), "Who said this?")
    anns.click("File turn")
    approve_turn(team, 1)
    expect team.ann.send(Server.desk.my_turns()).is_empty()
  })
}

test "a send-back note is for the turn's present reporter, editors and admins" with test_tabs {
  play(() => {
    (team, note) = (team_with_turns(1), "Check the figures.")
    type_turn(team, 1, "It cost fifty million.")
    team.editor.send(Server.review.send_back(day, 1, Seen.of("It cost fifty million."), note))
    expect team.bo.send(Server.desk.board(day)).turns[0].stage is :sent_back
    type_turn(team, 1, "It cost fifteen million.")

    path = "/desk/{day}/turns/1"
    (anns, bos) = (team.ann.open_tab(path), team.bo.open_tab(path))
    for tab in [team.editor.open_tab(path), signed_in("admin").open_tab(path), copy anns] {
      expect tab.has_text(css(".alert"), note)
    }

    expect bos.is_visible("It cost fifteen million.") and not bos.screen().contains(note)
    expect team.bo.send(Server.turns.get(day, 1)).note is none

    _ = team.editor.send(Server.rota.reassign(day, 1, Edit.of(team.ann_id, team.bo_id)))
    wait(2s)
    expect bos.has_text(css(".alert"), note)
    expect anns.is_visible("It cost fifteen million.") and not anns.screen().contains(note)
    expect team.ann.send(Server.turns.get(day, 1)).note is none
  })
}

test "an editor doesn't approve words that they haven't seen" with test_tabs {
  play(() => {
    team = team_with_turns(1)
    type_turn(team, 1, "The Ayes have it.")
    tab = team.editor.open_tab("/desk/{day}/turns/1")
    tab.click("Approve turn")
    type_turn(team, 1, "The Noes have it.")
    wait(2s)
    tab.click("Approve")
    expect tab.has_text(css("body"), "has changed since")
    expect team.editor.send(Server.review.approve(day, 1, Seen.of("The Ayes have it."))) fails e
      and e.code == "changed_elsewhere"
    expect listed_turns(team)[0].stage is :filed
  })
}

test "a reporter whose turn is approved as they type can still copy their words" with test_tabs {
  play(() => {
    team = team_with_turns(1)
    type_turn(team, 1, "Order.")
    tab = team.ann.open_tab("/desk/{day}/turns/1")
    tab.type("Transcript", "Order, I say.")
    approve_turn(team, 1)
    wait(2s)
    expect tab.texts(css(".transcript")) == ["Order."] and tab.screen().contains("Order, I say.")
  })
}

test "a reporter can't approve a turn" with test_tabs {
  play(() => {
    team = team_with_turns(1)
    type_turn(team, 1, "Order.")
    expect not team.ann.open_tab("/desk/{day}/turns/1").is_visible("Approve turn")
    expect team.ann.send(Server.review.approve(day, 1, Seen.of("Order."))) fails e
      and e.kind is :forbidden
  })
}

// ## At the same time

test "of a reporter's change and an approval that race, exactly one wins" {
  play(() => {
    team = team_with_turns(1)
    type_turn(team, 1, "Aye.")
    simulate(only: [], () => {
      replies = tasks.map_index(2, i => if i == 0 {
        team.ann.post_call(Server.turns.write(day, 1, Edit.of("Aye.", "No."), :save))
      } else {
        team.editor.post_call(Server.review.approve(day, 1, Seen.of("Aye.")))
      })

      turn = team.ann.send(Server.turns.get(day, 1))
      expect replies.count(reply => reply.status() == 200) == 1
      expect (turn.text, turn.stage)
        == if replies[0].status() == 200 { ("No.", :filed) } else { ("Aye.", :stitched) }
    })
  })
}

const first_three: List<Text> = [
  "# Ferries",
  "The Speaker: Order.",
  "Ms Okafor: I beg to move that fares be cut.",
]

test "turns that are all approved twice at once are stitched once, in order" {
  play(() => {
    team = team_that_approved(0)
    simulate(only: [], () => {
      replies = tasks.map_index(6, i => {
        team.editor.post_call(
          Server.review.approve(day, 3 - i % 3, Seen.of(agreeing_turns[2 - i % 3]))
        )
      })

      expect replies.count(reply => reply.status() == 200) == 3 and released() == first_three
    })
  })
}

test "an approval releases its paragraphs once, even if the server crashes or its disk fails" {
  set_time_limit(120s)
  play(() => {
    same_call = team_that_approved(2).editor.with_header("idempotency-key", "third")
    approval = Server.review.approve(day, 3, Seen.of(agreeing_turns[2]))
    _ = simulate(() => same_call.post_call(approval))
    same_call.send(approval)
    expect released() == first_three
  })
}

test "a turn's screen lists its unknown speakers, and an approval asks about them" with test_tabs {
  play(() => {
    team = team_with_turns(1)
    _ = enter_three_members(team)
    anns = team.ann.open_tab("/desk/{day}/turns/1")
    anns.type("Transcript", "Ms Okafor: No.\nMs Okafo: Never.\nNot once.")
    expect anns.count(css(".unknown-speakers")) == 0
    anns.click("Save")
    expect anns.texts(css(".unknown-speakers b")) == ["Ms Okafo"]
    anns.click("File turn")

    tab = team.editor.open_tab("/desk/{day}/turns/1")
    tab.click("Approve turn")
    expect tab.is_visible("Approve turn 1 with 1 unknown speaker?")
    expect tab.has_text(css("dialog"), "No member has the label “Ms Okafo” on this day.")
    tab.click("Cancel")
    expect listed_turns(team)[0].stage is :filed
    tab.click("Approve turn")
    tab.click("Approve anyway")
    expect listed_turns(team)[0].stage is :stitched
  })
}

test "while the roll is empty, a turn's screen marks nothing and asks as usual" with test_tabs {
  play(() => {
    team = team_with_turns(1)
    type_turn(team, 1, "Ms Okafor: No.\nMs Okafo: Never.\nNot once.")
    tab = team.editor.open_tab("/desk/{day}/turns/1")
    expect tab.count(css(".unknown-speakers")) == 0
    tab.click("Approve turn")
    expect tab.is_visible("Approve turn 1?")
    tab.click("Approve")
    expect listed_turns(team)[0].stage is :stitched
  })
}

test "a label is unknown on a day that nobody has it" {
  play(() => {
    team = team_with_turns(1)
    reyes = enter_three_members(team).reyes
    type_turn(team, 1, "The Speaker: Order.\nthe clerk: Ayes 3.")
    expect team.ann.send(Server.turns.get(day, 1)).unknown_speakers == []
    change_member(team, reyes, it => { it.labels = [Label { text: "the clerk", first: next_day }] })
    expect team.ann.send(Server.turns.get(day, 1)).unknown_speakers == ["The Speaker", "the clerk"]
  })
}
