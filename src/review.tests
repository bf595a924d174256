import calls { Edit }
import test_tabs { css }
import server/scenarios { wait }
import ./desk { approve_turn, day, listed_turns, team_with_turns, type_turn }
import ./main { play }
import ./turns

with scenarios

test "an editor corrects a turn and approves it, and then nobody can change it" with test_tabs {
  play(() => {
    team = team_with_turns(1)
    type_turn(team, 1, "Oder.")
    tab = team.editor.open_tab("/desk/{day}/turns/1")
    tab.type("Transcript", "Order.")
    expect tab.is_disabled("Approve turn")
    tab.click("Save")
    tab.click("Approve turn")
    tab.click("Approve")
    expect tab.texts(css(".transcript")) == ["Order."] and not tab.is_visible("Save")

    for person in [copy team.ann, copy team.editor] {
      expect person.send(Server.turns.write(day, 1, Edit.of("Order.", "No."), :save)) fails e
        and e.message == "That turn has been approved, so it can't be changed."
    }

    expect team.editor.send(Server.review.send_back(day, 1, Seen.of("Order."), "Again")) fails e
      and e.message == "That turn has already been approved."
  })
}

test "a turn that's sent back shows the editor's note, and has to be filed again" with test_tabs {
  play(() => {
    team = team_with_turns(1)
    type_turn(team, 1, "Order.")
    tab = team.editor.open_tab("/desk/{day}/turns/1")
    tab.click("Send back")
    tab.type("What should they check?", "Who said this?")
    tab.click("Send")
    expect approve_turn(team, 1) fails e and e.message == "That turn hasn't been filed."

    anns = team.ann.open_tab("/desk")
    expect anns.texts(css(".my-turns .badge")) == ["Sent back"]
    anns.click("Turn 1")
    expect anns.has_text(css(".alert"), "Who said this?")
    anns.click("File turn")
    approve_turn(team, 1)
    expect team.ann.send(Server.desk.my_turns()).is_empty()
  })
}

test "an editor doesn't approve words that they haven't seen" with test_tabs {
  play(() => {
    team = team_with_turns(1)
    type_turn(team, 1, "The Ayes have it.")
    tab = team.editor.open_tab("/desk/{day}/turns/1")
    tab.click("Approve turn")
    type_turn(team, 1, "The Noes have it.")
    wait(2s)
    tab.click("Approve")
    expect tab.has_text(css("body"), "has changed since")
    expect team.editor.send(Server.review.approve(day, 1, Seen.of("The Ayes have it."))) fails e
      and e.code == "changed_elsewhere"
    expect listed_turns(team)[0].stage is :filed
  })
}

test "a reporter whose turn is approved as they type can still copy their words" with test_tabs {
  play(() => {
    team = team_with_turns(1)
    type_turn(team, 1, "Order.")
    tab = team.ann.open_tab("/desk/{day}/turns/1")
    tab.type("Transcript", "Order, I say.")
    approve_turn(team, 1)
    wait(2s)
    expect tab.texts(css(".transcript")) == ["Order."] and tab.screen().contains("Order, I say.")
  })
}

test "a reporter can't approve a turn" with test_tabs {
  play(() => {
    team = team_with_turns(1)
    type_turn(team, 1, "Order.")
    expect not team.ann.open_tab("/desk/{day}/turns/1").is_visible("Approve turn")
    expect team.ann.send(Server.review.approve(day, 1, Seen.of("Order."))) fails e
      and e.kind is :forbidden
  })
}
