import test_tabs { css }
import server/scenarios { anonymous, wait }
import ./helpers { day, listed_turns, team_with_turns, type_turn }
import ./main { play }

with scenarios

test "a reporter finds their turn, saves a draft and files it" with test_tabs {
  play(() => {
    team = team_with_turns(3)
    tab = team.ann.open_tab("/desk")
    expect tab.texts(css(".my-turns a")) == ["Turn 1", "Turn 3"]
    expect tab.texts(css(".my-turns small")) == ["Mar 1, 2:30 PM", "Mar 1, 2:40 PM"]
    tab.click("Turn 3")
    tab.click("File turn")
    expect tab.has_text(css("main"), "A filed turn can't be empty.")

    tab.type("Transcript", "Order.\nThe Ayes have it.")
    expect tab.texts(css(".tally")) == ["5 words, not saved yet"]
    tab.press_in("Transcript", "ctrl+s")
    expect tab.texts(css(".tally")) == ["5 words"] and listed_turns(team)[2].stage is :awaited
    tab.click("File turn")
    expect listed_turns(team).map(turn => (turn.stage, turn.word_count))
      == [(:awaited, 0), (:awaited, 0), (:filed, 5)]
  })
}

test "unsaved typing outlasts a reload, and is filed whatever the network does" with test_tabs {
  play(() => {
    team = team_with_turns(1)
    tab = team.ann.open_tab("/desk/{day}/turns/1")
    tab.type("Transcript", "Order.")
    tab.reload()
    tab.set_network(each(:lost_request(1), :lost_reply(1), :repeat(5s)))
    tab.click("File turn")
    wait(45s)
    expect tab.is_visible("Filed") and team.bo.send(Server.turns.get(day, 1)).text == "Order."
  })
}

test "a colleague can read a turn once it's filed, and can never change it" with test_tabs {
  play(() => {
    team = team_with_turns(1)
    type_turn(team, 1, "Order.", step: :save)
    expect team.bo.open_tab("/desk/{day}/turns/1")
      .is_visible("Its reporter hasn't filed that turn yet.")
    type_turn(team, 1, "Order.")
    tab = team.bo.open_tab("/desk/{day}/turns/1")
    expect tab.is_visible("Order.") and not tab.is_visible("Save")

    meddling = Server.turns.write(day, 1, Edit.of("Order.", "Disorder."), :save)
    expect team.bo.send(meddling) fails e and e.message == "That turn is another reporter's."
    expect anonymous().send(meddling) fails e and e.kind is :signed_out
    expect anonymous().send(Server.turns.get(day, 1)) fails e and e.kind is :signed_out
  })
}

test "a reporter doesn't overwrite an editor's correction unawares" with test_tabs {
  play(() => {
    team = team_with_turns(1)
    type_turn(team, 1, "Oder.")
    tab = team.ann.open_tab("/desk/{day}/turns/1")
    tab.type("Transcript", "Oder, oder.")
    _ = team.editor.send(Server.turns.write(day, 1, Edit.of("Oder.", "Order."), :save))
    wait(2s)
    tab.click("Save")
    expect tab.is_visible("Keep mine") and team.ann.send(Server.turns.get(day, 1)).text == "Order."
  })
}

test "a turn that's handed over takes its text along, and is closed to its first reporter"
    with test_tabs {
  play(() => {
    team = team_with_turns(1)
    type_turn(team, 1, "Order.", step: :save)
    anns = team.ann.open_tab("/desk/{day}/turns/1")
    anns.type("Transcript", "Order, I say.")
    tab = team.editor.open_tab("/desk/{day}/turns/1")
    tab.type("Reporter", "bo")
    tab.click("Hand over")
    wait(2s)
    expect not anns.is_visible("Save") and anns.screen().contains("Order, I say.")

    finishing = Server.turns.write(day, 1, Edit.of("Order.", "Order, order."), :file)
    expect team.ann.send(finishing) fails e and e.message == "That turn is another reporter's."
    expect team.bo.send(finishing) == "Order, order."
  })
}
