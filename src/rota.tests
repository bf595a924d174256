import calls { Edit, Seen }
import test_tabs { css }
import server/scenarios
import ./helpers { day, from_half_past_two, listed_turns, settle_join, team_with_turns, type_turn }
import ./main { play }
import ./people
import ./review

with scenarios

test "reporters take turns in rotation, and an editor can hand one over" {
  play(() => {
    team = team_with_turns(3)
    expect listed_turns(team).map(turn => "{turn.number} {turn.reporter} {turn.starts.minute}")
      == ["1 ann 30", "2 bo 35", "3 ann 40"]
    _ = team.editor.send(Server.rota.reassign(day, 3, Edit.of(team.ann_id, team.bo_id)))
    expect listed_turns(team).map(turn => turn.reporter) == ["ann", "bo", "bo"]
  })
}

test "a rota that has changed isn't extended or shortened from a screen that's behind" {
  play(() => {
    team = team_with_turns(3)
    extend = Server.rota.extend(day, 4, [team.bo_id], from_half_past_two(2))
    team.editor.send(extend)
    expect team.editor.send(extend) fails e and e.message == rota_has_changed
    expect team.editor.send(Server.rota.shorten(day, 2, 3)) fails e
      and e.message == rota_has_changed
    team.editor.send(Server.rota.shorten(day, 3, 5))
    expect listed_turns(team).map(turn => turn.number) == [1, 2]
  })
}

test "a turn that has text isn't removed" {
  play(() => {
    team = team_with_turns(3)
    type_turn(team, 3, "Order.", step: :save)
    expect team.editor.send(Server.rota.shorten(day, 2, 3)) fails e
      and e.message == "Turn 3 has text in it, so it can't be removed."
    expect listed_turns(team).size == 3
  })
}

test "a turn that takes a removed turn's number doesn't inherit its settlement" {
  play(() => {
    team = team_with_turns(2)
    type_turn(team, 1, "So a b c d e")
    type_turn(team, 2, "a b x d e f")
    settle_join(team, 2, 5, "a b x d e")
    team.editor.send(Server.review.send_back(day, 2, Seen.of("a b x d e f"), "Wrong day."))
    type_turn(team, 2, "", step: :save)
    team.editor.send(Server.rota.shorten(day, 2, 2))

    team.editor.send(Server.rota.extend(day, 2, [team.bo_id], from_half_past_two(1)))
    type_turn(team, 2, "a b c d e g")
    expect listed_turns(team)[1].join is :agreed
  })
}

test "a turn can't go to nobody, or to someone who has left" {
  play(() => {
    team = team_with_turns(1)
    team.editor.send(Server.people.set_disabled(team.bo_id, true))
    expect team.editor.send(Server.rota.reporters()).map(it => it.name) == ["Admin", "ann", "ed"]
    expect team.editor.send(Server.rota.extend(day, 2, [], from_half_past_two(1))) fails e
      and e.message == "Choose at least one reporter."
    expect team.editor.send(Server.rota.extend(day, 2, ["nobody"], from_half_past_two(1))) fails e
      and e.message == "That reporter is no longer on the desk."
    expect team.editor.send(Server.rota.reassign(day, 1, Edit.of(team.ann_id, team.bo_id))) fails e
      and e.message == "That reporter is no longer on the desk."
  })
}

test "a reporter can't change the rota" {
  play(() => {
    team = team_with_turns(1)
    expect team.bo.send(Server.rota.reassign(day, 1, Edit.of(team.ann_id, team.bo_id))) fails e
      and e.kind is :forbidden
    expect team.ann.send(Server.rota.shorten(day, 1, 1)) fails e
      and e.message == "You don't have permission to do that."
  })
}

test "an editor adds turns that carry on from the last, and removes the unused" with test_tabs {
  set_time_limit(120s)  // The board's table needs Chromium.
  play(() => {
    tab = team_with_turns(2).editor.open_tab("/desk/{day}")
    tab.click("Add turns")
    for name in ["bo", "ed"] {
      tab.type("Reporters", name)
      expect tab.texts(css("[role=option]")) == [name]
      tab.click(css("[role=option]", text: name))
    }

    tab.type("Minutes each", "10")
    tab.type("How many", "3")
    tab.click("Add")
    expect tab.texts(css("tbody tr > :nth-child(2)"))
      == ["2:30 PM", "2:35 PM", "2:40 PM", "2:50 PM", "3:00 PM"]
    expect tab.texts(css("tbody tr > :nth-child(3)")) == ["ann", "bo", "bo", "ed", "bo"]

    tab.click("Remove 5 unused turns")
    tab.click("Remove")
    expect tab.is_visible("No turns have been planned yet.")
  })
}

test "only the empty turns after the last typed one count as unused" with test_tabs {
  set_time_limit(120s)  // The board's table needs Chromium.
  play(() => {
    team = team_with_turns(5)
    for number in [1, 3] { type_turn(team, number, "Order.", step: :save) }
    tab = team.editor.open_tab("/desk/{day}")
    tab.click("Remove 2 unused turns")
    tab.click("Remove")
    expect tab.texts(css(".seam .patch")) == ["1", "2", "3"]
  })
}
