import test_tabs { css, open_tab }
import server/scenarios
import ./account { signed_in }
import ./helpers {
  approve_turn, day, from_half_past_two, released, team_that_approved, team_with_turns, type_turn,
}
import ./main { play }
import ./rota

test "an editor opens one sitting a day, and the latest is listed first" with scenarios, test_tabs {
  set_time_limit(120s)  // The board's table needs Chromium.
  play(() => {
    tab = signed_in("admin").open_tab("/desk")
    for date in ["2027-03-01", "2027-03-02", "2027-03-01"] {
      tab.visit("/desk")
      tab.click("Open a sitting")
      tab.type("Date", date)
      tab.type("Title", "House of Assembly")
      tab.click("Open")
    }

    expect tab.is_visible("That day already has a sitting.")
    tab.click("Cancel")
    expect tab.texts(css(".sittings a")) == ["Tuesday, March 2, 2027", "Monday, March 1, 2027"]
  })
}

test "closing a sitting releases the rest, under its latest title" with scenarios, test_tabs {
  set_time_limit(120s)  // The board's table needs Chromium.
  play(() => {
    tab = team_that_approved(3).editor.open_tab("/desk/{day}")
    reader = open_tab("/record/{day}", browser: "library")
    expect reader.is_visible("In progress")
    tab.click("Change title")
    tab.type("Title", "Senate")
    tab.click("Save")
    tab.click("Close the sitting")
    tab.click("Close and release")

    reader.reload()
    expect reader.is_visible("Senate")
      and reader.is_visible("The record of this sitting is complete.")
    expect reader.texts(css(".words"))[2..] == [
      "Ms Okafor: I beg to move that fares be cut.",
      "Mr Lind: Who is to pay for it?",
      "Ms Okafor: The Treasury.",
      "[Laughter.]",
    ]
    expect reader.texts(css("article time")) == ["2:30 PM", "2:35 PM", "2:40 PM"]
  })
}

test "a sitting isn't closed while a turn is outstanding" with scenarios {
  play(() => {
    team = team_that_approved(2)
    expect team.editor.send(Server.sittings.close(day)) fails e
      and e.message == "The sitting can't be closed, since turn 3 isn't in the record yet."
    expect released().size == 2
  })
}

test "a closed sitting takes no turns until it's reopened, and then only grows" with scenarios {
  play(() => {
    team = team_that_approved(3)
    team.editor.send(Server.sittings.close(day))
    at_first_close = released()
    one_more = Server.rota.extend(day, 4, [team.bo_id], from_half_past_two(1))
    expect team.editor.send(one_more) fails e and e.message == "This sitting has been closed."

    team.editor.send(Server.sittings.reopen(day))
    team.editor.send(one_more)
    type_turn(team, 4, "Ms Okafor: The Treasury.\n[Laughter.]\n[House adjourned.]")
    approve_turn(team, 4)
    team.editor.send(Server.sittings.close(day))
    expect released() == at_first_close + ["[House adjourned.]"]
  })
}

test "a sitting can be discarded only once it has no turns" with scenarios, test_tabs {
  set_time_limit(120s)  // The board's table needs Chromium.
  play(() => {
    team = team_with_turns(1)
    expect team.editor.send(Server.sittings.discard(day)) fails e
      and e.message == "A sitting that has turns can't be discarded."
    team.editor.send(Server.rota.shorten(day, 1, 1))
    tab = team.editor.open_tab("/desk/{day}")
    tab.click("Discard this sitting")
    expect tab.is_visible("No sitting has been opened yet.")
  })
}
