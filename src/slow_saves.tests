// Typing while a turn is being saved or filed.
import calls { Edit }
import random
import test_tabs { BrowserTab, css }
import server/scenarios { wait }
import ./helpers { Team, day, team_that_filed, team_with_turns, type_turn }
import ./main { play }
import ./turns

with scenarios, test_tabs

const begun = "Mr Lind: It cost fifty.\nMs Okafor: I do"

fn tab_with_turn_begun(team: Team) -> BrowserTab {
  tab = team.ann.open_tab("/desk/{day}/turns/1")
  tab.type("Transcript", begun)
  tab
}

// Types at the caret, where `type` would replace the whole text.
fn type_on(tab: BrowserTab, text: Str) {
  for c in text.chars {
    tab.press(if c == ' ' { "space" } else { "{c}" })
  }
}

fn saved_text(team: Team) -> Text { team.ann.send(Server.turns.get(day, 1)).text }

fn is_unsaved(tab: BrowserTab) -> Bool { tab.has_text(css(".tally"), "not saved yet") }

// Whatever the page or the form has to say.
fn messages(tab: BrowserTab) -> List<Text> {
  tab.texts(css("#notices, [role=alert]")).filter(text => not text.is_blank())
}

type CaretMove = up | shift_home | click

test "words that are typed during a slow save stay where they were typed" {
  set_time_limit(120s)  // A caret needs Chromium.
  play(() => {
    team = team_with_turns(1)
    tab = tab_with_turn_begun(team)
    tab.set_network(:late_reply(1s))
    tab.press("ctrl+s")
    type_on(tab, " not")
    move = each(CaretMove.up, CaretMove.shift_home, CaretMove.click)
    match move {
      :up => tab.press("up")
      :shift_home => tab.press("shift+home")
      :click => {
        tab.point_at("Transcript", 60.0, 34.0)
        tab.pointer_down()
        tab.pointer_up()
      }
    }

    wait(2s)
    expect tab.value("Transcript") == "{begun} not"
    expect is_unsaved(tab) and messages(tab) == [] and saved_text(team) == begun

    // A letter shows where the caret is.
    if move is not :shift_home {
      tab.press("x")
      expect tab.value("Transcript").lines().map(line => line.has('x')) == [true, false]
      tab.press("backspace")
    }

    tab.click("File turn")
    expect tab.is_visible("Filed") and not is_unsaved(tab) and saved_text(team) == "{begun} not"
  })
}

test "no key is lost during a slow save or an outage" {
  set_time_limit(120s)
  play(() => {
    team = team_with_turns(1)
    tab = tab_with_turn_begun(team)
    is_outage = each(false, true)
    tab.set_network(if is_outage { :offline } else { :late_reply(1s) })
    tab.press("ctrl+s")
    ending = each("I agree", "I do not agree")
    if ending == "I agree" {
      for _ in 0..2 { tab.press("backspace") }
      type_on(tab, "agree")
    } else {
      type_on(tab, " not")
      tab.press("ctrl+s")
      type_on(tab, " agree")
    }

    wait(35s)
    tab.set_network(:ok)
    wait(10s)
    whole = "Mr Lind: It cost fifty.\nMs Okafor: {ending}"
    expect tab.value("Transcript") == whole and is_unsaved(tab)
    if not is_outage { expect messages(tab) == [] }
    tab.press("ctrl+s")
    wait(2s)
    expect saved_text(team) == whole and not is_unsaved(tab) and messages(tab) == []
  })
}

test "a save that follows one that failed doesn't blame someone else's change" {
  play(() => {
    team = team_with_turns(1)
    tab = tab_with_turn_begun(team)
    tab.set_network(:offline)
    tab.press("ctrl+s")
    type_on(tab, " not")
    wait(15s)
    tab.press("ctrl+s")
    type_on(tab, " agree")
    wait(20s)
    tab.set_network(:ok)
    wait(20s)
    expect messages(tab) == ["The server can't be reached. Please try again."] and is_unsaved(tab)
    tab.press("ctrl+s")
    expect messages(tab) == [] and saved_text(team) == "{begun} not agree"
  })
}

const not_empty = "A filed turn can't be empty. If nothing was said, note that in [brackets]."

test "the reason for a refused save stays until the next press" {
  play(() => {
    team = team_that_filed(["Order."])
    tab = team.ann.open_tab("/desk/{day}/turns/1")
    tab.type("Transcript", "")
    tab.press("ctrl+s")
    expect messages(tab) == [not_empty] and saved_text(team) == "Order."
    expect tab.texts(css(".tally")) == ["0 words, not saved yet"]
    tab.type("Transcript", "Aye.")
    expect messages(tab) == [not_empty]

    if each(false, true) { tab.set_network(:late_reply(1s)) }
    tab.press("ctrl+s")
    expect messages(tab) == []
    wait(2s)
    expect messages(tab) == [] and tab.texts(css(".tally")) == ["1 word"]
    expect saved_text(team) == "Aye." and tab.is_visible("Filed")
  })
}

test "the reason for a refused save goes if the save behind it succeeds" {
  play(() => {
    team = team_with_turns(1)
    tab = team.ann.open_tab("/desk/{day}/turns/1")
    tab.set_network(:late_reply(1s))
    tab.click("File turn")
    tab.type("Transcript", "Aye.")
    tab.press("ctrl+s")
    wait(5s)
    expect messages(tab) == [] and saved_text(team) == "Aye." and tab.is_visible("Awaited")
  })
}

test "a reporter is asked what to keep if an editor changes the turn during a slow save" {
  play(() => {
    team = team_with_turns(1)
    tab = tab_with_turn_begun(team)

    // The editor's change comes either before the save or just after it.
    is_before = each(true, false)
    tab.set_network(if is_before { :late_request(1s) } else { :late_reply(1s) })
    tab.press("ctrl+s")
    type_on(tab, " not")
    is_pressed_again = each(false, true)
    if is_pressed_again { tab.press("ctrl+s") }
    _ = team.editor.send(Server.turns.write(day, 1, Edit.of(saved_text(team), "Order."), :save))
    wait(2s)
    type_on(tab, " agree")

    // They're asked as soon as a save is refused.
    if not is_before and not is_pressed_again { tab.press("ctrl+s") }
    whole = "{begun} not agree"
    expect tab.value("Transcript") == whole and saved_text(team) == "Order."

    (answer, kept) = each(("Keep mine", whole), ("Use theirs", "Order."))
    tab.click(answer)
    tab.click("Save")
    expect tab.value("Transcript") == kept and saved_text(team) == kept and not is_unsaved(tab)
  })
}

test "a reporter doesn't file words that an editor put in as the filing was on its way" {
  play(() => {
    team = team_with_turns(1)
    type_turn(team, 1, "Oder.", step: :save)
    tab = team.ann.open_tab("/desk/{day}/turns/1")
    tab.set_network(:late_request(1s))
    tab.click("File turn")
    _ = team.editor.send(Server.turns.write(day, 1, Edit.of("Oder.", "Order."), :save))
    wait(2s)
    expect tab.value("Transcript") == "Order." and tab.is_visible("Awaited")
    expect tab.has_text(css("form"), "has changed since")
  })
}

test "an editor can't approve a turn while its text may differ from what's saved" {
  play(() => {
    team = team_with_turns(1)
    type_turn(team, 1, "Order")
    tab = team.editor.open_tab("/desk/{day}/turns/1")
    tab.type("Transcript", "Orders")
    tab.set_network(:late_reply(1s))
    tab.press("ctrl+s")
    expect tab.is_disabled("Approve turn")
    tab.press("backspace")
    expect is_unsaved(tab) and tab.is_disabled("Approve turn")
    wait(2s)
    expect is_unsaved(tab) and tab.is_disabled("Approve turn") and saved_text(team) == "Orders"
    tab.press("ctrl+s")
    tab.click("Approve turn")
    tab.click("Approve")
    expect tab.texts(css(".transcript")) == ["Order"]
  })
}

test "an approval waits for a question about what to keep, though the field has what's saved" {
  play(() => {
    team = team_that_filed(["Oder."])
    tab = team.editor.open_tab("/desk/{day}/turns/1")
    tab.type("Transcript", "Orders.")
    type_turn(team, 1, "Order.")
    wait(2s)
    tab.press("ctrl+s")
    tab.type("Transcript", "Order.")
    expect tab.is_visible("Keep mine") and not is_unsaved(tab) and tab.is_disabled("Approve turn")
  })
}

// ## Any keys, on any network

const keys: [Str] = [
  "a", "b", "space", "enter", "backspace", "delete", "left", "up", "end", "shift+home",
]

// It often stays as it was, so that an outage has several saves in it.
fn draw_network(tab: BrowserTab, edit rng: random.Rng) {
  match rng.below(12) {
    0 => tab.set_network(:late_request(1500ms), optional: true)
    1 => tab.set_network(:late_reply(1500ms), optional: true)
    2 => tab.set_network(:lost_request(1), optional: true)
    3 => tab.set_network(:lost_reply(1), optional: true)
    4 | 5 | 6 => tab.set_network(:offline)
    7 | 8 => tab.set_network(:ok)
    else => {}
  }
}

test "the same keys give the same text as in a turn that's never saved" {
  set_time_limit(120s)
  play(() => {
    // Only the last of these has a save that outlasts one that fails.
    var rng = random.new(each(1, 2, 3, 4, 5, 23))
    team = team_with_turns(2)
    tab = tab_with_turn_begun(team)
    never_saved = team.bo.open_tab("/desk/{day}/turns/2")
    never_saved.type("Transcript", begun)
    for _ in 0..10 {
      draw_network(tab, edit rng)
      if rng.below(4) == 0 and tab.is_visible("File turn") {
        tab.click("File turn")
        tab.focus("Transcript")
      } else {
        tab.press("ctrl+s")
      }

      for _ in 0..rng.below(5) {
        key = keys[rng.below(keys.size)]
        for typist in [tab, never_saved] { typist.press(key) }
        expect is_unsaved(tab) or saved_text(team) == never_saved.value("Transcript")
      }

      wait([0s, 0s, 1s, 17s, 17s, 35s][rng.below(6)])
      expect messages(tab).all(text => not text.contains("changed"))
      expect tab.value("Transcript") == never_saved.value("Transcript")
      expect is_unsaved(tab) or saved_text(team) == never_saved.value("Transcript")
    }

    // Nobody else has typed, so one more press saves it all, with nothing to ask.
    tab.set_network(:ok)
    wait(20s)
    for typist in [tab, never_saved] { typist.press("a") }
    tab.press("ctrl+s")
    expect saved_text(team) == never_saved.value("Transcript")
    expect not is_unsaved(tab) and messages(tab) == []
  })
}
