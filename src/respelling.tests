import calls { Edit }
import tasks
import test_tabs { BrowserTab, becomes_true, css, role }
import server/scenarios { anonymous, kill, start, wait }
import ../share/stages { JoinStage, Stage }
import ./account { signed_in }
import ./helpers {
  Team, approve_turn, day, enter_three_members, file_turns, finish, listed_turns, next_day,
  open_sitting, public_list, released, settle_join, team_with_turns, type_turn,
}
import ./main { play }
import ./review
import ./roll
import ./settling
import ./sittings
import ./turns

with scenarios

const okafo = Spellings { wrong: "Okafo", right: "Okafor" }

const as_heard: List<Text> = [
  "Ms Okafo: Fares have doubled.\nMr Lind: I thank Ms Okafo for giving way",
  "I thank Ms Okafo for giving way so soon.\nMs Okafor: Not at all.",
  "soon.\nMs Okafor: Not at all.\nMr Lind: Is that Ms Okafo's last word?",
]

const as_replaced: List<Text> = [
  "Ms Okafor: Fares have doubled.\nMr Lind: I thank Ms Okafor for giving way",
  "I thank Ms Okafor for giving way so soon.\nMs Okafor: Not at all.",
  "soon.\nMs Okafor: Not at all.\nMr Lind: Is that Ms Okafor's last word?",
]

// Turns 1 and 2 are filed, and turn 3 is a draft.
fn team_that_misheard() -> Team {
  team = team_with_turns(3)
  _ = enter_three_members(team)
  for i, text in as_heard {
    type_turn(team, i + 1, text, step: if i < 2 { :file } else { :save })
  }

  team
}

fn found_by(team: Team, spellings: Spellings = okafo) -> List<Found> {
  team.editor.send(Server.respelling.preview(day, spellings)).turns
}

fn replace_name(team: Team, spellings: Spellings = okafo) -> Tally {
  team.editor.send(Server.respelling.replace(day, spellings, Seen.of(found_by(team, spellings))))
}

fn texts(team: Team, date: Date = day) -> List<Text> {
  listed_turns(team, date).map(turn => team.editor.send(Server.turns.get(date, turn.number)).text)
}

fn stages_of(team: Team) -> List<Stage> { listed_turns(team).map(turn => turn.stage) }
fn join_before(team: Team, number: Int) -> JoinStage { listed_turns(team)[number - 1].join }

test "a name is replaced in every turn, and reaches the record and its member's page" {
  spellings = Spellings { wrong: each("Okafo", " Okafo "), right: "Okafor" }
  play(() => {
    team = team_that_misheard()
    expect found_by(team, spellings).map(it => (it.number, it.matches)) == [(1, 2), (2, 1), (3, 1)]
    expect texts(team) == as_heard and listed_turns(team)[0].has_unknown_speaker

    expect replace_name(team, spellings) == Tally { matches: 4, turns: 3 }
      and texts(team) == as_replaced
    expect stages_of(team) == [:filed, :filed, :awaited] and join_before(team, 2) is :agreed
    expect not listed_turns(team)[0].has_unknown_speaker
    expect found_by(team) == [] and replace_name(team) == Tally { matches: 0, turns: 0 }

    type_turn(team, 3, as_replaced[2])
    finish(team)
    expect released() == [
      "Ms Okafor: Fares have doubled.",
      "Mr Lind: I thank Ms Okafor for giving way so soon.",
      "Ms Okafor: Not at all.",
      "Mr Lind: Is that Ms Okafor's last word?",
    ]
    expect public_list() == ["Ada Okafor, Isles, 2", "Per Lind, Harbor, 2"]
  })
}

test "an admin can replace a name too, but not a reporter or a visitor" {
  play(() => {
    team = team_that_misheard()
    looking = Server.respelling.preview(day, okafo)
    confirming = Server.respelling.replace(day, okafo, Seen.of(found_by(team)))
    expect team.ann.send(looking) fails e and e.kind is :forbidden
    expect team.ann.send(confirming) fails e and e.kind is :forbidden
    expect anonymous().send(looking) fails e and e.kind is :signed_out
    expect anonymous().send(confirming) fails e and e.kind is :signed_out
    expect texts(team) == as_heard
    expect signed_in("admin").send(confirming) == Tally { matches: 4, turns: 3 }
  })
}

test "a join that was disputed over the name is then agreed" {
  play(() => {
    team = team_that_misheard()
    type_turn(team, 2, as_replaced[1])
    expect join_before(team, 2) is :disputed
    expect replace_name(team) == Tally { matches: 3, turns: 2 } and join_before(team, 2) is :agreed
  })
}

test "a turn keeps its reporter and its note, and another sitting and the roll are left alone" {
  play(() => {
    team = team_that_misheard()
    team.editor.send(Server.review.send_back(day, 1, Seen.of(as_heard[0]), "Check Okafo."))
    open_sitting(team, next_day, 3)
    file_turns(team, as_heard, next_day)
    team.editor.send(Server.roll.paste("Obi Okafo; Hills; Mr Okafo"))
    members = team.editor.send(Server.roll.list())
    expect replace_name(team) == Tally { matches: 4, turns: 3 }
    if each(false, true) {
      kill()
      start([])
    }

    turn = team.ann.send(Server.turns.get(day, 1))
    expect (turn.reporter, turn.stage, turn.note) == ("ann", :sent_back, some("Check Okafo."))
    expect texts(team) == as_replaced and texts(team, date: next_day) == as_heard
    expect team.editor.send(Server.roll.list()) == members
  })
}

test "a name in a draft is replaced by whole words, from left to right" {
  play(() => {
    team = team_with_turns(1)
    type_turn(team, 1, "Lind, Lind's, (Lind) Berg-Lind, Lindqvist, lind, Lindé, Lind2", step: :save)
    expect replace_name(team, Spellings { wrong: "Lind", right: "Lund" })
      == Tally { matches: 4, turns: 1 }
    expect texts(team) == ["Lund, Lund's, (Lund) Berg-Lund, Lindqvist, lind, Lindé, Lind2"]

    type_turn(team, 1, "Berg and Berg\nno no no", step: :save)
    expect replace_name(team, Spellings { wrong: "Berg", right: "van der Berg" }).matches == 2
    expect replace_name(team, Spellings { wrong: "no no", right: "aye" }).matches == 1
    expect texts(team) == ["van der Berg and van der Berg\naye no"]
  })
}

test "a day with no sitting is refused, but a sitting with no turns just has no matches" {
  play(() => {
    admin = signed_in("admin")
    looking = Server.respelling.preview(day, okafo)
    confirming = Server.respelling.replace(day, okafo, Seen.of([]))
    expect admin.send(looking) fails e and e.message == "There's no sitting on that day."
    expect admin.send(confirming) fails e and e.message == "There's no sitting on that day."

    admin.send(Server.sittings.open(day, "House of Assembly"))
    expect admin.send(looking) == Preview { turns: [], wordings: [] }
    expect admin.send(confirming) == Tally { matches: 0, turns: 0 }
  })
}

// It has one match, and more bytes than characters.
fn long_turn(characters: Int) -> Text { "Okafo {"é".repeat(characters - 6)}" }

test "the first turn that would grow too long refuses the whole replacement" {
  play(() => {
    team = team_that_misheard()
    confirming = Server.respelling.replace(day, okafo, Seen.of(found_by(team)))
    type_turn(team, 3, long_turn(20_000), step: :save)
    refusal = "Turn 3 would have over 20,000 characters, so nothing can be replaced."
    expect found_by(team) fails e and e.message == refusal
    expect team.editor.send(confirming) fails e and e.message == refusal
    expect texts(team) == [as_heard[0], as_heard[1], long_turn(20_000)]

    type_turn(team, 2, long_turn(20_000))
    expect team.editor.send(confirming) fails e and e.message.starts_with("Turn 2 ")

    type_turn(team, 2, as_heard[1])
    type_turn(team, 3, long_turn(19_999), step: :save)
    expect replace_name(team) == Tally { matches: 4, turns: 3 }
      and texts(team)[2].char_count() == 20_000
  })
}

test "the server refuses spellings that are empty, too long, on two lines or the same" {
  play(() => {
    team = team_that_misheard()
    long = "o".repeat(101)
    pairs: List<(Text, Text)> = [
      ("   ", "Okafor"), ("Okafo", ""), (long, "Okafor"), ("Okafo", long), (`Ms\nOkafo`, "Okafor"),
      ("Okafo", `Ms\nOkafor`), ("Okafo", " Okafo "), ("Nobody", "Somebody"),
    ]
    for name in ["preview", "replace"] {
      seen = if name == "replace" { `, "seen": []` } else { "" }
      replies = pairs.map(((wrong, right)) => {
        body = "\{\"day\": \"{day}\", \"spellings\": \{\"wrong\": \"{wrong}\", \"right\": \"{right}\"}{seen}}"
        team.editor.post("/_calls/respelling/{name}", body).status()
      })

      expect replies == [400, 400, 400, 400, 400, 400, 400, 200]
    }

    expect texts(team) == as_heard
  })
}

test "an approved turn is left alone, however long, and isn't counted as replaced" {
  play(() => {
    team = team_that_misheard()
    type_turn(team, 3, long_turn(20_000))
    for number in [1, 3] { approve_turn(team, number) }
    expect found_by(team).map(it => (it.matches, it.is_approved))
      == [(2, true), (1, false), (1, true)]
    expect replace_name(team) == Tally { matches: 1, turns: 1 }
    expect texts(team) == [as_heard[0], as_replaced[1], long_turn(20_000)]
    expect stages_of(team) == [:stitched, :filed, :approved] and join_before(team, 2) is :disputed
  })
}

test "a settlement lapses if the name is replaced in or near its overlap, and otherwise stands" {
  play(() => {
    team = team_that_misheard()
    settle_join(team, 2, 7, "I do thank Ms Okafo for giving way")
    expect team.editor.send(Server.respelling.preview(day, okafo)).wordings == [2]
    expect replace_name(team, Spellings { wrong: "last", right: "final" }).matches == 1
    expect join_before(team, 2) is :settled

    expect replace_name(team) == Tally { matches: 4, turns: 3 }
    expect team.editor.send(Server.settling.get(day, 2)).dispute == :outdated
    expect team.editor.send(Server.respelling.preview(day, okafo)).wordings == []
  })
}

test "a replacement is refused if its numbers have changed, but keeps any other typing" {
  play(() => {
    team = team_that_misheard()
    confirming = Server.respelling.replace(day, okafo, Seen.of(found_by(team)))
    type_turn(team, 3, "Okafo, Okafo", step: :save)
    expect team.editor.send(confirming) fails e and e.code == "changed_elsewhere"
    expect texts(team) == [as_heard[0], as_heard[1], "Okafo, Okafo"]

    type_turn(team, 3, "Okafo, at last", step: :save)
    expect team.editor.send(confirming) == Tally { matches: 4, turns: 3 }
    expect texts(team) == [as_replaced[0], as_replaced[1], "Okafor, at last"]
  })
}

const berg = Spellings { wrong: "Berg", right: "van der Berg" }
const half_right = "Ms Berg: No.\nMr Lind: I thank Ms van der Berg."
const all_right = "Ms van der Berg: No.\nMr Lind: I thank Ms van der Berg."

test "a name that's already right is left alone, so a second editor is stopped" {
  play(() => {
    team = team_with_turns(1)
    type_turn(team, 1, half_right, step: :save)
    second = Server.respelling.replace(day, berg, Seen.of(found_by(team, berg)))
    expect replace_name(team, berg) == Tally { matches: 1, turns: 1 } and texts(team) == [all_right]
    expect signed_in("admin").send(second) fails e and e.code == "changed_elsewhere"
    expect texts(team) == [all_right] and found_by(team, berg) == []

    type_turn(team, 1, "Ivan der Berg", step: :save)
    expect found_by(team, berg).map(it => it.matches) == [1]
  })
}

test "nobody approves or overwrites a turn that a replacement changed after they read it" {
  play(() => {
    team = team_that_misheard()
    _ = replace_name(team)
    expect team.editor.send(Server.review.approve(day, 1, Seen.of(as_heard[0]))) fails e
      and e.code == "changed_elsewhere"
    expect team.ann.send(Server.turns.write(day, 3, Edit.of(as_heard[2], "Okafo"), :save)) fails e
      and e.code == "changed_elsewhere"
    expect texts(team) == as_replaced and stages_of(team) == [:filed, :filed, :awaited]
  })
}

test "if two editors replace a name while a third approves, just one of them succeeds" {
  play(() => {
    team = team_that_misheard()
    confirming = Server.respelling.replace(day, okafo, Seen.of(found_by(team)))
    approving = Server.review.approve(day, 1, Seen.of(as_heard[0]))
    simulate(only: [], () => {
      is_done = tasks.map([1, 2, 3], n => {
        reply = if n == 3 {
          team.editor.post_call(approving)
        } else {
          team.editor.post_call(confirming)
        }

        reply.status() < 300
      })

      expect is_done.count(it => it) == 1
      expect texts(team) == if is_done[2] { as_heard } else { as_replaced }
    })
  })
}

// ## The screen

fn look_for(tab: BrowserTab, wrong: Str, right: Str) {
  if not tab.is_visible("Wrong spelling") { tab.click("Replace a name") }
  tab.type("Wrong spelling", wrong)
  tab.type("Right spelling", right)
  tab.click("Find matches")
}

fn cells(tab: BrowserTab) -> List<Text> { tab.texts(css("dialog tbody tr > *")) }

test "an editor sees each turn's matches, cancels, confirms, and then finds none" with test_tabs {
  set_time_limit(120s)  // The tables need Chromium.
  play(() => {
    team = team_that_misheard()
    expect not team.ann.open_tab("/desk/{day}").is_visible("Replace a name")
    tab = team.editor.open_tab("/desk/{day}")
    look_for(tab, "Okafo", "Okafor")
    expect cells(tab) == ["Turn 1", "2", "Turn 2", "1", "Turn 3", "1"]
    expect tab.is_visible("This will replace 4 matches in 3 turns.")
    tab.click("Cancel")
    expect texts(team) == as_heard and tab.is_visible("Unknown speaker")

    look_for(tab, " Okafo ", "Okafor")
    tab.set_network(each(:ok, :lost_reply(1)))
    tab.click("Replace")
    expect becomes_true(10s, () => tab.is_visible("Replaced 4 matches in 3 turns."))
    expect texts(team) == as_replaced and tab.count(css("dialog")) == 0
    expect tab.texts(css("tbody tr > :nth-child(4)")) == ["Filed", "Filed", "Awaited"]

    look_for(tab, "Okafo", "Okafor")
    expect tab.is_visible("There are no matches in this sitting's turns.")
      and not tab.is_visible(role(:button, "Replace"))
  })
}

test "a second editor whose confirmation arrives later is told that the text has changed"
    with test_tabs {
  set_time_limit(120s)  // The tables need Chromium.
  play(() => {
    team = team_with_turns(1)
    type_turn(team, 1, "Ms Berg: No.", step: :save)
    tab = signed_in("admin").open_tab("/desk/{day}")
    look_for(tab, berg.wrong, berg.right)
    tab.set_network(:late_request(1s))
    tab.click("Replace")
    _ = replace_name(team, berg)
    wait(2s)
    expect tab.has_text(css("body"), "has changed since")
      and texts(team) == ["Ms van der Berg: No."]
    expect tab.is_visible("There are no matches in this sitting's turns.")
  })
}

test "the screen says why a replacement is refused" with test_tabs {
  set_time_limit(120s)  // The tables need Chromium.
  play(() => {
    team = team_that_misheard()
    type_turn(team, 3, long_turn(20_000), step: :save)
    tab = team.editor.open_tab("/desk/{day}")
    misfit = "Enter a spelling of up to 100 characters, on one line."
    refusals: List<(Text, Text, Text)> = [
      ("   ", "Okafor", misfit),
      ("Okafo", " Okafo ", "The two spellings are the same."),
      ("Okafo", "o".repeat(101), misfit),
      ("Okafo", "Okafor", "Turn 3 would have over 20,000 characters, so nothing can be replaced."),
    ]
    for (wrong, right, reason) in refusals {
      look_for(tab, wrong, right)
      expect tab.has_text(css("dialog"), reason) and not tab.is_visible(role(:button, "Replace"))
    }
  })
}

test "the screen follows the turns, and says what's left in those that are approved"
    with test_tabs {
  set_time_limit(120s)  // The tables need Chromium.
  play(() => {
    team = team_that_misheard()
    tab = team.editor.open_tab("/desk/{day}")
    look_for(tab, "Okafo", "Okafor")
    approve_turn(team, 1)
    wait(2s)
    expect cells(tab) == ["Turn 1 Approved", "2", "Turn 2", "1", "Turn 3", "1"]
    expect tab.has_text(css("dialog"), "this leaves 2 matches in 1 approved turn.")

    // The editor may not have noticed the change, so their first press is stopped.
    tab.click("Replace")
    expect texts(team) == as_heard
    wait(2s)
    tab.click("Replace")
    expect tab.is_visible("Replaced 2 matches in 2 turns, and left 2 matches in 1 approved turn.")

    look_for(tab, "Okafo", "Okafor")
    expect tab.is_visible("There are no matches that can be replaced.")
      and not tab.is_visible(role(:button, "Replace"))
  })
}

test "the screen points to a settled wording that has the wrong spelling" with test_tabs {
  set_time_limit(120s)  // The tables need Chromium.
  play(() => {
    team = team_that_misheard()
    settle_join(team, 2, 7, "I thank Ms Okapho for giving way")
    tab = team.editor.open_tab("/desk/{day}")
    look_for(tab, "Okapho", "Okafor")
    expect tab.is_visible("There are no matches in this sitting's turns.")
    tab.click("turns 1 and 2")
    expect tab.address() == "/desk/{day}/joins/2"
  })
}

test "the editor is told what was replaced, even if doing it again would be refused"
    with test_tabs {
  set_time_limit(120s)  // The tables need Chromium.
  play(() => {
    team = team_with_turns(1)

    // What's put in makes a new match, with the word that follows it.
    rest = "Lind {long_turn(19_984)}"
    type_turn(team, 1, "Mr Lind {rest}")
    tab = team.editor.open_tab("/desk/{day}")
    look_for(tab, "Mr Lind", "Mr Lind Mr")
    tab.click("Replace")
    expect tab.is_visible("Replaced 1 match in 1 turn.") and tab.count(css("dialog")) == 0
    expect texts(team) == ["Mr Lind Mr {rest}"]
    expect found_by(team, Spellings { wrong: "Mr Lind", right: "Mr Lind Mr" }) fails e
      and e.kind is :invalid
  })
}
