import calls { Seen }
import random
import test_tabs { css, open_tab }
import server/scenarios { anonymous, becomes_true, kill, start }
import ../share/membership { Label, Member }
import ./helpers {
  Team, approve_turn, change_member, day, enter_three_members, entry_of, ferry_debate, file_turns,
  finish, next_day, open_sitting, public_list, released, reopen_for_a_turn, speeches_of,
  team_that_filed, team_that_finished, team_with_turns, type_turn,
}
import ./main { play }
import ./roll
import ./sittings
import ./turns

with scenarios

fn finish_next_day(team: Team, texts: [Str]) {
  open_sitting(team, next_day, texts.size)
  file_turns(team, texts, next_day)
  finish(team, next_day)
}

fn dates_and_headings(id: Str, search: Str = "") -> List<(Date, Text?)> {
  anonymous().send(Server.members.get(id, search, 1)).speeches.map(it => (it.day, it.heading))
}

const one_speech_each: List<Text> = [
  "Ada Okafor, Isles, 1",
  "Joy Reyes, -, 1",
  "Per Lind, Harbor, 1",
]

test "a speech runs across a join and an event, whenever the roll was made, and after a restart" {
  play(() => {
    (team, is_roll_first) = (team_that_filed(ferry_debate), each(true, false))
    if not is_roll_first { finish(team) }
    ids = enter_three_members(team)
    if is_roll_first { finish(team) }
    if each(true, false) {
      kill()
      start([])
    }

    expect released().size == 9 and public_list() == one_speech_each
    expect speeches_of(ids.okafor) == [[3, 5, 6]]
    expect speeches_of(ids.reyes) == [[2]] and speeches_of(ids.lind) == [[7]]
    for id in [ids.okafor, ids.reyes, ids.lind] {
      expect dates_and_headings(id) == [(day, "Ferries Bill")]
    }
  })
}

test "an office's speeches go to its holder on the day, and a search covers every day" {
  play(() => {
    team = team_that_finished(ferry_debate)
    ids = enter_three_members(team)
    finish_next_day(team, ferry_debate)
    expect speeches_of(ids.reyes) == [[2]] and speeches_of(ids.lind) == [[2], [7], [7]]
    expect dates_and_headings(ids.lind).map(it => it.0) == [next_day, next_day, day]

    expect speeches_of(ids.lind, "treasury") == [[7], [7]]
    expect dates_and_headings(ids.lind, "treasury").map(it => it.0) == [next_day, day]
    expect speeches_of(ids.okafor, "Interruption") == []
    expect speeches_of(ids.okafor, " ÉLEVEN years ") == [[3, 5, 6], [3, 5, 6]]
  })
}

test "a member has only what's released, and with none of that can't be told from no member" {
  play(() => {
    team = team_that_filed(ferry_debate)
    ids = enter_three_members(team)
    for number in 1..=2 { approve_turn(team, number) }
    expect released().size == 4 and speeches_of(ids.okafor) == [[3]]
    expect speeches_of(ids.okafor, "islands") == [] and public_list() == one_speech_each[..2]
    replies = [ids.lind, "nobody"].map(id => anonymous().post_call(Server.members.get(id, "", 1)))
    expect replies.map(it => it.status()) == [404, 404] and replies[0].body == replies[1].body

    team.editor.send(Server.sittings.close(day))
    expect public_list() == one_speech_each and speeches_of(ids.okafor) == [[3, 5, 6]]
  })
}

test "an unknown speaker's words are nobody's, until a member is given that label" {
  play(() => {
    team = team_that_finished(["Ms Okafor: No.\nMs Okafo: Never.\nNot once."])
    okafor = enter_three_members(team).okafor
    expect speeches_of(okafor) == [[1]] and public_list() == ["Ada Okafor, Isles, 1"]
    change_member(team, okafor, it => it.labels.push(Label { text: "Ms Okafo" }))
    expect speeches_of(okafor) == [[1], [2, 3]] and released()[1] == "Ms Okafo: Never."
  })
}

test "a label on the roll is a speaker, though it doesn't look like one" {
  play(() => {
    team = team_that_finished(["Mr Lind: Yes.\nMs van der Berg: No."])
    lind = enter_three_members(team).lind
    expect speeches_of(lind) == [[1, 2]] and dates_and_headings(lind) == [(day, none)]
    team.editor.send(Server.roll.paste("Eva van der Berg; Polder; Ms van der Berg"))
    eva = anonymous().send(Server.members.list())[0].id
    expect speeches_of(lind) == [[1]] and speeches_of(eva) == [[2]]

    change_member(team, eva, it => { it.labels[0].first = next_day })
    expect speeches_of(lind) == [[1]] and public_list() == ["Per Lind, Harbor, 1"]
  })
}

const plain_roll =
  "Ada Okafor; ; Ms Okafor\nPer Lind; ; Mr Lind\nEva van der Berg; ; Ms van der Berg"

fn id_of(team: Team, name: Str) -> Text {
  entries = team.editor.send(Server.roll.list())
  entries.first_where(it => it.member.name == name)?.id else panic("they're on the roll")
}

test "a slip in a label is an unknown speaker, and doesn't go on the speech before" with test_tabs {
  play(() => {
    (paragraph, typed) = each(
      ("Ms okafor: No.", "Ms okafor"),
      ("ms Okafor: No.", "ms Okafor"),
      ("Ms van der Burg: No.", "Ms van der Burg"),
      ("Ms Okafo:No.", "Ms Okafo"),
      ("Ms Okafo:\nNo.", "Ms Okafo"),
    )
    team = team_with_turns(1)
    team.editor.send(Server.roll.paste(plain_roll))
    type_turn(team, 1, "Mr Lind: Yes.\n{paragraph}")
    tab = team.editor.open_tab("/desk/{day}/turns/1")
    expect tab.texts(css(".unknown-speakers b")) == [typed]
    tab.click("Approve turn")
    expect tab.has_text(css("dialog"), "No member has the label “{typed}” on this day.")
    tab.click("Approve anyway")
    team.editor.send(Server.sittings.close(day))
    expect speeches_of(id_of(team, "Per Lind")) == [[1]] and public_list() == ["Per Lind, -, 1"]
  })
}

test "a paragraph that's further than one slip from any label goes on the speech before" {
  play(() => {
    paragraph = each("Mr Lind said this: no.", "Ms Okafor; No.")
    team = team_that_finished(["Mr Lind: Yes.\n{paragraph}"])
    team.editor.send(Server.roll.paste(plain_roll))
    expect team.ann.send(Server.turns.get(day, 1)).unknown_speakers == []
    expect speeches_of(id_of(team, "Per Lind")) == [[1, 2]]
  })
}

const under_secretary = "The Parliamentary Under-Secretary of State for Transport and the Islands and Coastal Communities (Ms Okafor)"

test "a speaker in capitals may be too long for a label, or have a colon, but a label comes first" {
  play(() => {
    (start, is_known) =
      each((under_secretary, false), ("Dr Roy:Ms Reyes", false), ("Ms Okafor:Ms Reyes", true))
    team = team_that_finished(["Mr Lind: Yes.\n{start}: No."])
    ids = enter_three_members(team)
    expect speeches_of(ids.lind) == [[1]]
    expect any_speeches_of(ids.okafor) == if is_known { [[2]] } else { [] }
    expect team.ann.send(Server.turns.get(day, 1)).unknown_speakers
      == if is_known { [] } else { [start] }
  })
}

test "the record sets each of those speakers in bold" with test_tabs {
  play(() => {
    lines: List<Text> = [
      "{under_secretary}: No.",
      "Dr Roy:Ms Reyes: No.",
      "Ms Okafor:Ms Reyes: No.",
    ]
    _ = enter_three_members(team_that_finished([lines.join("\n")]))
    tab = open_tab("/record/{day}")
    expect tab.texts(css(".words strong"))
      == ["{under_secretary}:", "Dr Roy:Ms Reyes:", "Ms Okafor:"]
    expect tab.texts(css(".words")) == lines
  })
}

test "a label that leaves the roll still marks a speaker, and can be given again" {
  play(() => {
    team = team_that_finished(["Mr Lind: Yes.\nMs van der Berg: No.\nNever."])
    team.editor.send(Server.roll.paste(plain_roll))
    (lind, eva) = (id_of(team, "Per Lind"), id_of(team, "Eva van der Berg"))
    if each(true, false) {
      team.editor.send(Server.roll.remove(Seen.of(entry_of(team, eva))))
    } else {
      change_member(team, eva, it => { it.labels[0].text = "Dr Berg" })
    }

    expect speeches_of(lind) == [[1]] and public_list() == ["Per Lind, -, 1"]
    kill()
    start([])
    expect speeches_of(lind) == [[1]]

    reopen_for_a_turn(team, 2)
    type_turn(team, 2, "Ms van der Berg: No.\nms van der burg:No.")
    expect team.bo.send(Server.turns.get(day, 2)).unknown_speakers
      == ["Ms van der Berg", "ms van der burg"]

    team.editor.send(Server.roll.paste("Ida van der Berg; ; Ms van der Berg"))
    expect speeches_of(id_of(team, "Ida van der Berg")) == [[2, 3]] and speeches_of(lind) == [[1]]
  })
}

// A member with no speeches isn't public.
fn any_speeches_of(id: Str) -> List<List<Int>> {
  if anonymous().send(Server.members.list()).any(it => it.id == id) { speeches_of(id) } else { [] }
}

test "taking labels off the roll, in any way or order, leaves everyone else's speeches alone" {
  labels: List<Text> = [
    "Mr Lind", "the chair", "Ms van der Berg", "a teller", "Dr Roy", "the usher",
  ]
  var rng = random.new(each(1..=8))
  lines = List.filled_by(20, _ => {
    label = rng.choice(labels) else never
    ["{label}: Aye.", "{label}:Aye.", "{label.lower_ascii()}s: Aye.", "And so on."][rng.below(4)]
  })

  play(() => {
    team = team_that_finished([lines.join("\n")])
    var ids = labels.chunks(2).map(own => {
      member = Member { name: own[0], labels: own.map(text => Label { text }) }
      team.editor.send(Server.roll.add(member))
    })

    while ids.size > 1 {
      id = ids.remove(rng.below(ids.size))
      others = ids.map(any_speeches_of)
      match rng.below(3) {
        0 => change_member(team, id, it => { it.labels = it.labels.last_items(1) })
        1 => change_member(team, id, it => { it.labels[0].text = "Sir {id}" })
        else => team.editor.send(Server.roll.remove(Seen.of(entry_of(team, id))))
      }

      expect ids.map(any_speeches_of) == others
      if team.editor.send(Server.roll.list()).any(it => it.id == id) { ids.push(id) }
    }
  })
}

test "a speech goes on after a reopening, but not into the next day" {
  play(() => {
    team = team_with_turns(1)
    lind = enter_three_members(team).lind
    type_turn(team, 1, "Mr Lind: I have one more thing to say.")
    approve_turn(team, 1)
    reopen_for_a_turn(team, 2)
    type_turn(team, 2, "one more thing to say.\nIt is this.")
    finish(team)
    finish_next_day(team, ["And this."])
    expect speeches_of(lind) == [[1, 2]]
  })
}

fn points(count: Int) -> Text {
  List.filled_by(count, i => "Mr Lind: Point {i + 1}.").join("\n")
}

test "a page has 20 speeches, and a search covers them all" {
  play(() => {
    lind = enter_three_members(team_that_finished([points(21)])).lind
    expect public_list() == ["Per Lind, Harbor, 21"]
    for page in [Int.min_value(), 1] {
      expect speeches_of(lind, page: page).flat_map(it => it) == List.filled_by(20, i => i + 1)
    }

    for page in [2, Int.max_value()] { expect speeches_of(lind, page: page) == [[21]] }
    expect speeches_of(lind, "Point 21") == [[21]]
  })
}

test "a visitor goes from the list to a member's speeches, to the record and back" with test_tabs {
  set_time_limit(120s)  // The list's table needs Chromium.
  play(() => {
    (team, tab) = (team_that_finished(ferry_debate), open_tab("/"))
    tab.click("Members")
    expect tab.is_visible("No member has a speech yet.")
    ids = enter_three_members(team)
    tab.reload()
    expect tab.texts(css("tbody tr > *"))
      == ["Ada Okafor", "Isles", "1", "Joy Reyes", "", "1", "Per Lind", "Harbor", "1"]

    tab.click("Ada Okafor")
    expect tab.texts(css(".masthead > *")) == ["Isles", "Ada Okafor", "1 speech"]
    expect tab.texts(css(".speech h2 > *")) == ["Monday, March 1, 2027", "Ferries Bill"]
    expect tab.texts(css(".margin-number")) == ["3", "5", "6"]
    expect tab.texts(css(".words")) == [
      "Ms Okafor: Fares have doubled.",
      "The islands have waited eleven years for this.",
      "Who is to pay?",
    ]

    tab.click("Paragraph 5")
    expect tab.address() == "/record/{day}#p5"
    expect tab.texts(css("a.member")) == ["The Speaker:", "Ms Okafor:", "Mr Lind:"]
    tab.click("The Speaker:")
    expect tab.address() == "/members/{ids.reyes}"
  })
}

test "the record sets a label on the roll as a speaker's, and keeps its words" with test_tabs {
  play(() => {
    lines: List<Text> = ["Mr Lund: Yes.", "Ms van der Berg: No.", "Mr Lind:Why?", "Mr Lind:"]
    (team, tab) = (team_that_finished([lines.join("\n")]), open_tab("/record/{day}"))
    expect tab.texts(css(".words strong")) == ["Mr Lund:"]
    team.editor.send(
      Server.roll.paste("Eva van der Berg; Polder; Ms van der Berg\nPer Lind; ; Mr Lind")
    )
    expect becomes_true(2s, () => tab.count(css(".words strong")) == 4)
    expect tab.texts(css("a.member")) == ["Ms van der Berg:", "Mr Lind:", "Mr Lind:"]
    expect tab.texts(css(".words")) == lines
  })
}

test "a visitor turns a member's pages, and a search starts from the first" with test_tabs {
  play(() => {
    lind = enter_three_members(team_that_finished([points(21)])).lind
    tab = open_tab("/members/{lind}")
    expect tab.texts(css(".margin-number")) == List.filled_by(20, i => "{i + 1}")
    tab.type("Search these speeches", "Point 21")
    expect tab.texts(css(".words")) == ["Mr Lind: Point 21."]
      and tab.texts(css("mark")) == ["Point 21"]
    expect tab.is_visible("“Point 21” is in 1 speech.")

    tab.type("Search these speeches", "")
    tab.click("Next page")
    expect tab.texts(css(".margin-number")) == ["21"]
    tab.type("Search these speeches", "point")
    expect tab.count(css(".speech")) == 20
    tab.type("Search these speeches", "ferries")
    expect tab.is_visible("“ferries” is in 0 speeches.") and tab.count(css(".speech")) == 0
  })
}

test "a page of very long speeches draws the paragraphs that are in view" with test_tabs {
  set_time_limit(120s)  // Only Chromium knows what's in view.
  play(() => {
    team = team_that_finished(["Mr Lind: First.\n{"On.\n".repeat(1_000)}Last."])
    tab = open_tab("/members/{enter_three_members(team).lind}")
    tab.resize(1280, 800)
    expect tab.is_visible("Mr Lind: First.") and tab.count(css(".paragraph")) < 200
    tab.press("end")
    expect becomes_true(2s, () => tab.texts(css(".margin-number")).last() == "1002")
  })
}
