import tasks
import test_tabs { css }
import server/scenarios { anonymous }
import ../share/membership { Label }
import ./helpers {
  Team, change_member, day, enter_three_members, entry_of, next_day, team_with_turns,
}
import ./main { play }

with scenarios

fn names_on_roll(team: Team) -> List<Text> {
  team.ann.send(Server.roll.list()).map(entry => entry.member.name)
}

test "a reporter reads the roll but can't change it, and a visitor can do neither" {
  play(() => {
    team = team_with_turns(1)
    lind = entry_of(team, enter_three_members(team).lind)
    renamed = Member { ..lind.member, name: "Ann", labels: [Label { text: "Ann" }] }
    expect team.ann.send(Server.roll.add(renamed)) fails e and e.kind is :forbidden
    expect team.ann.send(Server.roll.update(lind.id, Edit.of(lind.member, renamed))) fails e
      and e.kind is :forbidden
    expect team.ann.send(Server.roll.paste("Ann; ; Ann")) fails e and e.kind is :forbidden
    expect team.ann.send(Server.roll.remove(Seen.of(lind))) fails e and e.kind is :forbidden
    expect anonymous().send(Server.roll.list()) fails e and e.kind is :signed_out
    expect names_on_roll(team) == ["Ada Okafor", "Joy Reyes", "Per Lind"]
  })
}

test "a label that another member has on that date is refused, naming them" {
  play(() => {
    team = team_with_turns(1)
    ids = enter_three_members(team)
    for (date, holder) in [(day, "Joy Reyes"), (next_day, "Per Lind")] {
      label = Label { text: " The  Speaker", first: date, last: date }
      expect change_member(team, ids.okafor, it => it.labels.push(label)) fails e
        and e.message == "{holder} already has the label “The Speaker” on some of those dates."
    }

    team.editor.send(Server.roll.remove(Seen.of(entry_of(team, ids.reyes))))
    change_member(team, ids.okafor, it => it.labels.push(Label { text: "The Speaker", last: day }))
    expect names_on_roll(team) == ["Ada Okafor", "Per Lind"]
  })
}

test "one bad line refuses all that's pasted, and is named" {
  play(() => {
    team = team_with_turns(1)
    _ = enter_three_members(team)
    eva = "Eva van der Berg; Polder; Ms van der Berg"
    refusals: [(Str, Int, Str)] = [
      ("Tom Lind; Hills; Mr Lind", 2, "Per Lind already has the label “Mr Lind”"),
      ("Tom Lind; Hills; The Speaker", 2, "already has the label “The Speaker”"),
      ("Ida van der Berg; ; Ms van der Berg", 2, "Eva van der Berg already has the label"),
      ("\nTom Lind; Hills\nTom", 3, "Write it as “name; seat; label”."),
    ]
    for (rest, number, reason) in refusals {
      expect team.editor.send(Server.roll.paste("{eva}\n{rest}")) fails e
        and e.message.starts_with("Line {number} was refused")
        and e.message.contains(reason)
    }

    expect team.editor.send(Server.roll.paste(" \n")) fails e and e.kind is :invalid
    expect names_on_roll(team) == ["Ada Okafor", "Joy Reyes", "Per Lind"]
    team.editor.send(Server.roll.paste("{eva}\r\n\r\nÉmile Roy;; Mr Roy\r\n"))
    expect names_on_roll(team)
      == ["Ada Okafor", "Émile Roy", "Eva van der Berg", "Joy Reyes", "Per Lind"]
  })
}

test "a member who has changed since they were shown isn't overwritten or removed" {
  play(() => {
    team = team_with_turns(1)
    seen = entry_of(team, enter_three_members(team).lind)
    change_member(team, seen.id, it => { it.name = "Per Lindqvist" })
    late = Edit.of(seen.member, Member { ..seen.member, seat: "Hills" })
    expect team.editor.send(Server.roll.update(seen.id, late)) fails e
      and e.code == "changed_elsewhere"
    expect team.editor.send(Server.roll.remove(Seen.of(seen))) fails e
      and e.code == "changed_elsewhere"
  })
}

test "when several members are given one label at once, one gets it" {
  play(() => {
    team = team_with_turns(1)
    simulate(only: [], () => {
      replies = tasks.map(["Ada", "Joy", "Per"], name => {
        member = Member { name, labels: [Label { text: "The Speaker" }] }
        team.editor.post_call(Server.roll.add(member)).status()
      })

      expect replies.sorted() == [200, 400, 400] and names_on_roll(team).size == 1
    })
  })
}

test "an editor adds, pastes, changes and removes members on the roll's screen" with test_tabs {
  set_time_limit(120s)  // The roll's table needs Chromium.
  play(() => {
    team = team_with_turns(1)
    tab = team.editor.open_tab("/desk")
    tab.click("Roll")
    expect tab.is_visible("Nobody is on the roll yet.")
    tab.click("Add a member")
    tab.type("Name", "Joy Reyes")
    tab.type("Label 1", "The Speaker")
    tab.type("Last date", "2027-03-01")
    tab.click("Add")

    tab.click("Paste many")
    tab.type(css("textarea"), "Per Lind; Harbor; Mr Lind\nTom Lind; Hills; Mr Lind")
    tab.click("Add them")
    expect tab.has_text(css("dialog"), "Line 2 was refused, so nobody was added.")
    tab.type(css("textarea"), "Per Lind; Harbor; Mr Lind\nTom Lind; Hills; Mr T Lind")
    tab.click("Add them")

    (first_date, last_date) = (css(second_dates(2)), css(second_dates(3)))
    tab.click("Change Per Lind")
    tab.click("Add a label")
    tab.type("Label 2", "The Speaker")
    tab.click("Save")
    expect tab.has_text(css("dialog"), "Joy Reyes already has the label “The Speaker”")
    tab.type(first_date, "2027-03-02")
    tab.type(last_date, "2027-03-01")
    tab.click("Save")
    expect tab.has_text(css("dialog"), "A label's last date can't be before its first.")
    tab.type(last_date, "")
    tab.click("Save")

    tab.click("Change Tom Lind")
    tab.click("Remove from the roll")
    tab.click("Remove")
    expect tab.count(css("dialog")) == 0

    anns = team.ann.open_tab("/roll")
    expect anns.texts(css("tbody tr > *")) == [
      "Joy Reyes", "", "The Speaker, until Mar 1, 2027",
      "Per Lind", "Harbor", "Mr Lind; The Speaker, from Mar 2, 2027",
    ]
    expect not anns.is_visible("Add a member") and not anns.is_visible("Change Per Lind")
  })
}

fn second_dates(column: Int) -> Text { ".label-row + .label-row > :nth-child({column}) input" }
