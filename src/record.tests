import test_tabs { css, open_tab }
import server/scenarios { becomes_true, kill, start }
import ../share/overlaps { Overlap }
import ./helpers {
  agreeing_turns, approve_turn, cheering, day, finish, public_paragraphs, released, settle_join,
  team_that_approved, team_that_filed, team_with_turns, type_turn, versions_at,
}
import ./main { play }
import ./settling { Ruling }
import ./sittings

with scenarios

test "the record stops at a turn that's missing or not approved, and then catches up" {
  play(() => {
    team = team_with_turns(3)
    for number in [1, 3] {
      type_turn(team, number, agreeing_turns[number - 1])
      approve_turn(team, number)
    }

    expect released() == []
    type_turn(team, 2, agreeing_turns[1])
    expect released() == []
    approve_turn(team, 2)
    expect released()
      == ["# Ferries", "The Speaker: Order.", "Ms Okafor: I beg to move that fares be cut."]
  })
}

test "the record stops at a disputed join, though both turns are approved" {
  play(() => {
    team = team_that_approved(2)
    type_turn(team, 3, agreeing_turns[2].replace("pay", "pray"))
    approve_turn(team, 3)
    expect released() == ["# Ferries", "The Speaker: Order."]
  })
}

test "a word that's disputed early in a long overlap isn't released, and can be put right" {
  play(() => {
    team = team_with_turns(2)
    minute = List.filled_by(150, n => "w{n}").join(" ")
    type_turn(team, 1, "Order.\nMr Lind: It cost fifteen million.\n{minute}")
    type_turn(team, 2, "Mr Lind: It cost fifty million.\n{minute}\nI give way.")
    for number in 1..=2 { approve_turn(team, number) }
    expect not released().any(paragraph => paragraph.contains("fifteen"))

    settle_join(team, 2, 157, "Mr Lind: It cost fifty million.\n{minute}")
    team.editor.send(Server.sittings.close(day))
    expect released() == ["Order.", "Mr Lind: It cost fifty million.", minute, "I give way."]
  })
}

test "numbers and times carry on after a restart" {
  play(() => {
    team = team_that_approved(2)
    type_turn(team, 3, "{agreeing_turns[2]}\n{cheering}")
    kill()
    start([])
    approve_turn(team, 3)
    expect public_paragraphs().map(it => (it.number, Int(it.spoken_at.minute)))
      == [(1, 30), (2, 30), (3, 30), (4, 35), (5, 40), (6, 40)]
  })
}

test "a paragraph has its own turn's time after a settlement has taken out a break" {
  play(() => {
    team = team_that_filed(["So a b c\nd e f", "a b c d e f g\nOrder."])
    team.editor.send(Server.settling.settle(day, 2, versions_at(team, 2), Ruling {
      overlap: Overlap { ending: 7, opening: 6 },
      wording: "a b c d e f",
    }))

    finish(team)
    expect public_paragraphs().map(it => (it.text, Int(it.spoken_at.minute)))
      == [("So a b c d e f g", 30), ("Order.", 35)]
  })
}

test "a visitor finds the record once it has a paragraph, and watches it grow" with test_tabs {
  play(() => {
    (team, tab) = (team_that_approved(1), open_tab("/"))
    expect tab.has_text(css("main"), "Nothing has been published yet.")
    approve_turn(team, 2)
    tab.reload()
    expect tab.is_visible("House of Assembly · 2 paragraphs")
    tab.click("Monday, March 1, 2027")
    expect tab.texts(css(".words")) == ["Ferries", "The Speaker: Order."]

    approve_turn(team, 3)
    expect becomes_true(2s, () => tab.texts(css(".margin-number")) == ["1", "2", "3"])
    expect tab.texts(css("#p3 .words")) == ["Ms Okafor: I beg to move that fares be cut."]
    expect tab.texts(css("article time")) == ["2:30 PM"]
    expect tab.texts(css(".contents a > *")) == ["Ferries", "¶1"]
  })
}

test "a search keeps each paragraph's own number, which gives its citation" with test_tabs {
  play(() => {
    _ = team_that_approved(3)
    tab = open_tab("/record/{day}")
    tab.type("Search this day", "BE")
    expect tab.is_visible("“BE” is in 1 paragraph.") and tab.texts(css("mark")) == ["be", "be"]
    expect tab.texts(css(".words")) == ["Ms Okafor: I beg to move that fares be cut."]

    tab.click("Paragraph 3")
    expect tab.texts(css(".margin-number")) == ["1", "2", "3"]
    tab.click("Copy citation")
    expect tab.copied()
      == "House of Assembly, Official Record, March 1, 2027, para. 3. https://page.test/record/2027-03-01#p3"
  })
}
