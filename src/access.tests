import calls { Edit, Seen }
import server/access_test { Customer }
import server/scenarios { TestClient, anonymous }
import server/two_worlds
import ../share/spellings { Spellings }
import ./account { signed_in }
import ./helpers {
  agreeing_turns, approve_turn, cheering, day, enter_three_members, from_half_past_two,
  listed_turns, released, ruling_on, speeches_of, team_that_approved, team_with_turns, type_turn,
  versions_at,
}
import ./main { play }
import ./members as member_pages
import ./people { invited }
import ./respelling
import ./review
import ./rota
import ./sittings
import ./turns
import ./record
import ./settling
import ./desk

// This finds each export by itself. It fails if a reporter can see or change what's another's, or
// use what's only for editors.
test "each route keeps users apart" with scenarios {
  set_time_limit(5m)
  access_test.run(play, set_up_users, [
    :shared("/_calls/reset/*"), :shared("/_calls/desk/sittings"), :shared("/_calls/desk/board"),
    :shared("/_calls/members/*"), :shared("/_calls/record/*"), :shared("/_calls/roll/list"),
    :shared("/_calls/roll/past_labels"), :shared("/_calls/settling/get"),
  ])
}

// This plays a scene twice, changing only a secret, and fails if any route then sends an outsider
// something different.
test "only editors can tell what a reporter's email address is" with scenarios {
  set_time_limit(5m)
  two_worlds.run(play, worlds => {
    (admin, (bo, _)) = (signed_in("admin"), invited("bo"))
    _ = worlds.secretly_either(
      owner: admin,
      outsiders: [bo, anonymous()],
      () => admin.post_call(Server.people.invite("Ann", "ann@example.com", :reporter)),
      () => admin.post_call(Server.people.invite("Ann", "amy@example.com", :reporter)),
    )
  })
}

test "the public can't tell what's in a turn that's held up by a dispute" with scenarios {
  set_time_limit(5m)
  two_worlds.run(play, worlds => {
    team = team_that_approved(2)
    _ = worlds.secretly_either(
      owner: team.ann,
      outsiders: [anonymous()],
      () => team.ann.post_call(
        Server.turns.write(day, 3, Edit.of(agreeing_turns[2], "I resign."), :file)
      ),
      () => team.ann.post_call(
        Server.turns.write(day, 3, Edit.of(agreeing_turns[2], "No.\nI stay."), :file)
      ),
    )
    approve_turn(team, 3)
    _ = anonymous().send(Server.record.get(day))
  })
}

// Both endings are of a stitched turn, and differ in their words, their length and their breaks.
test "the public can't tell what's held back of a turn that's stitched" with scenarios {
  set_time_limit(5m)
  opening = each("", "Order.\n")  // With no paragraph released, the whole sitting is a secret.
  two_worlds.run(play, worlds => {
    team = team_with_turns(2)
    resigning = "{opening}{cheering}I resign."
    staying = "{opening}{"Shame! ".repeat(320)}\nNo.\nI stay."
    _ = worlds.secretly_either(
      owner: team.ann,
      outsiders: [anonymous()],
      () => team.ann.post_call(Server.turns.write(day, 1, Edit.of("", resigning), :file)),
      () => team.ann.post_call(Server.turns.write(day, 1, Edit.of("", staying), :file)),
    )
    approve_turn(team, 1)
    expect listed_turns(team)[0].stage is :stitched
      and released() == opening.lines().map(line => Text(line))
  })
}

test "the public can't tell how a join that's held back was settled" with scenarios {
  set_time_limit(5m)
  two_worlds.run(play, worlds => {
    team = team_with_turns(2)
    type_turn(team, 1, "Order.\nIt cost us fifteen million pounds")
    type_turn(team, 2, "It cost us fifty million pounds in all.")
    for number in 1..=2 { approve_turn(team, number) }
    seen = versions_at(team, 2)
    _ = worlds.secretly_either(
      owner: team.editor,
      outsiders: [anonymous()],
      () => team.editor.post_call(Server.settling.settle(day, 2, seen, ruling_on(6, "Fifteen?"))),
      () => team.editor.post_call(
        Server.settling.settle(day, 2, seen, ruling_on(6, "It was fifty."))
      ),
    )
    expect listed_turns(team)[1].stage is :stitched and released() == ["Order."]
  })
}

test "the public can't tell who speaks in text that's held back" with scenarios {
  set_time_limit(5m)
  two_worlds.run(play, worlds => {
    team = team_with_turns(2)
    ids = enter_three_members(team)
    speaking = "Ms Okafor: Fares have doubled.\nMr Lind: {cheering}"
    silent = "Ms Okafor: Fares have doubled.\n{"Shame! ".repeat(300)}"
    _ = worlds.secretly_either(
      owner: team.ann,
      outsiders: [anonymous()],
      () => team.ann.post_call(Server.turns.write(day, 1, Edit.of("", speaking), :file)),
      () => team.ann.post_call(Server.turns.write(day, 1, Edit.of("", silent), :file)),
    )
    approve_turn(team, 1)
    expect speeches_of(ids.okafor) == [[1]]
    _ = anonymous().post_call(Server.member_pages.get(ids.lind, "", 1))
  })
}

test "a reporter can't tell what's in another's draft" with scenarios {
  set_time_limit(5m)
  two_worlds.run(play, worlds => {
    team = team_with_turns(2)
    type_turn(team, 2, "I beg to move that we adjourn.")
    drafting = Server.turns.write(day, 1, Edit.of("", "I beg to move that"), :save)
    _ = worlds.secretly(
      owner: team.ann,
      outsiders: [team.bo, anonymous()],
      () => team.ann.post_call(drafting),
    )
    _ = team.bo.send(Server.desk.board(day))
    _ = team.bo.post_call(Server.settling.get(day, 2))
    guess = Spellings { wrong: "beg", right: "ask" }
    _ = team.bo.post_call(Server.respelling.preview(day, guess))
    _ = team.bo.post_call(Server.respelling.replace(day, guess, Seen.of([])))
  })
}

test "a colleague can't tell why a turn was sent back, at any stage" with scenarios {
  set_time_limit(5m)
  stage = each("sent back", "filed again", "handed over", "approved")
  two_worlds.run(play, worlds => {
    team = team_with_turns(2)
    for number in 1..=2 { type_turn(team, number, "Order.") }
    seen = Seen.of(team.editor.send(Server.turns.get(day, 1)).text)
    _ = worlds.secretly_either(
      owner: team.editor,
      outsiders: [if stage == "handed over" { copy team.ann } else { copy team.bo }, anonymous()],
      () => team.editor.post_call(Server.review.send_back(day, 1, seen, "Check the figures.")),
      () => team.editor.post_call(Server.review.send_back(day, 1, seen, "Who spoke?")),
    )
    if stage != "sent back" {
      _ = team.ann.send(Server.turns.write(day, 1, Edit.of("Order.", "Order."), :file))
    }

    if stage == "handed over" {
      _ = team.editor.send(Server.rota.reassign(day, 1, Edit.of(team.ann_id, team.bo_id)))
    }

    if stage == "approved" { approve_turn(team, 1) }
  })
}

// List what a lower role may use after `except`, so that a route that's added later is refused too.
const only_for_admins = """
  /_calls/people/* except /_calls/people/list /_calls/people/invite /_calls/people/withdraw
  /_calls/people/set_disabled
  """

// This is called for each of two reporters, on one server.
fn set_up_users(name: Str) -> Customer {
  ((reporter, reporter_id), (signed_out, _)) = (invited(name), invited("old-{name}"))
  admin = signed_in("admin")
  expect signed_out.post("/_calls/sign_out", "").status() == 204
  (editor, _) = invited("editor-{name}", :editor)
  (leaver, leaver_id) = invited("left-{name}", :editor)
  give_a_draft(editor, reporter, reporter_id, name)
  Customer {
    people: [reporter],
    staff: [copy admin, copy editor],
    staff_only: [
      "/_calls/corrections/publish",
      "/_calls/people/*",
      "/_calls/respelling/*",
      "/_calls/review/*",
      "/_calls/rota/*",
      "/_calls/roll/* except /_calls/roll/list /_calls/roll/past_labels",
      "/_calls/settling/settle",
      "/_calls/sittings/*",
    ],
    refused: [(signed_out, "/_calls/account/profile"), (editor, only_for_admins)],
    leavers: [(leaver, admin.new_call(Server.people.set_disabled(leaver_id, true)))],
  }
}

fn give_a_draft(editor: TestClient, reporter: TestClient, reporter_id: Str, name: Str) {
  own_day = Date.of(2027, 4, 1 + (access_test.names.find(name) else never)) else never
  editor.send(Server.sittings.open(own_day, "House of Assembly"))
  editor.send(Server.rota.extend(own_day, 1, [reporter_id], from_half_past_two(1)))
  _ = reporter.send(Server.turns.write(own_day, 1, Edit.of("", "A draft by {name}"), :save))
  _ = reporter.send(Server.turns.get(own_day, 1))
}
