import test_tabs { css }
import server/scenarios { wait }
import ./desk { day }
import ./main { play }
import ./record { team_that_approved }

with scenarios

test "a later correction goes under its paragraph, which keeps its words" with test_tabs {
  play(() => {
    team = team_that_approved(3)
    wait(25h)
    tab = team.editor.open_tab("/record/{day}#p2")
    tab.click("Add a correction")
    tab.type("What should it have said?", "This was the Deputy Speaker.")
    tab.set_network(:lost_reply(1))
    tab.click("Publish")
    wait(45s)

    reader = team.ann.open_tab("/record/{day}#p2")
    expect reader.texts(css("#p2 .words")) == ["The Speaker: Order."]
    expect reader.texts(css("#p2 .correction"))
      == ["Correction, Mar 2, 2027: This was the Deputy Speaker."]
    expect reader.count(css(".correction")) == 1 and not reader.is_visible("Add a correction")
  })
}

test "only an editor corrects, and only what has been released" {
  play(() => {
    team = team_that_approved(3)
    expect team.ann.send(Server.corrections.publish(day, 2, "No.")) fails e and e.kind is :forbidden
    expect team.editor.send(Server.corrections.publish(day, 4, "No.")) fails e
      and e.message == "That paragraph hasn't been released."
  })
}
