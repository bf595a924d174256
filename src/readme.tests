// Follows the example in README.md, a press at a time. Change the two together.
import test_tabs { css, open_tab }
import server/scenarios
import ./account { sign_in_by_form }
import ./main { play }

const typed_turns: [Str] = [
  "The Speaker: Order.\nMs Okafor: The new pier has cost us fifteen million pounds",
  "pier has cost us fifty million pounds in all.\nMr Lind: It was worth it.",
]

test "the README's example gives the record that it shows" with scenarios, test_tabs {
  set_time_limit(120s)  // The board's table needs Chromium.
  play(() => {
    tab = open_tab("/desk")
    sign_in_by_form(tab, "admin", "a-password")
    tab.click("Open a sitting")
    tab.type("Title", "House of Assembly")
    tab.click("Open")
    board = tab.address()
    tab.click("Add turns")
    tab.type("Reporters", "Admin")
    tab.click(css("[role=option]", text: "Admin"))
    tab.type("First starts at", "14:30")
    tab.type("How many", "2")
    tab.click("Add")

    for i, text in typed_turns {
      tab.click("Turn {i + 1}")
      tab.type("Transcript", text)
      tab.click("File turn")
      tab.click("Approve turn")
      tab.click("Approve")
      tab.visit(board)
    }

    tab.click("Settle the join")
    tab.click("Difference 1: fifty")
    tab.click("Settle join")
    tab.visit(board)
    tab.click("Close the sitting")
    tab.click("Close and release")

    reader = open_tab("/", browser: "library")
    reader.click("Monday, March 1, 2027")
    expect reader.texts(css(".margin-number")) == ["1", "2", "3"]
    expect reader.texts(css(".words")) == [
      "The Speaker: Order.",
      "Ms Okafor: The new pier has cost us fifty million pounds in all.",
      "Mr Lind: It was worth it.",
    ]
  })
}
