import test_tabs { css }
import server/scenarios
import ./account { signed_in }
import ./main { play }

test "an editor opens one sitting a day, and the latest is listed first" with scenarios, test_tabs {
  play(() => {
    tab = signed_in("admin").open_tab("/desk")
    for date in ["2027-03-01", "2027-03-02", "2027-03-01"] {
      tab.visit("/desk")
      tab.click("Open a sitting")
      tab.type("Date", date)
      tab.type("Title", "House of Assembly")
      tab.click("Open")
    }

    expect tab.is_visible("That day already has a sitting.")
    tab.click("Cancel")
    expect tab.texts(css(".sittings a")) == ["Tuesday, March 2, 2027", "Monday, March 1, 2027"]
  })
}
