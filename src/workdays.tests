import test_tabs { css }
import server/scenarios
import ./account { signed_in }
import ./main { play }

with scenarios

test "a manager sets the working week and its time zone" with test_tabs {
  play(() => {
    manager = signed_in("admin")
    tab = manager.open_tab("/workdays")
    tab.click("Monday")
    tab.click("Saturday")
    tab.type("Time zone", "new york")
    tab.click(css("[role=option]", text: "America/New_York"))
    tab.click("Save")
    saved = manager.send(Server.workdays.upcoming()).workweek
    expect saved.weekdays.sorted() == [2, 3, 4, 5, 6] and saved.time_zone == "America/New_York"
  })
}

test "a manager closes a day that hasn't passed, and reopens it" with test_tabs {
  play(() => {
    tab = signed_in("admin").open_tab("/workdays")
    tab.type("Occasion", "Good Friday")
    tab.type("Date", "2027-02-26")
    tab.click("Close this day")
    expect tab.is_visible("That day has already passed.")
    tab.type("Date", "2027-03-26")
    tab.click("Close this day")
    expect tab.texts(css(".list small")) == ["Friday, March 26, 2027"]
    tab.click("Reopen 2027-03-26")
    expect tab.count(css(".list small")) == 0
  })
}

test "a week needs a working day and a real time zone" {
  play(() => {
    wrong = each(Workweek { weekdays: [] }, Workweek { weekdays: [1], time_zone: "Mars/Olympus" })
    expect signed_in("admin").send(
      Server.workdays.set_workweek(Edit.of(Workweek { weekdays: [1, 2, 3, 4, 5] }, wrong))
    ) fails e and e.kind is :invalid
  })
}
