import test_tabs { css, open_tab }
import time { Date }
import server/scenarios { becomes_true }
import ../share/place { PlaceDetails }
import ../share/plan { PlanForm }
import ./helpers/days { tuesday_job, wait_until_tuesday }
import ./helpers/utility { Utility }
import ./helpers/village { add_street, aloe, daisy }
import ./main { play }
import ./network { Feed }

with scenarios, test_tabs

// Church Street is dry from 11 to 14, and Daisy Close from 6 to 8 as well.
fn busy_tuesday() -> Utility {
  utility = Utility()
  _ = utility.published(tuesday_job("Leak", ["V3"], 8, 14))
  _ = utility.published(tuesday_job("Hydrant", ["V4"], 11, 16))
  _ = utility.published(tuesday_job("Tap", ["V5"], 6, 8))
  utility
}

test "a visitor can open the board of a server that has no data" {
  play(() => { expect open_tab("/").is_visible("No shutoffs are planned.") })
}

test "the board lists the dry streets, soonest first, and keeps up with the clock" {
  play(() => {
    _ = busy_tuesday()
    tab = open_tab("/")
    expect tab.is_visible("No street is shut off right now.")
    expect tab.texts(css(".street b")) == ["Daisy Close", "Church Street"]
    expect tab.texts(css(".street li"))
      == ["Tue 2 Mar, 06:00 to 08:00", "Tue 2 Mar, 11:00 to 14:00", "Tue 2 Mar, 11:00 to 14:00"]

    tab.hide()
    wait_until_tuesday(12)
    tab.show()
    expect becomes_true(10s, () => tab.is_visible("2 streets are shut off right now."))
    expect tab.texts(css(".street li")) == ["Now, until 14:00", "Now, until 14:00"]
  })
}

test "a bar is drawn under its day and hours, and the board fits a phone" {
  play(() => {
    _ = Utility().published(tuesday_job("Tap", ["V5"], 6, 18))
    tab = open_tab("/")
    tab.resize(390, 800)
    (day, bar) = (tab.bounding_box(css(".days span", text: "Tue 2")), tab.bounding_box(css(".bar")))
    expect (bar.x - (day.x + day.width / 4.0)).abs() < 1.0
    expect (bar.width - day.width / 2.0).abs() < 1.0
    expect not tab.overflows_horizontally(css("html"))
  })
}

test "a resident looks up their street, and reads when it's dry and why" {
  play(() => {
    _ = busy_tuesday()
    tab = open_tab("/")
    tab.type("Find your street", "DAIS")
    tab.press("enter")
    expect tab.is_visible("The water goes off on Tue 2 Mar, 06:00.")
    expect tab.texts(css("article h2"))
      == ["Tue 2 Mar, 06:00 to 08:00", "Tue 2 Mar, 11:00 to 14:00"]
    expect tab.texts(css("article .badge")) == ["2 h", "3 h"]
    expect tab.texts(css("article li span")) == ["Tap (J1003)", "Leak (J1001)", "Hydrant (J1002)"]
    tab.visit("/streets/{aloe}")
    expect tab.is_visible("No shutoffs are planned.")
    tab.close()

    wait_until_tuesday(13)
    later = open_tab("/streets/{daisy}")
    expect later.is_visible("The water is off until Tue 2 Mar, 14:00.")
    expect later.texts(css("article .badge")) == ["1 h to go"]
  })
}

test "an open board shows a job as it's published, and as it's called off" {
  play(() => {
    (utility, tab) = (Utility(), open_tab("/"))
    id = utility.published(tuesday_job("Tap", ["V5"], 6, 8))
    expect becomes_true(5s, () => tab.texts(css(".street b")) == ["Daisy Close"])
    utility.call_off(id)
    expect becomes_true(5s, () => tab.is_visible("No shutoffs are planned."))
    expect tab.texts(css(".called-off small"))
      == ["Was Tue 2 Mar, 06:00 to 08:00. The parts are late."]
  })
}

test "a shutoff that's beyond this week is listed, but has no bar" {
  play(() => {
    day = Date { year: 2027, month: 3, day: 8 }
    _ = Utility()
      .published(PlanForm { ..tuesday_job("Tap", ["V5"], 0, 8), start_date: day, end_date: day })
    tab = open_tab("/")
    expect tab.texts(css(".street li")) == ["Mon 8 Mar, 00:00 to 08:00"]
      and tab.count(css(".bar")) == 0
  })
}

test "a search tells two streets of one name apart by their suburb" {
  play(() => {
    namesake = PlaceDetails { name: "Church Street", suburb: "Hillside" }
    _ = Utility().pam.send(Server.network.add_place(namesake, Feed { from: aloe, valve: "V6" }))
    tab = open_tab("/")
    tab.type("Find your street", "church")
    expect tab.texts(css("[role=option]")) == ["Church Street", "Church Street Hillside"]
    tab.type("Find your street", "church, hill")
    expect tab.texts(css("[role=option]")) == ["Church Street Hillside"]
  })
}

test "a resident who types 5th Avenue and presses Enter isn't taken to 15th Avenue" {
  play(() => {
    utility = Utility()
    add_street(utility.pam, "5th Avenue", Feed { from: aloe, valve: "V6" })
    add_street(utility.pam, "15th Avenue", Feed { from: aloe, valve: "V7" })
    _ = utility.published(tuesday_job("Tap", ["V6"], 6, 8))
    tab = open_tab("/")
    tab.type("Find your street", "5th Avenue")
    tab.press("enter")
    expect tab.texts(css(".verdict")) == ["The water goes off on Tue 2 Mar, 06:00."]
  })
}
