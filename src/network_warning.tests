// The warning as a planner sees it.
import test_tabs { BrowserTab, css }
import server/scenarios { anonymous, move_clock, wait }
import ../share/place { PlaceDetails }
import ./board
import ./helpers/days { tuesday_job, wait_until_tuesday }
import ./helpers/mails { mails_after }
import ./helpers/network_calls { send_change }
import ./helpers/sample_town {
  biko, fynbos, hydrant, job_id, leak, publish_titled, river, town_followed, town_with,
}
import ./helpers/screens { listed_streets }
import ./helpers/utility { Utility }
import ./helpers/village { daisy }
import ./main { play }

with scenarios, test_tabs

fn try_adding_x1(
  tab: BrowserTab,
  from: Str = "Aloe Street, Protea Heights",
  to: Str = "Fynbos Close, Protea Heights",
) {
  tab.click("Add a pipe")
  tab.type("From", from)
  tab.type("To", to)
  tab.type("Valve tag", "X1")
  tab.click("Add pipe")
}

fn is_warning(tab: BrowserTab) -> Bool { tab.count(css("dialog.network-warning")) == 1 }

test "a planner goes back from a warning with nothing lost, and then confirms it" {
  play(() => {
    town = town_followed([hydrant], [fynbos])
    (tab, shown) = (town.pam.open_tab("/network"), anonymous().send(Server.board.streets()))
    expect mails_after(() => {
      try_adding_x1(tab)
      expect tab.is_visible("This would alter the coming dry periods of 1 street.")
      expect listed_streets(tab)
        == ["Fynbos Close, Protea Heights Loses dry time | Tue 2 Mar, 09:00 to 13:00 | None"]
      expect tab.is_focused("Go back")
      if each(true, false) { tab.click("Go back") } else { tab.press("escape") }
    }) == []

    expect not is_warning(tab) and tab.value("Valve tag") == "X1"
    expect not town.has_valve("X1") and anonymous().send(Server.board.streets()) == shown

    expect mails_after(() => {
      tab.click("Add pipe")
      tab.set_network(:lost_reply(1))
      tab.click("Confirm the change")
    }).size == 1

    expect town.has_valve("X1") and anonymous().send(Server.board.street(fynbos)).outages.is_empty()
    expect not is_warning(tab) and tab.count(css("aside form")) == 0
  })
}

test "a change of kind lists the streets that it spares, and marks one that leaves the board" {
  play(() => {
    tab = town_with([river, leak]).pam.open_tab("/network")
    tab.press_in("Biko Street, Masakhane", "enter")
    tab.click("Edit")
    tab.type("Kind", "Reservoir")
    tab.click("Save")
    lost = "Wed 3 Mar, 12:00 to 16:00 | None"
    expect tab.is_visible("This would alter the coming dry periods of 6 streets.")
    expect listed_streets(tab) == [
      "Biko Street, Masakhane Leaves the board | {lost}",
      "Hospital Road, Central Loses dry time | {lost}",
      "Makeba Crescent, Masakhane Loses dry time | {lost}",
      "Meul Street, Central Loses dry time | {lost}",
      "Plaatje Road, Masakhane Loses dry time | {lost}",
      "Tambo Avenue, Masakhane Loses dry time | {lost}",
    ]

    tab.click("Go back")
    tab.press_in("Valve V1", "enter")
    tab.click("Keep it")
    expect tab.is_visible("2 reservoirs, 14 streets and 20 pipes")
    tab.click("Save")
    tab.click("Confirm the change")
    expect tab.is_visible("3 reservoirs, 13 streets and 20 pipes")
    expect tab.count(css("aside form")) == 0
  })
}

test "a job that's published while a warning is open brings a new list" {
  play(() => {
    town = town_with([river])
    tab = town.pam.open_tab("/network")
    tab.press_in("Valve V17", "enter")
    tab.click("Remove pipe")
    tab.click("Remove")
    publish_titled(town, leak)
    wait(5s)
    expect listed_streets(tab) == [
      "Hospital Road, Central | None | Wed 3 Mar, 08:00 to 16:00",
      "Meul Street, Central | None | Wed 3 Mar, 08:00 to 16:00",
    ]

    tab.click("Confirm the change")
    expect town.has_valve("V17")
    expect tab.is_visible("Nothing was saved, because this list has changed since you looked.")
    earlier = "Wed 3 Mar, 12:00 to 16:00 | Wed 3 Mar, 08:00 to 16:00"
    later = "Wed 3 Mar, 12:00 to 16:00 | Wed 3 Mar, 12:00 to 18:00"
    expect listed_streets(tab) == [
      "Biko Street, Masakhane | {later}",
      "Hospital Road, Central | {earlier}",
      "Makeba Crescent, Masakhane | {later}",
      "Meul Street, Central | {earlier}",
      "Plaatje Road, Masakhane | {later}",
      "Tambo Avenue, Masakhane | {later}",
    ]

    tab.click("Confirm the change")
    expect not town.has_valve("V17") and not is_warning(tab)
  })
}

test "adding a street that would be dry, or removing it, brings a warning" {
  play(() => {
    tab = town_with([hydrant]).pam.open_tab("/network")
    tab.press_in("Fynbos Close, Protea Heights", "enter")
    tab.click("Add a place")
    tab.type("Name", "Erica Way")
    tab.click("Add place")
    expect listed_streets(tab) == ["Erica Way, Protea Heights | None | Tue 2 Mar, 09:00 to 13:00"]
    tab.click("Go back")
    expect tab.value("Name") == "Erica Way"
    tab.click("Add place")
    tab.click("Confirm the change")
    expect tab.texts(css("aside h2")) == ["Erica Way, Protea Heights"]

    tab.click("Remove place")
    tab.click("Remove")
    expect listed_streets(tab)
      == ["Erica Way, Protea Heights Leaves the board | Tue 2 Mar, 09:00 to 13:00 | None"]
    tab.click("Confirm the change")
    expect tab.is_visible("2 reservoirs, 14 streets and 20 pipes")
  })
}

test "there's no second look once time has passed, or the list has emptied" {
  play(() => {
    town = town_with([hydrant])
    wait_until_tuesday(10)
    tab = town.pam.open_tab("/network")
    try_adding_x1(tab)
    expect listed_streets(tab)
      == ["Fynbos Close, Protea Heights Loses dry time | Now, until 13:00 | None"]
    if each(true, false) { wait(5m) } else { town.call_off(job_id(town, hydrant)) }
    tab.click("Confirm the change")
    expect town.has_valve("X1") and not is_warning(tab)
  })
}

test "it takes another look if the clock goes back to before a period that had begun" {
  play(() => {
    utility = Utility()
    _ = utility.published(tuesday_job("Leak", ["V5"], 8, 14))
    wait_until_tuesday(8)
    wait(5m)
    tab = utility.pam.open_tab("/network")
    try_adding_x1(tab, from: "Dam", to: "Daisy Close")
    expect listed_streets(tab) == ["Daisy Close Loses dry time | Now, until 14:00 | None"]

    move_clock(-10m)
    tab.click("Confirm the change")
    expect not utility.has_valve("X1")
    expect tab.is_visible("Nothing was saved, because this list has changed since you looked.")
    expect listed_streets(tab) == ["Daisy Close Loses dry time | Tue 2 Mar, 08:00 to 14:00 | None"]

    wait(1s)
    tab.click("Confirm the change")
    expect utility.has_valve("X1") and anonymous().send(Server.board.street(daisy)).street.dry == []
  })
}

test "a change that's refused after its warning says why, and keeps what was typed" {
  play(() => {
    town = town_with([hydrant])
    tab = town.pam.open_tab("/network")
    try_adding_x1(tab)
    send_change(town.pam, :add_pipe(sample_town.meul, biko, "X1"), none)
    tab.click("Confirm the change")
    expect tab.has_text(css("aside form"), "Another valve is already tagged X1.")
    expect not is_warning(tab) and tab.value("Valve tag") == "X1"
  })
}

test "a double click on one list doesn't confirm the next" {
  play(() => {
    town = town_with([hydrant])
    tab = town.pam.open_tab("/network")
    try_adding_x1(tab)
    send_change(town.pam, :edit_place(fynbos, PlaceDetails { name: "Fynbos Lane" }), none)
    wait(5s)
    tab.double_click("Confirm the change")
    expect is_warning(tab) and not town.has_valve("X1")
  })
}

test "leaving the screen counts as going back" {
  play(() => {
    town = town_with([hydrant])
    tab = town.pam.open_tab("/account")
    tab.click("Network")
    try_adding_x1(tab)
    tab.back()
    tab.click("Network")
    expect not is_warning(tab) and not town.has_valve("X1")
    try_adding_x1(tab)
    expect is_warning(tab)
  })
}

test "a street that loses dry time is listed first, and a search doesn't narrow what's confirmed" {
  play(() => {
    town = town_with([])
    _ = town.published(tuesday_job("Meter", ["V18"], 8, 10))
    _ = town.published(tuesday_job("Flush", ["V1", "V11"], 14, 16))
    tab = town.pam.open_tab("/network")
    tab.press_in("Plaatje Road, Masakhane", "enter")
    tab.click("Remove place")
    tab.click("Remove")
    (morning, afternoon) = ("Tue 2 Mar, 08:00 to 10:00", "Tue 2 Mar, 14:00 to 16:00")
    gaining = "Makeba Crescent, Masakhane | {afternoon} | {morning} {afternoon}"
    expect listed_streets(tab)
      == ["Plaatje Road, Masakhane Leaves the board | {afternoon} | None", gaining]

    tab.type(css("dialog input"), "makeba")
    wait(1s)
    expect listed_streets(tab) == [gaining]
    tab.click("Confirm the change")
    expect tab.is_visible("2 reservoirs, 13 streets and 18 pipes")
    expect not tab.screen().contains("makeba")
  })
}

test "confirming a change of kind doesn't undo an edit that was made meanwhile" {
  play(() => {
    town = town_with([hydrant])
    tab = town.pam.open_tab("/network")
    tab.press_in("Fynbos Close, Protea Heights", "enter")
    tab.click("Edit")
    tab.type("Kind", "Junction")
    tab.click("Save")
    send_change(town.pam, :edit_place(fynbos, PlaceDetails { name: "Fynbos Lane" }), none)
    wait(5s)
    tab.click("Confirm the change")
    expect anonymous().send(Server.board.street(fynbos)).street.name == "Fynbos Lane"
    expect tab.value("Name") == "Fynbos Lane"

    wait(5s)
    tab.click("Save")
    expect tab.has_text(css("aside form"), "This changed while you were editing.")
    tab.click("Save")
    expect listed_streets(tab)
      == ["Fynbos Lane Leaves the board | Tue 2 Mar, 09:00 to 13:00 | None"]
  })
}
