import test_tabs { css }
import server/scenarios { wait }
import ../share/place { Spot }
import ./helpers/accounts { invited }
import ./helpers/village { daisy, dam, planner_with_village }
import ./main { play }
import ./network

with scenarios, test_tabs

test "a planner enters a network from nothing, and corrects it" {
  play(() => {
    tab = invited("pam", :planner).0.open_tab("/network")
    for name in ["Dam", "Aloe Street", "Boabab Road"] {
      tab.click("Add a place")
      tab.type("Name", name)
      tab.click("Add place")
    }

    tab.click("Edit")
    tab.type("Name", "Baobab Road")
    tab.click("Save")
    tab.click("Add a pipe")
    tab.type("To", "Dam")
    tab.click("Add pipe")
    expect tab.is_visible("1 reservoir, 2 streets and 3 pipes")
    expect tab.texts(css(".place .name")) == ["Dam", "Aloe Street", "Baobab Road"]
    expect tab.texts(css("aside li div")) == ["To Aloe Street", "To Dam"]
    expect tab.texts(css("aside li .badge")) == ["V2", "V3"]

    tab.click("Aloe Street")
    tab.click("Remove place")
    tab.click("Remove")
    expect tab.is_visible("1 reservoir, 1 street and 1 pipe")
  })
}

test "picking a valve shows the streets that depend on it, and its pipe can't then be removed" {
  play(() => {
    tab = planner_with_village().open_tab("/network")
    tab.click("Valve V3")
    expect tab.is_visible("Closing it alone leaves every street with water.")
    tab.click("Valve V5")
    expect tab.is_visible("Closing it alone cuts off Daisy Close.")
    expect tab.texts(css(".cut-off .name")) == ["Daisy Close"]
    tab.click("Remove pipe")
    tab.click("Remove")
    expect tab.has_text(css("body"), "That would leave Daisy Close with no route to a reservoir.")
  })
}

test "a place isn't removed if it gains a pipe while the planner is being asked" {
  play(() => {
    pam = planner_with_village()
    tab = pam.open_tab("/network")
    tab.press_in("Daisy Close", "enter")
    tab.click("Remove place")
    expect tab.has_text(css("dialog"), "Remove Daisy Close and its pipes?")
    expect tab.is_visible("If that would alter a coming shutoff, you'll be warned first.")
    pam.send(Server.network.add_pipe(daisy, dam, "V6"))
    wait(5s)
    tab.click("Remove")
    expect tab.is_visible("1 reservoir, 4 streets and 6 pipes")
    expect tab.has_text(css("[role=alert]"), "this has changed since you opened it")

    wait(5s)
    tab.click("Remove place")
    tab.click("Remove")
    expect tab.is_visible("1 reservoir, 3 streets and 4 pipes")
  })
}

test "a supervisor can look at the network, but isn't offered changes" {
  play(() => {
    _ = planner_with_village()
    tab = invited("sam", :supervisor).0.open_tab("/network")
    tab.click("Valve V5")
    expect tab.is_visible("Church Street to Daisy Close")
    expect not tab.is_visible("Remove pipe") and not tab.is_visible("Add a place")
  })
}

test "the table lists each pipe, and picks its valve" {
  play(() => {
    tab = planner_with_village().open_tab("/network")
    expect tab.count(css("tbody tr")) == 5
    expect tab.texts(css("tbody td"))[6..9] == ["V3", "Aloe Street", "Church Street"]
    tab.click(css("td button", text: "V4"))
    expect tab.is_visible("Baobab Road to Church Street")
  })
}

test "a planner moves a place with the arrow keys, and by dragging it" {
  play(() => {
    pam = planner_with_village()
    tab = pam.open_tab("/network")
    tab.press_in("Daisy Close", "down")
    expect pam.send(Server.network.mains()).places[4].spot == Spot { column: 3, row: 1 }

    width = tab.bounding_box("Daisy Close").width
    tab.point_at("Daisy Close", width / 2.0, 10.0)
    tab.pointer_down()
    tab.point_at("Daisy Close", -width, 10.0)
    tab.pointer_up()
    expect pam.send(Server.network.mains()).places[4].spot == Spot { column: 2, row: 1 }
  })
}

test "a press on the diagram doesn't throw away a new place that's half typed" {
  play(() => {
    tab = planner_with_village().open_tab("/network")
    tab.click("Add a place")
    tab.type("Name", "Erica Way")
    tab.press_in("Daisy Close", "enter")
    expect tab.count(css("aside form")) == 1
  })
}

test "nothing takes the place of a form that has typing in it, unless the planner agrees" {
  set_time_limit(2m)
  play(() => {
    tab = planner_with_village().open_tab("/network")
    tab.press_in("Daisy Close", "enter")
    opener = each("Add a place", "Add a pipe", "Edit")
    field = if opener == "Edit" { "Name" } else { "Valve tag" }
    tab.press_in(opener, "enter")
    tab.type(field, "Erica")

    other_form = if opener == "Add a pipe" { "Add a place" } else { "Add a pipe" }
    rivals: List<Text> = ["Aloe Street", "Valve V1", css("td button", text: "V4"), other_form]
    for rival in rivals {
      tab.press_in(rival, "enter")
      tab.click("Keep it")
      expect tab.value(field) == "Erica"
    }

    tab.press_in("Valve V1", "enter")
    tab.click("Discard it")
    expect tab.texts(css("aside h2")) == ["Valve V1"]
  })
}

test "a form that hasn't been touched gives way without a question" {
  play(() => {
    tab = planner_with_village().open_tab("/network")
    for opener in ["Add a place", "Add a pipe", "Edit"] {
      tab.press_in("Daisy Close", "enter")
      tab.press_in(opener, "enter")
      tab.press_in("Valve V1", "enter")
      expect tab.texts(css("aside h2")) == ["Valve V1"]
    }
  })
}
