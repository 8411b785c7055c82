import test_tabs { css }
import server/scenarios { becomes_true, wait }
import ./helpers/accounts { invited }
import ./helpers/days { tuesday_job, wait_until_tuesday }
import ./helpers/job_calls { amend, waiting_for }
import ./helpers/screens { plan_changes }
import ./helpers/utility { Utility }
import ./main { play }

with scenarios, test_tabs

const reason = "The reason, as residents will read it"

test "a planner amends a job, sees that beside the published plan, and edits it" {
  play(() => {
    utility = Utility()
    id = utility.published(tuesday_job("Leak", ["V5"], 8, 14))
    tab = utility.pam.open_tab("/jobs/{id}")
    tab.click("Amend")
    tab.type(reason, "The parts are late")
    tab.click("Save amendment")
    expect tab.is_visible(
      "An amendment has to change the title, the advice, the period or the valves."
    )

    tab.type("End time", "19:00")
    for valve in ["Valve V3", "Valve V4"] { tab.press_in(valve, "enter") }
    expect tab.texts(css(".effects li")) == ["Church Street", "Daisy Close"]
    tab.set_network(each(:ok, :lost_reply(1)))
    tab.click("Save amendment")
    wait(45s)
    expect tab.is_visible("Published") and tab.is_visible("Reason: The parts are late")
    expect plan_changes(tab, ".amendment") == [
      "Title | Leak | Leak",
      "Period | Tue 2 Mar, 08:00 to 14:00 | Tue 2 Mar, 08:00 to 19:00",
      "Valves | V5 | V5, V3, V4",
      "Advice | None | None",
    ]
    expect tab.texts(css("mark")) == ["Tue 2 Mar, 08:00 to 19:00", "V5, V3, V4"]
    expect tab.texts(css(".effects li")) == ["Daisy Close"]

    tab.click("Edit the amendment")
    expect tab.value("End time") == "19:00" and tab.value(reason) == "The parts are late"
    tab.type(reason, "x".repeat(201))
    tab.click("Save amendment")
    expect tab.texts(css(".field-error")) == ["Give a reason of up to 200 characters."]
    tab.type(reason, "Rain")
    tab.reload()
    tab.click("Save amendment")
    expect tab.is_visible("Reason: Rain")
  })
}

test "a planner who is beaten to an amendment is stopped, and keeps what they typed" {
  play(() => {
    utility = Utility()
    id = utility.published(tuesday_job("Leak", ["V5"], 8, 14))
    tab = utility.pam.open_tab("/jobs/{id}/amend")
    tab.type("End time", "19:00")
    tab.type(reason, "Rain")
    amend(invited("piet", :planner).0, id, tuesday_job("Leak", ["V5"], 8, 16), reason: "Snow")
    expect becomes_true(5s, () => tab.texts(css("h1")) == ["Edit the waiting amendment"])
    tab.click("Save amendment")
    expect waiting_for(utility.pam, id)?.reason == "Snow"
    expect tab.value("End time") == "19:00" and tab.screen().contains("Snow")
  })
}

test "a planner or a supervisor discards an amendment" {
  play(() => {
    utility = Utility()
    id = utility.published(tuesday_job("Leak", ["V5"], 8, 14))
    amend(utility.pam, id, tuesday_job("Leak", ["V5"], 8, 16))
    is_planner = each(true, false)
    tab = (if is_planner { utility.pam } else { utility.sam }).open_tab("/jobs/{id}")
    expect tab.is_visible("Edit the amendment") == is_planner
    tab.click("Discard")
    tab.click("Discard it")
    expect tab.count(css(".amendment")) == 0 and waiting_for(utility.pam, id) is none
  })
}

test "the list marks an amendment and counts it as a draft, until it lapses" {
  play(() => {
    utility = Utility()
    id = utility.published(tuesday_job("Leak", ["V5"], 8, 14))
    amend(utility.pam, id, tuesday_job("Leak", ["V5"], 8, 17))
    tab = utility.sam.open_tab("/jobs")
    expect tab.texts(css(".stats dd")) == ["1", "0", "1"]
    expect tab.texts(css("tbody .badge")) == ["Published", "Amendment waiting"]

    wait_until_tuesday(14)
    tab.reload()
    expect tab.texts(css(".stats dd")) == ["0", "0", "0"]
    expect tab.texts(css("tbody .badge")) == ["Finished"]
    expect not utility.pam.open_tab("/jobs/{id}").is_visible("Amend")
  })
}

test "another job is warned of a clash with an amendment, while the published plan still counts" {
  play(() => {
    utility = Utility()
    other = utility.published(tuesday_job("Hydrant", ["V1"], 8, 12))
    id = utility.drafted(tuesday_job("Leak", ["V3"], 8, 14))
    amend(utility.pam, other, tuesday_job("Hydrant", ["V4"], 11, 16))
    tab = utility.pam.open_tab("/jobs/{id}")
    expect tab.texts(css(".effects li")) == ["Aloe Street"]
    expect tab.texts(css(".clashes h3")) == ["Tue 2 Mar, 11:00 to 14:00"]
    expect tab.texts(css(".clashes li")) == ["Church Street", "Daisy Close"]
  })
}
