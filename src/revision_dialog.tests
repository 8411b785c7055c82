import test_tabs { css }
import server/scenarios { becomes_true, wait }
import ./helpers/days { tuesday_job, wait_until_tuesday, wait_until_wednesday, wednesday_job }
import ./helpers/job_calls { amend }
import ./helpers/sample_town { job_id, leak, publish_titled, river, town_with }
import ./helpers/screens { listed_streets, plan_changes }
import ./helpers/utility { Utility }
import ./jobs
import ./main { play }

with scenarios, test_tabs

test "a supervisor sees what an amendment changes, with losses first, and publishes it" {
  play(() => {
    utility = Utility()
    id = utility.published(tuesday_job("Leak", ["V5"], 8, 14))
    amend(utility.pam, id, tuesday_job("Leak", ["V3", "V4"], 10, 14))
    expect not utility.pam.open_tab("/jobs/{id}").is_visible("Preview the amendment")
    tab = utility.sam.open_tab("/jobs/{id}")
    expect not tab.is_visible("Finish early")
    tab.click("Preview the amendment")
    expect tab.has_text(css("dialog"), "Reason: The parts are late")
    expect plan_changes(tab, "dialog")
      == ["Period | Tue 2 Mar, 08:00 to 14:00 | Tue 2 Mar, 10:00 to 14:00", "Valves | V5 | V3, V4"]
    expect listed_streets(tab) == [
      "Daisy Close Loses dry time | Tue 2 Mar, 08:00 to 14:00 | Tue 2 Mar, 10:00 to 14:00",
      "Church Street | None | Tue 2 Mar, 10:00 to 14:00",
    ]

    tab.set_network(each(:ok, :lost_reply(1)))
    tab.click("Publish")
    expect becomes_true(45s, () => tab.is_visible("The amendment is published."))
    expect tab.is_visible("Amendment published by sam") and tab.count(css("dialog[open]")) == 0
    expect tab.is_visible("Tue 2 Mar, 10:00 to 14:00 (4 h)") and tab.count(css(".amendment")) == 0
  })
}

test "another job or an edit stops the supervisor until they look again" {
  play(() => {
    town = town_with([river])
    (id, typed) = (job_id(town, river), wednesday_job(river, ["V12"], 8, 20))
    amend(town.pam, id, typed)
    tab = town.sam.open_tab("/jobs/{id}")
    tab.click("Preview the amendment")
    expect tab.is_visible("This alters no street's coming dry periods.")
    publish_titled(town, leak)
    wait(1s)
    tab.click("Publish")
    expect tab.has_text(css("dialog"), "has changed since you previewed it")
    tab.click("Look again")
    expect tab.is_visible("This would alter the coming dry periods of 6 streets.")
    expect listed_streets(tab)[0]
      == "Biko Street, Masakhane | Wed 3 Mar, 12:00 to 16:00 | Wed 3 Mar, 12:00 to 18:00"

    amend(town.pam, id, typed, reason: "The river is high")
    expect becomes_true(5s, () => tab.is_disabled("Publish"))
    expect tab.has_text(css("dialog"), "Reason: The parts are late")
    wait(1s)
    tab.click("Look again")
    expect tab.has_text(css("dialog"), "Reason: The river is high")
    tab.click("Publish")
    expect tab.is_visible("Amendment published by sam")
  })
}

test "a supervisor finishes a job early, once they've seen who gets water back" {
  play(() => {
    town = town_with([river, leak])
    id = job_id(town, river)
    wait_until_wednesday(14)
    expect not town.pam.open_tab("/jobs/{id}").is_visible("Finish early")
    tab = town.sam.open_tab("/jobs/{id}")
    tab.click("Finish early")
    tab.type(css("dialog input"), "makeba")
    tab.press_in(css("dialog input"), "enter")
    expect becomes_true(2s, () => listed_streets(tab).size == 1)
    tab.click("Not now")
    expect town.sam.send(Server.jobs.one(id)).status is :under_way
    wait(1s)
    tab.click("Finish early")
    expect listed_streets(tab).size == 6
    expect listed_streets(tab)[0]
      == "Biko Street, Masakhane Loses dry time | Now, until 16:00 | None"

    wait(5m)
    tab.click("Finish it")
    expect tab.is_visible("The job is finished.") and tab.is_visible("Finished early by sam")
    expect tab.is_visible("Finished") and tab.is_visible("Wed 3 Mar, 08:00 to 14:05 (6 h 5 min)")
    expect not tab.is_visible("Finish early") and not tab.is_visible("Cancel job")
  })
}

test "an amendment whose own end has passed says so, and isn't offered for a preview" {
  play(() => {
    utility = Utility()
    id = utility.published(tuesday_job("Leak", ["V5"], 8, 14))
    amend(utility.pam, id, tuesday_job("Leak", ["V5"], 8, 10))
    wait_until_tuesday(10)
    tab = utility.sam.open_tab("/jobs/{id}")
    expect tab.is_visible("Its period has passed, so it needs new dates to be published.")
    expect not tab.is_visible("Preview the amendment")
    tab.click("Finish early")
    expect tab.has_text(css("dialog"), "The amendment that's waiting will lapse.")
  })
}
