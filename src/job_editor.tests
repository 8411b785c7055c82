import test_tabs { BrowserTab, css, open_blank_tab }
import server/scenarios { wait }
import ./helpers/accounts { sign_in_by_form }
import ./helpers/days { tuesday_job }
import ./helpers/job_calls { plan_of }
import ./helpers/network_calls { remove_pipe_tagged }
import ./helpers/utility { Utility }
import ./jobs
import ./main { play }

with scenarios, test_tabs

const title = "The work, as residents will read it"

test "a planner sees what a job cuts off as they pick its valves, and it's saved once" {
  play(() => {
    utility = Utility()

    // The device's own zone mustn't shift the times.
    tab = open_blank_tab()
    tab.set_time_zone("Asia/Tokyo")
    tab.visit("/new-job")
    sign_in_by_form(tab, "pam", "a-password")

    tab.type(title, "New hydrant")
    tab.click("Save draft")
    expect tab.is_visible("Choose at least one valve to close.")

    tab.press_in("Valve V1", "enter")
    expect tab.is_visible("No street goes dry because of this job.")
    tab.type("Valves to close", "baobab road to")
    tab.click("V4: Baobab Road to Church Street")
    expect tab.texts(css(".effects li")) == ["Aloe Street", "Church Street", "Daisy Close"]
    for valve in ["Valve V1", "Valve V3"] { tab.press_in(valve, "enter") }
    expect tab.texts(css(".cut-off .name")) == ["Church Street", "Daisy Close"]

    tab.set_network(each(:ok, :lost_reply(1)))
    tab.click("Save draft")
    wait(45s)
    expect tab.is_visible("Wed 3 Mar, 08:00 to 16:00 (8 h)")
    [saved] = utility.pam.send(Server.jobs.list()) else panic("there should be one job")
    expect saved.plan.closure.valves == ["V4", "V3"]
  })
}

test "a job has no diagram until it ends after its start" {
  play(() => {
    tab = Utility().pam.open_tab("/new-job")
    tab.press_in("Valve V5", "enter")
    tab.type("End time", "08:00")
    expect tab.is_visible("Give the job an end that's after its start, to see what it cuts off.")
    expect tab.count(css(".diagram")) == 0

    tab.type("End time", "09:30")
    expect tab.is_visible("That's 1 h 30 min, in South African time.")
    expect tab.texts(css(".effects h3, .effects li"))
      == ["Wed 3 Mar, 08:00 to 09:30", "Daisy Close"]
  })
}

test "a planner edits a draft, is told of a backward period, and then deletes it" {
  play(() => {
    utility = Utility()
    tab = utility.pam.open_tab("/jobs/{utility.drafted(tuesday_job("Leak", ["V5"], 8, 14))}")
    tab.click("Edit")
    tab.type("End time", "07:00")
    tab.click("Save draft")
    expect tab.is_visible("A job has to end after it starts.")
    tab.type("End date", "2027-03-03")
    tab.click("Save draft")
    expect tab.is_visible("Tue 2 Mar, 08:00 to Wed 3 Mar, 07:00 (23 h)")
    expect tab.texts(css(".history span")) == ["Drafted by pam", "Last edited by pam"]

    tab.click("Delete")
    tab.click("Delete it")
    expect tab.address() == "/jobs" and utility.pam.send(Server.jobs.list()).is_empty()
  })
}

test "a published job can be copied but not edited, and a supervisor can do neither" {
  play(() => {
    utility = Utility()
    id = utility.published(tuesday_job("Leak", ["V5"], 8, 14))
    tab = utility.pam.open_tab("/jobs/{id}")
    expect not tab.is_visible("Edit")
    tab.click("Copy to a new draft")
    tab.click("Save draft")
    expect tab.is_visible("Draft")
    expect utility.pam.send(Server.jobs.list()).map(job => job.plan)
      == List.filled(2, plan_of(utility.pam, id))
    expect utility.sam.open_tab("/new-job")
      .is_visible("Only a planner can change the network or a draft.")
  })
}

test "a copy of a job isn't saved if one of its valves has since been removed" {
  play(() => {
    utility = Utility()
    id = utility.published(tuesday_job("Leak", ["V4", "V5"], 8, 14))
    utility.call_off(id)
    remove_pipe_tagged(utility.pam, "V4")
    tab = utility.pam.open_tab("/jobs/{id}")
    expect tab.has_text(css("main .alert"), "This job isn't on the board.")
    expect tab.texts(css(".valves .badge, .valves div"))
      == ["V4", "Since removed", "V5", "Church Street to Daisy Close"]

    tab.click("Copy to a new draft")
    tab.click("Save draft")
    expect tab.is_visible("V4 isn't in the network any more.")
    expect utility.pam.send(Server.jobs.list()).size == 1
  })
}

fn fill_in(tab: BrowserTab) {
  tab.type(title, "New hydrant")
  tab.type("End time", "19:00")
  tab.press_in("Valve V5", "enter")
}

test "a job that isn't saved yet outlasts a look at another screen, or a reload" {
  play(() => {
    utility = Utility()
    id = utility.drafted(tuesday_job("Leak", ["V1"], 8, 14))
    addresses: List<Text> = ["/new-job", "/new-job?like={id}", "/jobs/{id}/edit"]
    tab = utility.pam.open_tab(addresses[each(0..3)])
    fill_in(tab)
    if each(true, false) {
      tab.click("Network")
      tab.back()
    } else {
      tab.reload()
    }

    expect tab.texts(css(".shut text")).has("V5") and tab.value("End time") == "19:00"
    tab.click("Save draft")
    expect tab.texts(css("h1")) == ["New hydrant"] and tab.texts(css(".valves .badge")).has("V5")
  })
}

test "each form keeps its own typing" {
  play(() => {
    utility = Utility()
    leak = utility.published(tuesday_job("Leak", ["V5"], 8, 14))
    meter = utility.drafted(tuesday_job("Meter", ["V1"], 8, 14))
    other = utility.drafted(tuesday_job("Other", ["V1"], 8, 14))
    forms: List<(Text, Text)> = [
      ("/new-job", "One"),
      ("/jobs/{meter}/edit", "Two"),
      ("/jobs/{leak}/amend", "Three"),
    ]
    tab = utility.pam.open_tab("/jobs")
    for (address, typed) in forms {
      tab.visit(address)
      tab.type(title, typed)
    }

    tab.reload()
    for (address, typed) in forms {
      tab.visit(address)
      expect tab.value(title) == typed
    }

    tab.visit("/jobs/{other}/edit")
    expect tab.value(title) == "Other"
  })
}

test "a copy and a blank job keep their typing apart, though they share a screen" {
  play(() => {
    utility = Utility()
    id = utility.drafted(tuesday_job("Leak", ["V5"], 8, 14))
    tab = utility.pam.open_tab("/new-job?like={id}")
    tab.type(title, "Burst")
    tab.visit("/new-job")
    expect tab.value(title) == "" and tab.texts(css(".shut text")) == []
    tab.back()
    expect tab.value(title) == "Burst" and tab.texts(css(".shut text")) == ["V5"]
  })
}

test "a job that was saved, cancelled or left at sign-out doesn't come back in the form" {
  play(() => {
    tab = Utility().pam.open_tab("/new-job")
    fill_in(tab)
    ending = each("Save draft", "Cancel", "Your account")
    tab.click(ending)
    if ending == "Your account" {
      tab.set_allowed(:dialogs, true)
      tab.click("Sign out")
      tab.visit("/sign-in")
      sign_in_by_form(tab, "pam", "a-password")
    }

    tab.visit("/new-job")
    expect tab.texts(css(".shut text")) == [] and tab.value("End time") == "16:00"
    expect not tab.screen().contains("New hydrant")
  })
}
