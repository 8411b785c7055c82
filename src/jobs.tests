import test_tabs { css }
import server/scenarios { wait }
import ./helpers/days { tuesday_job, wait_until_tuesday }
import ./helpers/network_calls { confirm_change }
import ./helpers/utility { Utility }
import ./helpers/village
import ./main { play }

with scenarios, test_tabs

test "the list shows where each job stands, and what the current ones cut off" {
  play(() => {
    utility = Utility()
    utility.call_off(utility.published(tuesday_job("Meter", ["V1"], 8, 20)))
    _ = utility.published(tuesday_job("Flush", ["V5"], 6, 8))
    _ = utility.drafted(tuesday_job("Survey", ["V5"], 6, 9))
    _ = utility.published(tuesday_job("Hydrant", ["V4"], 11, 16))
    _ = utility.published(tuesday_job("Leak", ["V3"], 8, 14))
    _ = utility.drafted(tuesday_job("Tap", ["V5"], 18, 19))
    _ = utility.drafted(tuesday_job("Reline", ["V1"], 15, 17))
    wait_until_tuesday(9)

    tab = utility.sam.open_tab("/jobs")
    wait(1s)  // for the worker
    expect tab.texts(css(".stats dd")) == ["2", "1", "1"]
    expect tab.texts(css("tbody .row-link"))
      == ["Reline", "Tap", "Leak", "Hydrant", "Flush", "Survey", "Meter"]
    expect tab.texts(css("tbody .badge"))
      == ["Draft", "Draft", "Under way", "Published", "Finished", "Expired", "Cancelled"]
    expect tab.texts(css("tbody td:nth-child(5)"))[..4] == ["3", "1", "2", "2"]
    expect tab.texts(css("tbody td:nth-child(6)"))[..4] == [
      "Overlap with a published job",
      "",
      "Overlap with a published job",
      "Overlap with a draft",
    ]
    expect not tab.is_visible("New job")
  })
}

test "an empty list says so, and offers a planner a new job" {
  play(() => {
    tab = Utility().pam.open_tab("/jobs")
    expect tab.is_visible("No jobs have been drafted yet.") and tab.is_visible("New job")
  })
}

test "a draft isn't blamed for the overlap of a published job that has its title" {
  play(() => {
    utility = Utility()
    _ = utility.published(tuesday_job("Hydrant", ["V4"], 11, 16))
    _ = utility.drafted(tuesday_job("Hydrant", ["V4"], 20, 22))
    tab = utility.sam.open_tab("/jobs/{utility.drafted(tuesday_job("Leak", ["V3"], 8, 14))}")
    expect tab.texts(css(".effects li")) == ["Church Street", "Daisy Close"]
    expect tab.texts(css(".clashes li")) == []
    tab.visit("/jobs")
    wait(1s)
    expect tab.texts(css("tbody td:nth-child(6)"))[0] == "Overlap with a published job"
  })
}

test "the list says that it's still checking a job, and checks again after a change" {
  play(() => {
    utility = Utility()
    _ = utility.drafted(tuesday_job("Leak", ["V3"], 8, 14))
    tab = utility.sam.open_tab("/jobs")
    wait(1s)
    expect tab.texts(css("tbody td"))[4..6] == ["0", ""]

    _ = utility.published(tuesday_job("Hydrant", ["V4"], 11, 16))
    while tab.count(css("tbody .badge", text: "Published")) == 0 { wait(1ms) }
    expect tab.texts(css("tbody td"))[4..6] == ["", "Checking…"]
    wait(1s)
    expect tab.texts(css("tbody td"))[4..6] == ["2", "Overlap with a published job"]
    confirm_change(utility.pam, :add_pipe(village.dam, village.church, "V6"))
    wait(3s)
    expect tab.texts(css("tbody td"))[4..6] == ["0", ""]
  })
}
