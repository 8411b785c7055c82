import test_tabs { css }
import server/scenarios { becomes_true, wait }
import ./following
import ./helpers/accounts { joined }
import ./helpers/days { tuesday_job, wait_until_tuesday }
import ./helpers/job_calls { rewrite }
import ./helpers/mails { mails_after }
import ./helpers/screens { called_off, page_of }
import ./helpers/utility { Utility }
import ./helpers/village { daisy }
import ./jobs
import ./main { play }

with scenarios, test_tabs

test "a job's screen tells its own effect from an overlap's, phase by phase" {
  play(() => {
    utility = Utility()
    _ = utility.published(tuesday_job("Hydrant", ["V2", "V4"], 11, 16))
    tab = utility.sam.open_tab("/jobs/{utility.drafted(tuesday_job("Leak", ["V1", "V3"], 8, 14))}")
    expect tab.is_visible("Tue 2 Mar, 08:00 to 14:00 (6 h)")
    expect tab.texts(css(".valves div")) == ["Dam to Aloe Street", "Aloe Street to Church Street"]
    expect tab.texts(css(".effects h3"))
      == ["Tue 2 Mar, 08:00 to 14:00", "Tue 2 Mar, 11:00 to 14:00"]
    expect tab.texts(css(".effects p")) == [
      "1 street cut off by this job alone",
      "2 streets cut off only by the overlap with “Hydrant”",
    ]
    expect tab.texts(css(".effects li")) == ["Aloe Street", "Church Street", "Daisy Close"]
    expect tab.count(css(".clashes")) == 0

    expect tab.texts(css(".shut text")) == ["V1", "V3"]
    expect tab.texts(css(".shut-elsewhere text")) == ["V2", "V4"]
    expect tab.texts(css(".cut-off .name")) == ["Aloe Street"]
    expect tab.texts(css(".dry-anyway .name")) == ["Baobab Road"]
    expect tab.texts(css(".overlap .name")) == ["Church Street", "Daisy Close"]
    expect tab.count(css(".pipe.still")) == 5

    tab.click("From Tue 2, 08:00")
    expect tab.texts(css(".flowing .name"))
      == ["Dam", "Baobab Road", "Church Street", "Daisy Close"]
    expect tab.count(css(".pipe.still")) == 2
  })
}

test "staff are warned of a clash with another draft, until that's cancelled" {
  play(() => {
    utility = Utility()
    other = utility.drafted(tuesday_job("Hydrant", ["V4"], 11, 16))
    tab = utility.pam.open_tab("/jobs/{utility.drafted(tuesday_job("Leak", ["V3"], 8, 14))}")
    expect tab.is_visible("No street goes dry because of this job.")
    expect tab.texts(css(".clashes li")) == ["Church Street", "Daisy Close"]
    utility.call_off(other, is_published: false)
    expect becomes_true(5s, () => tab.count(css(".clashes")) == 0)
  })
}

test "an edit made during a preview stops the supervisor until they look again" {
  play(() => {
    utility = Utility()
    id = utility.drafted(tuesday_job("Leak", ["V5"], 8, 14))
    expect not utility.pam.open_tab("/jobs/{id}").is_visible("Preview and publish")
    tab = utility.sam.open_tab("/jobs/{id}")
    tab.click("Preview and publish")
    expect tab.is_visible("Closes V5 on Tue 2 Mar, 08:00 to 14:00. That's 21 h from now.")

    rewrite(utility.pam, id, tuesday_job("Leak", ["V3", "V4"], 8, 14))
    expect becomes_true(5s, () => tab.is_disabled("Publish"))
    expect tab.texts(css("dialog li")) == ["Daisy Close"]
    wait(1s)
    tab.click("Look again")
    expect tab.texts(css("dialog li")) == ["Church Street", "Daisy Close"]

    tab.set_network(each(:ok, :lost_reply(1)))
    tab.click("Publish")
    expect becomes_true(45s, () => tab.is_visible("It's on the outage board."))
    expect tab.is_visible("Published by sam")
  })
}

test "a job that has begun says so in its preview, and dries its street once it's published" {
  play(() => {
    utility = Utility()
    id = utility.drafted(tuesday_job("Leak", ["V5"], 8, 14))
    wait_until_tuesday(10)
    tab = utility.sam.open_tab("/jobs/{id}")
    tab.click("Preview and publish")
    expect tab.is_visible("Closes V5 on Tue 2 Mar, 08:00 to 14:00. It has already begun.")
    tab.click("Publish")
    tab.visit("/streets/{daisy}")
    expect tab.is_visible("The water is off until Tue 2 Mar, 14:00.")
    expect page_of(daisy) == ["Now, until 14:00", "Leak (J1001)"]
  })
}

test "a slow Publish that an edit overtakes is refused, and the supervisor is told why" {
  play(() => {
    utility = Utility()
    id = utility.drafted(tuesday_job("Leak", ["V5"], 8, 14))
    tab = utility.sam.open_tab("/jobs/{id}")
    tab.click("Preview and publish")
    tab.set_network(:late_request(2s))
    tab.click("Publish")
    rewrite(utility.pam, id, tuesday_job("Leak", ["V5"], 8, 20))
    expect becomes_true(10s, () => tab.has_text(css("dialog"), "since it was last edited"))
    expect utility.sam.send(Server.jobs.one(id)).status is :draft
  })
}

test "a supervisor cancels a job, giving a reason" {
  play(() => {
    utility = Utility()
    tab = utility.sam.open_tab("/jobs/{utility.published(tuesday_job("Leak", ["V5"], 8, 14))}")
    tab.click("Cancel job")
    tab.type("Reason", "Rain is forecast.")
    tab.click("Cancel it")
    expect tab.texts(css(".history span"))
      == ["Drafted by pam", "Published by sam", "Cancelled by sam"]
    expect tab.is_visible("“Rain is forecast.”") and not tab.is_visible("Cancel job")
  })
}

test "residents hear nothing of a draft that's cancelled" {
  play(() => {
    utility = Utility()
    id = utility.drafted(tuesday_job("Leak", ["V5"], 8, 14))
    joined("rita").send(Server.following.set(daisy, true))
    tab = utility.sam.open_tab("/jobs/{id}")
    expect mails_after(() => {
      tab.click("Cancel job")
      expect tab.has_text(css("dialog"), "Only staff will read your reason.")
      tab.type("Reason", "Rain is forecast.")
      tab.click("Cancel it")
    }) == []

    expect tab.is_visible("Cancelled") and called_off() == [] and utility.reference_of(id) == "none"
  })
}
