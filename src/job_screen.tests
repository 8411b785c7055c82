import test_tabs { css }
import server/scenarios
import ./main { play }
import ./publishing { Utility }
import ./village { tuesday_job }

with scenarios, test_tabs

test "a job's screen tells its own effect from an overlap's, phase by phase" {
  play(() => {
    utility = Utility()
    _ = utility.published(tuesday_job("Hydrant", ["V2", "V4"], 11, 16))
    tab = utility.sam.open_tab("/jobs/{utility.drafted(tuesday_job("Leak", ["V1", "V3"], 8, 14))}")
    expect tab.is_visible("Tue 2 Mar, 08:00 to 14:00 (6 h)")
    expect tab.texts(css(".valves div")) == ["Dam to Aloe Street", "Aloe Street to Church Street"]
    expect tab.texts(css(".effects h3"))
      == ["Tue 2 Mar, 08:00 to 14:00", "Tue 2 Mar, 11:00 to 14:00"]
    expect tab.texts(css(".effects p")) == [
      "1 street cut off by this job alone",
      "2 streets cut off only by the overlap with “Hydrant”",
    ]
    expect tab.texts(css(".effects li")) == ["Aloe Street", "Church Street", "Daisy Close"]
    expect tab.count(css(".clashes")) == 0

    expect tab.texts(css(".shut text")) == ["V1", "V3"]
    expect tab.texts(css(".shut-elsewhere text")) == ["V2", "V4"]
    expect tab.texts(css(".cut-off .name")) == ["Aloe Street"]
    expect tab.texts(css(".dry-anyway .name")) == ["Baobab Road"]
    expect tab.texts(css(".overlap .name")) == ["Church Street", "Daisy Close"]
    expect tab.count(css(".pipe.still")) == 5

    tab.click("From Tue 2, 08:00")
    expect tab.texts(css(".flowing .name"))
      == ["Dam", "Baobab Road", "Church Street", "Daisy Close"]
    expect tab.count(css(".pipe.still")) == 2
  })
}

test "staff are warned of a clash with another draft, until that's cancelled" {
  play(() => {
    utility = Utility()
    other = utility.drafted(tuesday_job("Hydrant", ["V4"], 11, 16))
    tab = utility.pam.open_tab("/jobs/{utility.drafted(tuesday_job("Leak", ["V3"], 8, 14))}")
    expect tab.is_visible("No street goes dry because of this job.")
    expect tab.texts(css(".clashes li")) == ["Church Street", "Daisy Close"]
    utility.call_off(other, is_published: false)
    expect scenarios.becomes_true(5s, () => tab.count(css(".clashes")) == 0)
  })
}
