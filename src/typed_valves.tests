// A valve that a planner has typed is never left out of the job without a word.
import test_tabs { BrowserTab, css }
import server/scenarios
import ./amending { waiting_for }
import ./jobs
import ./main { play }
import ./publishing { Utility }
import ./village { tuesday_job }

with scenarios, test_tabs

const title = "The work, as residents will read it"
const reason = "The reason, as residents will read it"
const field = "Valves to close"

fn messages(tab: BrowserTab) -> List<Text> { tab.texts(css(".field-error")) }

test "a new job isn't saved until the valve that was typed has been picked" {
  play(() => {
    utility = Utility()
    tab = utility.pam.open_tab("/new-job")
    tab.type(title, "Hydrant")
    tab.press_in("Valve V3", "enter")
    tab.type(field, "V4")
    tab.type("Advice for residents", "Fill a bucket")
    tab.click("Save draft")
    expect utility.pam.send(Server.jobs.list()).is_empty()
    expect messages(tab) == ["“V4” hasn't been chosen. Pick a valve, or clear the text."]
    expect [title, field, "Advice for residents"].map(it => tab.value(it))
      == ["Hydrant", "V4", "Fill a bucket"]

    tab.click(field)
    tab.click("V4: Baobab Road to Church Street")
    tab.click("Save draft")
    expect tab.texts(css(".valves .badge")) == ["V3", "V4"]
    expect tab.texts(css(".effects li")) == ["Church Street", "Daisy Close"]
  })
}

test "an amendment isn't saved until text that's no valve has been cleared" {
  play(() => {
    utility = Utility()
    id = utility.published(tuesday_job("Leak", ["V5"], 8, 14))
    tab = utility.pam.open_tab("/jobs/{id}/amend")
    tab.type("End time", "16:00")
    tab.type(reason, "Rain")
    tab.type(field, "V99")
    tab.click("Save amendment")
    expect waiting_for(utility.pam, id) is none
    expect messages(tab) == ["“V99” hasn't been chosen. Pick a valve, or clear the text."]

    tab.type(field, "")
    tab.click("Save amendment")
    expect waiting_for(utility.pam, id)?.plan.closure.valves == ["V5"]
  })
}
