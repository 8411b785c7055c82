// A valve that a planner has typed is never left out of the job without a word.
import random
import test_tabs { BrowserTab, css }
import server/scenarios { TestClient, wait }
import ./helpers/accounts { invited }
import ./helpers/days { tuesday_job }
import ./helpers/job_calls { rewrite, waiting_for }
import ./helpers/utility { Utility }
import ./jobs
import ./main { play }

with scenarios, test_tabs

const title = "The work, as residents will read it"
const reason = "The reason, as residents will read it"
const field = "Valves to close"

fn messages(tab: BrowserTab) -> List<Text> { tab.texts(css(".field-error")) }

test "a new job isn't saved until the valve that was typed has been picked" {
  play(() => {
    utility = Utility()
    tab = utility.pam.open_tab("/new-job")
    tab.type(title, "Hydrant")
    tab.press_in("Valve V3", "enter")
    tab.type(field, "V4")
    tab.type("Advice for residents", "Fill a bucket")
    tab.click("Save draft")
    expect utility.pam.send(Server.jobs.list()).is_empty()
    expect messages(tab) == ["“V4” hasn't been chosen. Pick a valve, or clear the text."]
    expect [title, field, "Advice for residents"].map(it => tab.value(it))
      == ["Hydrant", "V4", "Fill a bucket"]

    tab.click(field)
    tab.click("V4: Baobab Road to Church Street")
    tab.click("Save draft")
    expect tab.texts(css(".valves .badge")) == ["V3", "V4"]
    expect tab.texts(css(".effects li")) == ["Church Street", "Daisy Close"]
  })
}

test "an amendment isn't saved until text that's no valve has been cleared" {
  play(() => {
    utility = Utility()
    id = utility.published(tuesday_job("Leak", ["V5"], 8, 14))
    tab = utility.pam.open_tab("/jobs/{id}/amend")
    tab.type("End time", "16:00")
    tab.type(reason, "Rain")
    tab.type(field, "V99")
    tab.click("Save amendment")
    expect waiting_for(utility.pam, id) is none
    expect messages(tab) == ["“V99” hasn't been chosen. Pick a valve, or clear the text."]

    tab.type(field, "")
    tab.click("Save amendment")
    expect waiting_for(utility.pam, id)?.plan.closure.valves == ["V5"]
  })
}

test "the tag of a valve that's chosen already has to be cleared too, and the valve stays" {
  play(() => {
    utility = Utility()
    id = utility.published(tuesday_job("Leak", ["V5", "V3", "V4"], 8, 14))
    tab = utility.pam.open_tab("/jobs/{id}")
    tab.click("Amend")
    expect tab.is_visible("The published plan closes V5, V3 and V4.")
    tab.type("End time", "16:00")
    tab.type(reason, "Rain")
    tab.type(field, "v5")
    tab.click("Save amendment")
    expect waiting_for(utility.pam, id) is none
    expect messages(tab) == ["“v5” is chosen already. Clear the text."]

    tab.type(field, "")
    tab.click("Save amendment")
    expect waiting_for(utility.pam, id)?.plan.closure.valves == ["V5", "V3", "V4"]
  })
}

test "the text outlasts another planner's save, but not Cancel" {
  play(() => {
    utility = Utility()
    id = utility.drafted(tuesday_job("Leak", ["V5"], 8, 14))
    tab = utility.pam.open_tab("/jobs/{id}/edit")
    tab.type(field, "V4")
    rewrite(invited("piet", :planner).0, id, tuesday_job("Leak", ["V3"], 8, 16))
    wait(3s)
    for _ in 0..2 {
      tab.click("Save draft")
      wait(1s)
    }

    expect tab.value(field) == "V4" and messages(tab).any(it => it.contains("hasn't been chosen"))
    tab.click("Cancel")
    tab.click("Edit")
    expect tab.value(field) == ""
  })
}

// ## Any order of steps

// What the planner has asked for so far.
data Wanted { valves: List<Text>, text: Text = "" }

const tags: List<Text> = ["V1", "V2", "V3", "V4"]
const texts: List<Text> = ["V4", "v2", "V5", "V99", " baobab road ", "V1, V2", " ", ""]

fn Wanted.take_step(edit self, tab: BrowserTab, edit rng: random.Rng) {
  tag = tags[rng.below(tags.size)]
  match rng.below(7) {
    0 | 1 => {
      @text = texts[rng.below(texts.size)]
      tab.type(field, @text)
    }
    2 if not @valves.has(tag) => {
      tab.type(field, tag)
      tab.press("enter")
      @valves.push(tag)
      @text = ""
    }
    2 | 3 => {
      tab.press_in("Valve {tag}", "enter")
      if @valves.has(tag) { return @valves.retain(it => it != tag) }
      @valves.push(tag)
      if @text.upper_ascii() == tag { @text = "" }
    }
    4 => tab.type("Advice for residents", "Fill {rng.below(9)} buckets")
    5 => tab.reload()
    else => {
      tab.click("Board")
      tab.back()
    }
  }
}

// The valves of each draft or amendment that has been given the title "Hydrant".
fn saved_valves(planner: TestClient) -> List<List<Text>> {
  planner.send(Server.jobs.list())
    .map(job => job.amendment?.plan else job.plan)
    .filter(plan => plan.title == "Hydrant")
    .map(plan => plan.closure.valves)
}

test "whatever a planner does in any form, what's saved has each valve that they asked for" {
  set_time_limit(5m)
  play(() => {
    (utility, leak) = (Utility(), tuesday_job("Leak", ["V5"], 8, 14))
    seed = u32(each(0..18))
    var rng = random.new(seed), wanted = Wanted { valves: ["V5"] }
    address = match seed % 3 {
      0 => "/new-job?like={utility.drafted(leak)}"
      1 => "/jobs/{utility.drafted(leak)}/edit"
      else => "/jobs/{utility.published(leak)}/amend"
    }

    tab = utility.pam.open_tab(address)
    tab.type(title, "Hydrant")
    if address.ends_with("amend") { tab.type(reason, "Rain") }
    for _ in 0..6 { wanted.take_step(tab, edit rng) }
    tab.click(css("form .primary"))
    if not wanted.text.is_blank() {
      expect saved_valves(utility.pam) == [] and tab.value(field) == wanted.text
      expect messages(tab).map(it => it.starts_with("“{wanted.text}”")) == [true]
      tab.type(field, "")
      tab.click(css("form .primary"))
    }

    expect saved_valves(utility.pam) == [wanted.valves]
  })
}
