// A valve that one planner has saved is never dropped by another who hasn't been shown it.
import random
import test_tabs { BrowserTab, css }
import server/scenarios { TestClient, wait }
import ./helpers/accounts { invited }
import ./helpers/days { tuesday_job }
import ./helpers/job_calls { amend, rewrite }
import ./helpers/utility { Utility }
import ./jobs
import ./main { play }

with scenarios, test_tabs

// Pam has the form for Leak open, which closes V5. Piet can save it behind her back.
data Rivals { id: Text, is_amendment: Bool, tab: BrowserTab, piet: TestClient }

fn Rivals.new(is_amendment: Bool) -> Rivals {
  (utility, leak) = (Utility(), tuesday_job("Leak", ["V5"], 8, 14))
  id = if is_amendment { utility.published(leak) } else { utility.drafted(leak) }
  tab = utility.pam.open_tab("/jobs/{id}/{if is_amendment { "amend" } else { "edit" }}")
  if is_amendment { tab.type("The reason, as residents will read it", "Rain") }
  Rivals { id, is_amendment, tab, piet: invited("piet", :planner).0 }
}

fn Rivals.piet_saves(self, valves: List<Text>) {
  typed = tuesday_job("Leak", valves, 8, 14)
  if @is_amendment { amend(@piet, @id, typed, reason: "Rain") } else { rewrite(@piet, @id, typed) }
}

fn Rivals.pam_saves(self) { @tab.click(css("form .primary")) }

fn Rivals.saved(self) -> List<Text> {
  job = @piet.send(Server.jobs.one(@id))
  (job.amendment?.plan else job.plan).closure.valves
}

test "a planner reads the valves that another has saved, before choosing whose to keep" {
  set_time_limit(2m)
  play(() => {
    rivals = Rivals(each(true, false))
    tab = rivals.tab
    tab.press_in("Valve V1", "enter")
    rivals.piet_saves(["V5", "V4"])
    wait(3s)
    rivals.pam_saves()
    expect rivals.saved() == ["V5", "V4"]
    saved_one = if rivals.is_amendment { "The saved amendment" } else { "The saved draft" }
    expect tab.has_text(css("form"), "{saved_one} closes V5 and V4.")

    (answer, other_valve) = each(("Keep mine", "V1"), ("Use theirs", "V4"))
    valves: List<Text> = ["V5", other_valve]
    tab.click(answer)
    expect Set.of(tab.texts(css(".shut text"))) == Set.of(valves)
    rivals.pam_saves()
    expect rivals.saved() == valves and tab.address() == "/jobs/{rivals.id}"
  })
}

// ## Any order of steps

const tags: List<Text> = ["V1", "V2", "V3", "V4", "V5"]

// The diagram is left out, since it has every tag.
fn Rivals.tags_in_form(self) -> List<Text> {
  tags.filter(tag => @tab.has_text(css("form .card"), tag))
}

test "however two planners' saves interleave, neither drops a saved valve that they weren't shown" {
  set_time_limit(5m)
  play(() => {
    seed = u32(each(0..10))
    rivals = Rivals(is_amendment: seed % 2 == 0)
    tab = rivals.tab
    var rng = random.new(seed)

    // The valves that Pam has been shown since Piet last saved.
    var shown = List<Text>()
    tab.type("Advice for residents", "Fill a bucket")
    for round in 0..8 {
      if rng.below(3) > 0 { tab.press_in("Valve {tags[rng.below(4)]}", "enter") }
      if round == 0 or rng.below(4) == 0 {
        // He may save while her own save is on its way.
        if round == 0 and rng.below(2) == 0 {
          tab.set_network(:late_request(2s))
          rivals.pam_saves()
        }

        rivals.piet_saves(rng.sample(tags, 2))
        shown = []
        wait(3s)
        if rng.below(3) == 0 { tab.reload() }
      }

      shown += rivals.tags_in_form()
      answer = if rng.below(4) == 0 { "Use theirs" } else { "Keep mine" }
      if tab.count(css("button", text: answer)) > 0 { tab.click(answer) }
      before = rivals.saved()
      wait(1s)
      rivals.pam_saves()
      expect before.filter(tag => not rivals.saved().has(tag) and not shown.has(tag)) == []
      if tab.address() == "/jobs/{rivals.id}" { return }
    }
  })
}
