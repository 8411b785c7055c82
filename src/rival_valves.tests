// A valve that one planner has saved is never dropped by another who hasn't been shown it.
import test_tabs { BrowserTab, css }
import server/scenarios { TestClient, wait }
import ./amending { amend }
import ./drafting { rewrite }
import ./jobs
import ./main { play }
import ./people { invited }
import ./publishing { Utility }
import ./village { tuesday_job }

with scenarios, test_tabs

// Pam has the form for Leak open, which closes V5. Piet can save it behind her back.
data Rivals { id: Text, is_amendment: Bool, tab: BrowserTab, piet: TestClient }

fn Rivals.new(is_amendment: Bool) -> Rivals {
  (utility, leak) = (Utility(), tuesday_job("Leak", ["V5"], 8, 14))
  id = if is_amendment { utility.published(leak) } else { utility.drafted(leak) }
  tab = utility.pam.open_tab("/jobs/{id}/{if is_amendment { "amend" } else { "edit" }}")
  if is_amendment { tab.type("The reason, as residents will read it", "Rain") }
  Rivals { id, is_amendment, tab, piet: invited("piet", :planner).0 }
}

fn Rivals.piet_saves(self, valves: List<Text>) {
  typed = tuesday_job("Leak", valves, 8, 14)
  if @is_amendment { amend(@piet, @id, typed, reason: "Rain") } else { rewrite(@piet, @id, typed) }
}

fn Rivals.pam_saves(self) { @tab.click(css("form .primary")) }

fn Rivals.saved(self) -> List<Text> {
  job = @piet.send(Server.jobs.one(@id))
  (job.amendment?.plan else job.plan).closure.valves
}

test "a planner reads the valves that another has saved, before choosing whose to keep" {
  set_time_limit(2m)
  play(() => {
    rivals = Rivals(each(true, false))
    tab = rivals.tab
    tab.press_in("Valve V1", "enter")
    rivals.piet_saves(["V5", "V4"])
    wait(3s)
    rivals.pam_saves()
    expect rivals.saved() == ["V5", "V4"]
    saved_one = if rivals.is_amendment { "The saved amendment" } else { "The saved draft" }
    expect tab.has_text(css("form"), "{saved_one} closes V5 and V4.")

    (answer, other_valve) = each(("Keep mine", "V1"), ("Use theirs", "V4"))
    valves: List<Text> = ["V5", other_valve]
    tab.click(answer)
    expect Set.of(tab.texts(css(".shut text"))) == Set.of(valves)
    rivals.pam_saves()
    expect rivals.saved() == valves and tab.address() == "/jobs/{rivals.id}"
  })
}
