import test_tabs { css, open_tab }
import server/scenarios { move_clock, wait }
import ./helpers/accounts { sign_in_by_form, signed_in }
import ./helpers/days { tuesday_job, wait_until_tuesday }
import ./helpers/network_calls { send_change }
import ./helpers/sample_town { leak, river }
import ./helpers/utility { Utility }
import ./helpers/village { daisy, dam }
import ./main { play }

test "an admin loads the sample town, but never over a network" with scenarios, test_tabs {
  play(() => {
    admin = signed_in("admin")
    tab = admin.open_tab("/network")
    tab.click("Load a sample town")
    expect tab.is_visible("2 reservoirs, 14 streets and 20 pipes")
    expect tab.count(css(".place")) == 18 and tab.count(css(".valve")) == 20
    expect tab.texts(css(".reservoir .name")) == ["Koppie Reservoir", "Vlei Reservoir"]
    tab.click("Jobs")
    wait(1s)  // for the worker
    expect tab.texts(css("tbody td:nth-child(5)")) == ["1", "0", "1", "2"]
    expect admin.send(Server.sample.load()) fails e and e.message.contains("network is empty")
  })
}

test "the example in README.md runs as it's shown" with scenarios, test_tabs {
  play(() => {
    tab = open_tab("/")
    tab.click("Sign in or join")
    sign_in_by_form(tab, "admin", "a-password")
    tab.click("Network")
    tab.click("Load a sample town")
    for (title, previewed) in [
      (river, "No street goes dry because of this job."),
      (leak, "6 streets cut off only by the overlap with “{river}”"),
    ] {
      tab.click("Jobs")
      tab.click(title)
      tab.click("Preview and publish")
      expect tab.has_text(css("dialog"), previewed)
      tab.click("Publish")
      wait(1s)
    }

    tab.click("Board")
    expect tab.texts(css(".street b")).size == 7
    tab.type("Find your street", "Biko")
    tab.press("enter")
    expect tab.texts(css("h1, article h2, article li span"))
      == ["Biko Street", "Wed 3 Mar, 12:00 to 16:00", "{river} (J1001)", "{leak} (J1002)"]
  })
}

test "the sample town isn't loaded if an old job would cut its streets off" with scenarios {
  play(() => {
    (utility, admin) = (Utility(), signed_in("admin"))
    id = utility.published(tuesday_job("Leak", ["V5"], 8, 12))
    wait_until_tuesday(12)
    for place in reverse dam..=daisy { send_change(utility.pam, :remove_place(place), none) }
    move_clock(-2h)
    expect admin.send(Server.sample.load()) fails e and e.message.contains("Cancel it first.")
    utility.call_off(id)
    admin.send(Server.sample.load())
  })
}

test "no screen breaks when it's used at random" with scenarios, test_tabs {
  set_time_limit(5m)
  play(() => {
    admin = signed_in("admin")
    admin.send(Server.sample.load())
    admin.open_tab(each("/", "/jobs", "/new-job", "/network")).run_random_steps(40)
  })
}
