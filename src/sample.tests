import test_tabs { css }
import server/scenarios { move_clock, wait }
import ./helpers/accounts { signed_in }
import ./helpers/days { tuesday_job, wait_until_tuesday }
import ./helpers/network_calls { send_change }
import ./helpers/utility { Utility }
import ./helpers/village { daisy, dam }
import ./main { play }

test "an admin loads the sample town, but never over a network" with scenarios, test_tabs {
  play(() => {
    admin = signed_in("admin")
    tab = admin.open_tab("/network")
    tab.click("Load a sample town")
    expect tab.is_visible("2 reservoirs, 14 streets and 20 pipes")
    expect tab.count(css(".place")) == 18 and tab.count(css(".valve")) == 20
    expect tab.texts(css(".reservoir .name")) == ["Koppie Reservoir", "Vlei Reservoir"]
    tab.click("Jobs")
    wait(1s)  // for the worker
    expect tab.texts(css("tbody td:nth-child(5)")) == ["1", "0", "1", "2"]
    expect admin.send(Server.sample.load()) fails e and e.message.contains("network is empty")
  })
}

test "the sample town isn't loaded if an old job would cut its streets off" with scenarios {
  play(() => {
    (utility, admin) = (Utility(), signed_in("admin"))
    id = utility.published(tuesday_job("Leak", ["V5"], 8, 12))
    wait_until_tuesday(12)
    for place in reverse dam..=daisy { send_change(utility.pam, :remove_place(place), none) }
    move_clock(-2h)
    expect admin.send(Server.sample.load()) fails e and e.message.contains("Cancel it first.")
    utility.call_off(id)
    admin.send(Server.sample.load())
  })
}

test "no screen breaks when it's used at random" with scenarios, test_tabs {
  set_time_limit(5m)
  play(() => {
    admin = signed_in("admin")
    admin.send(Server.sample.load())
    admin.open_tab(each("/", "/jobs", "/new-job", "/network")).run_random_steps(40)
  })
}
