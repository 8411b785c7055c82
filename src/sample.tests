import test_tabs { css }
import server/scenarios { wait }
import ./account { signed_in }
import ./main { play }

test "an admin loads the sample town, but never over a network" with scenarios, test_tabs {
  play(() => {
    admin = signed_in("admin")
    tab = admin.open_tab("/network")
    tab.click("Load a sample town")
    expect tab.is_visible("2 reservoirs, 14 streets and 20 pipes")
    expect tab.count(css(".place")) == 18 and tab.count(css(".valve")) == 20
    expect tab.texts(css(".reservoir .name")) == ["Koppie Reservoir", "Vlei Reservoir"]
    tab.click("Jobs")
    wait(1s)  // for the worker
    expect tab.texts(css("tbody td:nth-child(5)")) == ["1", "0", "1", "2"]
    expect admin.send(Server.sample.load()) fails e and e.message.contains("network is empty")
  })
}

test "no screen breaks when it's used at random" with scenarios, test_tabs {
  set_time_limit(5m)
  play(() => {
    admin = signed_in("admin")
    admin.send(Server.sample.load())
    admin.open_tab(each("/", "/jobs", "/new-job", "/network")).run_random_steps(40)
  })
}
