import calls { Edit }
import test_tabs { css, open_tab }
import server/scenarios { anonymous }
import ../share/place { PlaceDetails }
import ./helpers/accounts { join_by_form, joined }
import ./helpers/days { tuesday_job }
import ./helpers/network_calls { removal_of }
import ./helpers/utility { Utility }
import ./helpers/village { add_street, aloe, daisy, dam, planner_with_village }
import ./main { play }
import ./network { Feed }

with scenarios

test "a visitor joins to follow their street, which is then first on their board" with test_tabs {
  play(() => {
    _ = Utility().published(tuesday_job("Tap", ["V5"], 6, 8))
    tab = open_tab("/streets/{daisy}")
    tab.click("Follow this street")
    join_by_form(tab, "rita")
    tab.visit("/")
    expect tab.texts(css(".followed h3")) == ["Daisy Close"]
    expect tab.texts(css(".followed p")) == ["The water goes off on Tue 2 Mar, 06:00."]
    expect joined("bo").send(Server.following.mine()) == []

    tab.click(css(".followed a"))
    tab.click("Stop following")
    tab.visit("/")
    expect tab.count(css(".followed h3")) == 0
  })
}

test "a resident can follow ten streets, and one that's removed no longer counts" {
  play(() => {
    (pam, rita) = (planner_with_village(), joined("rita"))
    expect anonymous().send(Server.following.set(daisy, true)) fails e and e.kind is :signed_out
    expect rita.send(Server.following.set(dam, true)) fails e and e.kind is :not_found
    for id in 6..=12 {
      add_street(pam, "Street {id}", Feed { from: dam, valve: "V{id}" })
    }

    for id in 2..=11 { rita.send(Server.following.set(id, true)) }
    expect rita.send(Server.following.set(12, true)) fails e
      and e.message == "You can follow up to 10 streets."
    pam.send(Server.network.remove_place(removal_of(pam, daisy)))
    rita.send(Server.following.set(12, true))
  })
}

test "following another street doesn't drop one that's off the board for a while" {
  play(() => {
    (pam, rita) = (planner_with_village(), joined("rita"))
    street = PlaceDetails { name: "Daisy Close" }
    junction = PlaceDetails { ..street, kind: :junction }
    rita.send(Server.following.set(daisy, true))
    _ = pam.send(Server.network.edit_place(daisy, Edit.of(street, junction)))
    rita.send(Server.following.set(aloe, true))
    expect rita.send(Server.following.mine()) == [aloe]
    _ = pam.send(Server.network.edit_place(daisy, Edit.of(junction, street)))
    expect rita.send(Server.following.mine()) == [daisy, aloe]
  })
}
