// What residents and staff read of a job that has been amended or finished early.
import test_tabs { css }
import server/scenarios { anonymous, wait }
import ../share/plan { PlanForm }
import ./helpers/accounts { invited, signed_in }
import ./helpers/days { wait_until_wednesday, wednesday_job }
import ./helpers/job_calls { amend, revise }
import ./helpers/sample_town { fynbos, hydrant, job_id, leak, sisulu, town_with }
import ./main { play }

with scenarios, test_tabs

test "a street's page gives the latest reason, and the previous period if that differed" {
  play(() => {
    town = town_with([hydrant])
    (id, typed) = (job_id(town, hydrant), wednesday_job(hydrant, ["V5"], 9, 13))
    tab = anonymous().open_tab("/streets/{fynbos}")
    shown = tab.screen()
    amend(town.pam, id, typed)
    tab.reload()
    expect tab.screen() == shown and tab.count(css(".changed")) == 0

    revise(town.sam, id, :amend)
    tab.reload()
    expect tab.texts(css("article h2")) == ["Wed 3 Mar, 09:00 to 13:00"]
    expect tab.texts(css(".changed p")) == [
      "This job was changed: The parts are late",
      "It was planned for Tue 2 Mar, 09:00 to 13:00.",
    ]

    amend(town.pam, id, PlanForm { ..typed, advice: "Fill a bucket." }, reason: "New advice")
    revise(town.sam, id, :amend)
    tab.reload()
    expect tab.texts(css(".changed p")) == ["This job was changed: New advice"]
    expect tab.is_visible("Fill a bucket.")
  })
}

test "a job's history has every published version, and who finished it" {
  play(() => {
    town = town_with([leak])
    (id, typed) = (job_id(town, leak), wednesday_job(leak, ["V14", "V15"], 12, 18))
    amend(
      town.pam,
      id,
      PlanForm { ..typed, advice: "The tanker will be at the school." },
      reason: "Roadworks",
    )
    wait(1h)
    revise(town.sam, id, :amend)
    expect anonymous().open_tab("/streets/{sisulu}").is_visible("The tanker will be at the school.")

    amend(town.pam, id, typed)
    amend(invited("piet", :planner).0, id, wednesday_job("Burst", ["V15", "V14", "V16"], 11, 20))
    revise(signed_in("admin"), id, :amend)
    wait_until_wednesday(14)
    revise(town.sam, id, :finish)

    tab = town.pam.open_tab("/jobs/{id}")
    expect tab.is_visible("Finished") and tab.is_visible("Wed 3 Mar, 11:00 to 14:00 (3 h)")
    expect tab.texts(css(".history span")) == [
      "Drafted by Admin",
      "Published by sam",
      "Amendment drafted by pam",
      "Amendment published by sam",
      "Amendment drafted by pam",
      "Amendment last edited by piet",
      "Amendment published by Admin",
      "Finished early by sam",
    ]
    times = tab.texts(css(".history small"))
    expect [times[2], times[3], times[7]]
      == ["Mon 1 Mar, 11:00", "Mon 1 Mar, 12:00", "Wed 3 Mar, 14:00"]
    expect tab.texts(css(".version p")) == [
      leak,
      "Wed 3 Mar, 12:00 to 18:00",
      "Closes V14, V15",
      "Advice: A tanker will be at the clinic.",
      leak,
      "Wed 3 Mar, 12:00 to 18:00",
      "Closes V14, V15",
      "Advice: The tanker will be at the school.",
      "Reason: Roadworks",
      "Burst",
      "Wed 3 Mar, 11:00 to 20:00",
      "Closes V15, V14, V16",
      "Reason: The parts are late",
    ]
  })
}
