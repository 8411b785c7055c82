// The references that residents quote, from publishing a job to reading about it.
import calls { Seen }
import tasks
import test_tabs { css }
import server/scenarios { becomes_true, kill, set_disk_fault, start, wait }
import ./drafting
import ./following
import ./helpers/accounts { joined }
import ./helpers/days { tuesday_job, wait_until_wednesday, wednesday_job }
import ./helpers/job_calls { amend, plan_of, preview_draft, revise }
import ./helpers/mails { mails_after }
import ./helpers/screens { called_off, page_of }
import ./helpers/utility { Utility }
import ./helpers/village { aloe, church }
import ./jobs
import ./main { play }
import ./publishing

with scenarios, test_tabs

// The first cuts off Aloe Street, and the two together cut off Church Street.
const hydrant = tuesday_job("Hydrant", ["V1", "V3"], 9, 13)
const leak = tuesday_job("Leak", ["V4"], 12, 15)

fn published_copy(utility: Utility, id: Text) -> Text {
  utility.published(utility.pam.send(Server.drafting.suggestion(id)) else panic("there's a job"))
}

test "a cancelled job keeps its reference, a copy gets its own, and a restart changes none" {
  play(() => {
    utility = Utility()
    (first, second) = (utility.published(hydrant), utility.published(leak))
    utility.call_off(second)
    expect called_off() == ["Leak (J1002)"]
    ids = [first, second, published_copy(utility, second)]
    expect ids.map(id => utility.reference_of(id)) == ["J1001", "J1002", "J1003"]
    kill()
    start([])
    expect ids.map(id => utility.reference_of(id)) == ["J1001", "J1002", "J1003"]
    expect page_of(church) == ["Tue 2 Mar, 12:00 to 13:00", "Hydrant (J1001)", "Leak (J1003)"]
    expect called_off() == ["Leak (J1002)"]
    expect utility.reference_of(utility.published(leak)) == "J1004"
  })
}

test "drafts leave no gaps, and jobs are numbered in the order that they're published" {
  play(() => {
    utility = Utility()
    (slow, dropped, deleted) = (utility.drafted(leak), utility.drafted(leak), utility.drafted(leak))
    utility.call_off(dropped, is_published: false)
    utility.pam.send(Server.drafting.delete(deleted, Seen.of(plan_of(utility.pam, deleted))))
    _ = preview_draft(utility.sam, slow)
    expect utility.reference_of(utility.published(hydrant)) == "J1001"
    expect [slow, dropped].map(id => utility.reference_of(id)) == ["none", "none"]
    utility.publish(slow)
    expect utility.reference_of(slow) == "J1002"
  })
}

test "jobs that are published at once, each twice over, get one reference each" {
  play(() => {
    simulate(only: [], () => {
      utility = Utility()
      ids = [9, 10, 11].map(hour => utility.drafted(tuesday_job("Leak", ["V4"], hour, hour + 1)))
      calls = ids.map(id => Server.publishing.publish(id, Seen.of(preview_draft(utility.sam, id))))
      replies = tasks.map_index(6, i => utility.sam.post_call(calls[i % 3]))
      expect replies.count(reply => reply.status() == 200) == 3
      expect ids.map(id => utility.reference_of(id)).sorted() == ["J1001", "J1002", "J1003"]
    })
  })
}

test "a crash as a job is published neither wastes a reference nor leaves the job without one" {
  play(() => {
    utility = Utility()
    id = utility.drafted(hydrant)
    publishing = Server.publishing.publish(id, Seen.of(preview_draft(utility.sam, id)))
    _ = simulate(() => utility.sam.post_call(publishing))
    is_published = utility.sam.send(Server.jobs.one(id)).status is :published
    expect [utility.reference_of(id), utility.reference_of(utility.published(leak))]
      == if is_published { ["J1001", "J1002"] } else { ["none", "J1001"] }
  })
}

test "a start that has no references to give still works on a full disk" {
  play(() => {
    _ = Utility().published(hydrant)
    kill()
    set_disk_fault(:full)
    start([])
    expect page_of(aloe) == ["Tue 2 Mar, 09:00 to 13:00", "Hydrant (J1001)"]
  })
}

// ## What staff see

test "a job's screen and its row in the list gain its reference when it's published" {
  play(() => {
    utility = Utility()
    id = utility.drafted(hydrant)
    (screen, list) = (utility.sam.open_tab("/jobs/{id}"), utility.pam.open_tab("/jobs"))
    expect screen.texts(css("h1")) + list.texts(css("tbody td:first-child"))
      == ["Hydrant", "Hydrant"]
    utility.publish(id)
    expect becomes_true(5s, () => screen.texts(css("h1")) == ["Hydrant J1001"])
    expect becomes_true(5s, () => list.texts(css("tbody td:first-child")) == ["Hydrant J1001"])
  })
}

test "the list's search finds a job by its reference, in capitals or not, with or without the J" {
  play(() => {
    utility = Utility()
    _ = (utility.published(hydrant), utility.published(leak), utility.drafted(leak))
    tab = utility.pam.open_tab("/jobs")
    for typed in ["j1002", "1002", "J1002", "J1003"] {
      tab.type(css("input[type=search]"), typed)
      wait(1s)
      expect tab.texts(css("tbody td:has(.row-link)"))
        == if typed == "J1003" { [] } else { ["Leak J1002"] }
    }
  })
}

// ## What residents read

test "a street's page gives the reference of each job in an overlap" {
  play(() => {
    utility = Utility()
    _ = (utility.published(hydrant), utility.published(leak))
    expect page_of(church) == ["Tue 2 Mar, 12:00 to 13:00", "Hydrant (J1001)", "Leak (J1002)"]
  })
}

test "two jobs that are alike in all else are told apart by their references" {
  play(() => {
    (utility, period) = (Utility(), "Tue 2 Mar, 09:00 to 13:00")
    first = utility.published(hydrant)
    _ = published_copy(utility, first)
    expect page_of(aloe) == [period, "Hydrant (J1001)", "Hydrant (J1002)"]
    utility.call_off(first)
    expect page_of(aloe) == [period, "Hydrant (J1002)"]
    expect called_off() == ["Hydrant (J1001)"]
  })
}

const about_aloe = "Water shutoffs have changed for Aloe Street"
const aloe_is_dry = "Aloe Street will be without water at these times:"

test "the street's page, the mail's text, the list and the job's screen give the same reference" {
  play(() => {
    utility = Utility()
    joined("rita").send(Server.following.set(aloe, true))
    id = utility.drafted(hydrant)
    expect mails_after(() => utility.publish(id))
      == [[about_aloe, aloe_is_dry, "Tue 2 Mar, 09:00 to 13:00", "- Hydrant (J1001)"]]
    expect page_of(aloe) == ["Tue 2 Mar, 09:00 to 13:00", "Hydrant (J1001)"]
    tab = utility.sam.open_tab("/jobs")
    expect tab.texts(css("tbody td:first-child")) == ["Hydrant J1001"]
    tab.click("Hydrant")
    expect tab.texts(css("h1")) == ["Hydrant J1001"]
  })
}

test "a job keeps its reference when it's renamed and moved, and when it's finished early" {
  play(() => {
    utility = Utility()
    id = utility.published(hydrant)
    joined("rita").send(Server.following.set(aloe, true))
    amend(utility.pam, id, wednesday_job("Two hydrants", ["V1", "V3"], 9, 13), reason: "Rain")
    expect mails_after(() => revise(utility.sam, id, :amend)) == [
      [
        about_aloe,
        aloe_is_dry,
        "Wed 3 Mar, 09:00 to 13:00",
        "- Two hydrants (J1001)",
        "The job “Two hydrants” (J1001) has been changed. Reason: Rain",
      ],
    ]
    expect page_of(aloe) == ["Wed 3 Mar, 09:00 to 13:00", "Two hydrants (J1001)"]

    wait_until_wednesday(10)
    expect mails_after(() => revise(utility.sam, id, :finish)) == [
      [
        about_aloe,
        "No shutoffs are planned for Aloe Street any more.",
        "The job “Two hydrants” (J1001) has finished early.",
      ],
    ]
    expect utility.reference_of(id) == "J1001"
  })
}
