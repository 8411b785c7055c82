import server/scenarios { anonymous, kill, start }
import ../share/sast
import ../share/supply { Pipe }
import ./helpers/days { tuesday_job, wait_until_tuesday }
import ./helpers/job_calls { preview_draft }
import ./helpers/network_calls { confirm_change }
import ./helpers/utility { Utility }
import ./helpers/village { add_street, church, daisy, dam }
import ./jobs
import ./main { play }
import ./network { Feed }
import ./publishing

with scenarios

// What a visitor is told, as lines such as "Daisy Close 08:00-12:00".
fn listed() -> List<Text> {
  anonymous().send(Server.board.streets()).flat_map(street => street.dry.map(period => {
    "{street.name} {sast.clock_text(period.start)}-{sast.clock_text(period.end)}"
  }))
}

test "two harmless jobs dry a street while they overlap, until one is cancelled" {
  play(() => {
    utility = Utility()
    leak = utility.published(tuesday_job("Leak", ["V3"], 8, 14))
    _ = utility.drafted(tuesday_job("Hydrant", ["V4"], 11, 16))
    expect listed() == []
    _ = utility.published(tuesday_job("Hydrant", ["V4"], 11, 16))
    kill()
    start([])
    expect listed() == ["Church Street 11:00-14:00", "Daisy Close 11:00-14:00"]
    utility.call_off(leak)
    expect listed() == []
  })
}

test "the board follows the network as it changes" {
  play(() => {
    utility = Utility()
    _ = utility.published(tuesday_job("Leak", ["V5"], 8, 14))
    confirm_change(utility.pam, :add_pipe(dam, daisy, "V6"))
    expect listed() == []
    add_street(utility.pam, "Erica Way", Feed { from: daisy, valve: "V7" })
    confirm_change(utility.pam, :remove_pipe(Pipe { valve: "V6", from: dam, to: daisy }))
    expect listed() == ["Daisy Close 08:00-14:00", "Erica Way 08:00-14:00"]
  })
}

test "a dry period, or a job that was called off, is listed until its end" {
  play(() => {
    utility = Utility()
    _ = utility.published(tuesday_job("Leak", ["V5"], 8, 14))
    utility.call_off(utility.published(tuesday_job("Meter", ["V1"], 8, 14)))
    utility.call_off(utility.drafted(tuesday_job("Secret", ["V1"], 8, 14)), is_published: false)
    wait_until_tuesday(13)
    expect listed() == ["Daisy Close 08:00-14:00"]
    expect anonymous().send(Server.board.called_off()).map(job => job.title) == ["Meter"]
    wait_until_tuesday(14)
    expect listed() == [] and anonymous().send(Server.board.called_off()) == []
  })
}

test "jobs that were called off are listed soonest first, with the supervisor's reason" {
  play(() => {
    utility = Utility()
    for start in [12, 8, 12] {
      utility.call_off(utility.published(tuesday_job("Meter", ["V1"], start, 14)))
    }

    called_off = anonymous().send(Server.board.called_off())
    expect called_off.map(job => sast.clock_text(job.period.start)) == ["08:00", "12:00", "12:00"]
    expect called_off.all(job => job.reason == "The parts are late.")
  })
}

test "a street's report names the jobs behind each dry period, and no others" {
  play(() => {
    utility = Utility()
    _ = utility.published(tuesday_job("Leak", ["V3"], 8, 14))
    _ = utility.published(tuesday_job("Tap", ["V5"], 8, 20))
    _ = utility.published(tuesday_job("Hydrant", ["V4"], 11, 16))
    _ = utility.published(tuesday_job("Dam wall", ["V1", "V2"], 18, 19))
    outages = anonymous().send(Server.board.street(church)).outages
    expect outages.map(outage => outage.notices.map(it => it.title))
      == [["Leak", "Hydrant"], ["Dam wall"]]
    expect anonymous().send(Server.board.street(each(dam, 99))) fails e and e.kind is :not_found
  })
}

test "a job that has ended isn't named, though the street has been dry ever since it began" {
  play(() => {
    utility = Utility()
    _ = utility.published(tuesday_job("Leak", ["V5"], 8, 12))
    _ = utility.published(tuesday_job("Overrun", ["V5"], 12, 16))
    wait_until_tuesday(12)
    outages = anonymous().send(Server.board.street(daisy)).outages
    expect outages.map(outage => outage.notices.map(it => it.title)) == [["Overrun"]]
  })
}

test "a job is either a draft or on the board, even if the server crashes as it's published" {
  play(() => {
    utility = Utility()
    id = utility.drafted(tuesday_job("Leak", ["V5"], 8, 14))
    publishing = Server.publishing.publish(id, calls.Seen.of(preview_draft(utility.sam, id)))
    _ = simulate(() => utility.sam.post_call(publishing))
    [job] = utility.sam.send(Server.jobs.list()) else panic("there should be one job")
    expect listed().size == if job.status is :published { 1 } else { 0 }
  })
}
