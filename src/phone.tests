// On a phone, nothing that people have to read is cut short, or off the edge.
import calls { Seen }
import test_tabs { BrowserTab, css, open_tab }
import server/scenarios
import ./drafting { plan_of }
import ./main { play }
import ./publishing { Standing, Utility }
import ./village { tuesday_job }

with scenarios, test_tabs

const width = 390

fn call_off(utility: Utility, id: Str, reason: Str) {
  seen = Seen.of(Standing { plan: plan_of(utility.sam, id), is_published: true })
  utility.sam.send(Server.publishing.cancel(id, seen, reason))
}

test "all of the reason that a job was called off can be read" {
  play(() => {
    reason = each(
      Text(
        "The parts are late. The work will now be done on Friday 15 January, at the same times."
      ),
      "x".repeat(200),
    )
    utility = Utility()
    call_off(utility, utility.published(tuesday_job("Leak", ["V5"], 8, 14)), reason)
    tab = open_tab("/")
    tab.resize(width, 800)
    expect tab.texts(css(".called-off small")) == ["Was Tue 2 Mar, 08:00 to 14:00. {reason}"]
    expect not tab.overflows_horizontally(css("html, .called-off, .called-off small"))
  })
}
