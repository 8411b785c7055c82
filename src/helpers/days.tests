// The days that scenes plan their jobs for. A scene starts on Monday 1 March, at 11:00 in South
// Africa.
import time { Date, TimeOfDay }
import server/scenarios { wait }
import ../../share/period { Period }
import ../../share/plan { PlanForm, Title }
import ../../share/sast

const tuesday = Date { year: 2027, month: 3, day: 2 }
const wednesday = Date { year: 2027, month: 3, day: 3 }

pub fn tuesday_job(title: Title, valves: List<Text>, start: Int, end: Int) -> PlanForm {
  PlanForm {
    title,
    valves,
    start_date: tuesday,
    start_time: o_clock(start),
    end_date: tuesday,
    end_time: o_clock(end),
  }
}

pub fn wednesday_job(title: Title, valves: List<Text>, start: Int, end: Int) -> PlanForm {
  PlanForm { ..tuesday_job(title, valves, start, end), start_date: wednesday, end_date: wednesday }
}

pub fn wait_until_tuesday(hour: Int) { wait(tuesday.at(o_clock(hour)) - 2h - Clock.now()) }

// This takes two waits, since an open tab would send more requests in one than a scene allows.
pub fn wait_until_wednesday(hour: Int) {
  wait_until_tuesday(23)
  wait(1h * (hour + 1))
}

fn o_clock(hour: Int) -> TimeOfDay { TimeOfDay.of(hour, 0, 0) else panic("that isn't an hour") }

// Such as "08:00-12:00 14:00-16:00", or "none".
pub fn clock_times(periods: [Period]) -> Text {
  if periods.is_empty() { return "none" }
  periods.map(it => "{sast.clock_text(it.start)}-{sast.clock_text(it.end)}").join(" ")
}
