// Streets' dry periods, in words and as bars across the coming week.
import ../../share/period { Period }
import ../../share/sast
import ../../src/board { Street }

const day_count = 7

pub view Timeline(streets: [Street], now: Moment) {
  live today = sast.start_of_day(now)
  live week = Period { start: @today, end: @today + 24h * day_count }

  <div class="timeline">
    <div class="days" aria-hidden="true">
      for day in 0..day_count {
        <span>
          if day == 0 { "Today" } else { {sast.short_day_text(@today + 24h * day)} }
        </span>
      }
    </div>
    for street in streets {
      <a class="street" href="/streets/{street.id}">
        <span><b>{street.name}</b><small>{street.suburb}</small></span>
        <ul>
          for period in street.dry key period.start {
            <li class.now={period.contains(now)}>{sast.remaining_text(period, now)}</li>
          }
        </ul>
        <Track periods={street.dry} week={@week} now={now}/>
      </a>
    }
  </div>
}

view Track(periods: [Period], week: Period, now: Moment) {
  <span class="track" aria-hidden="true">
    <span class="past" style.width="{percent(week, now)}%"></span>
    for period in periods.filter(it => it.overlaps(week)) key period.start {
      start = percent(week, max(period.start, now))
      <span
        class="bar"
        style.left="{start}%"
        style.width="{percent(week, period.end) - start}%"
      ></span>
    }
  </span>
}

// How far through the week a moment is. One that's later is at its end.
fn percent(week: Period, moment: Moment) -> F64 {
  100.0 * F64((min(moment, week.end) - week.start).ms()) / F64(week.length().ms())
}
