// South African Standard Time. Every time is typed and shown in it, whatever zone a device is set
// to, so that a notice reads the same for everyone. It has no daylight saving.
import time { Date, TimeOfDay }
import ./period { Period }

const ahead_of_utc = 2h
const weekdays = ["Mon", "Tue", "Wed", "Thu", "Fri", "Sat", "Sun"]

// Seconds are dropped, since no notice shows them.
pub fn moment(day: Date, clock: TimeOfDay) -> Moment { day.at(clock).round_down(1m) - ahead_of_utc }

pub fn date(moment: Moment) -> Date { time.date(moment + ahead_of_utc) }

pub fn time_of_day(moment: Moment) -> TimeOfDay { time.time_of_day(moment + ahead_of_utc) }

pub fn start_of_day(moment: Moment) -> Moment { date(moment).start_of_day() - ahead_of_utc }

pub fn clock_text(moment: Moment) -> Text {
  clock = time_of_day(moment)
  "{clock.hour.zero_pad(2)}:{clock.minute.zero_pad(2)}"
}

// Such as "Tue 2".
pub fn short_day_text(moment: Moment) -> Text {
  day = date(moment)
  "{weekdays[day.weekday() - 1]} {day.day}"
}

// Such as "Tue 2 Mar". The year is only added if it isn't this one.
pub fn day_text(moment: Moment, now: Moment) -> Text {
  day = date(moment)
  text = "{short_day_text(moment)} {time.month_names[day.month - 1].first_bytes(3)}"
  if day.year == date(now).year { text } else { "{text} {day.year}" }
}

pub fn moment_text(moment: Moment, now: Moment) -> Text {
  "{day_text(moment, now)}, {clock_text(moment)}"
}

// Such as "Tue 2 Mar, 08:00 to 16:00".
pub fn period_text(period: Period, now: Moment) -> Text {
  is_one_day = date(period.start) == date(period.end)
  end = if is_one_day { clock_text(period.end) } else { moment_text(period.end, now) }
  "{moment_text(period.start, now)} to {end}"
}

// Such as "1 day 4 h 30 min".
pub fn length_text(length: Duration) -> Text {
  minutes = length.ms() / 60_000
  var parts = List<Text>()
  if minutes >= 1_440 { parts.push((minutes / 1_440).with_noun("day", "days")) }
  if minutes / 60 % 24 > 0 { parts.push("{minutes / 60 % 24} h") }
  if minutes % 60 > 0 or parts.is_empty() { parts.push("{minutes % 60} min") }
  parts.join(" ")
}

// The same as `period_text`, but for one that has begun, it's only the end that matters.
pub fn remaining_text(period: Period, now: Moment) -> Text {
  if period.start > now { return period_text(period, now) }
  ends_today = date(period.end) == date(now)
  "Now, until {if ends_today { clock_text(period.end) } else { moment_text(period.end, now) }}"
}
