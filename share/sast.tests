fn utc(text: Str) -> Moment { time.parse("{text}:00Z") else panic("that isn't a time") }

fn shown(start: Str, end: Str) -> Text {
  period_text(Period { start: utc(start), end: utc(end) }, utc("2027-03-01T09:00"))
}

test "a period is shown two hours ahead of UTC, with as much of each date as is needed" {
  expect shown("2027-03-02T06:00", "2027-03-02T14:05") == "Tue 2 Mar, 08:00 to 16:05"
  expect shown("2027-03-06T18:00", "2027-03-06T22:00") == "Sat 6 Mar, 20:00 to Sun 7 Mar, 00:00"
  expect shown("2027-12-31T20:00", "2027-12-31T23:00")
    == "Fri 31 Dec, 22:00 to Sat 1 Jan 2028, 01:00"
}

test "a day starts at midnight in South Africa" {
  late = utc("2027-03-01T23:30")
  expect start_of_day(late) == utc("2027-03-01T22:00")
  expect moment(date(late), time_of_day(late + 59s)) == late
}

test "a length leaves out the units that are zero" {
  expect [45m, 8h, 24h, 52h + 30m, 0s].map(length_text)
    == ["45 min", "8 h", "1 day", "2 days 4 h 30 min", "0 min"]
}
