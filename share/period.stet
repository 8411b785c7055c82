// A stretch of time. It includes its start but not its end, so a job that ends at noon doesn't
// overlap one that starts then.
pub data Period { start: Moment, end: Moment } where start < end

pub fn Period.contains(self, moment: Moment) -> Bool { @start <= moment < @end }

pub fn Period.overlaps(self, other: Period) -> Bool { @start < other.end and other.start < @end }

pub fn Period.is_over(self, now: Moment) -> Bool { @end <= now }

pub fn Period.length(self) -> Duration { @end - @start }

// Leaves out the time that has passed, so a period that's under way starts now.
pub fn rest_of(periods: [Period], now: Moment) -> List<Period> {
  periods
    .filter(period => not period.is_over(now))
    .map(period => Period { start: max(period.start, now), end: period.end })
}
