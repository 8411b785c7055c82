// What a job does, and the form in which a planner types that.
import time { Date, TimeOfDay }
import ./forecast { Closure }
import ./period { Period }
import ./sast

pub type Title = Text
  where not it.is_blank() and it.char_count() <= 100, "Describe the work in up to 100 characters."

pub type Advice = Text where it.char_count() <= 500, "Keep the advice to 500 characters."

// Residents read the title and the advice once the job is published.
pub data Plan { title: Title, advice: Advice, closure: Closure }

// What's typed in the field for valves, and hasn't been picked. It may be a valve that the crew
// will close, so a form can hold some, but can't be saved with any.
pub type Unpicked = Text where it.is_blank(), "Pick a valve, or clear the text."

pub data PlanForm {
  title: Title,
  advice: Advice = "",
  start_date: Date,
  start_time: TimeOfDay,
  end_date: Date,
  end_time: TimeOfDay,
  valves: List<Text> = [],
  unpicked: Unpicked = "",
}

pub fn Plan.as_form(self) -> PlanForm {
  Period { start, end } = @closure.period
  PlanForm {
    title: @title,
    advice: @advice,
    start_date: sast.date(start),
    start_time: sast.time_of_day(start),
    end_date: sast.date(end),
    end_time: sast.time_of_day(end),
    valves: @closure.valves,
  }
}

// The order of the valves makes no difference.
pub fn Plan.has_same_valves(self, other: Plan) -> Bool {
  Set.of(@closure.valves) == Set.of(other.closure.valves)
}

pub fn Plan.overlaps(self, other: Plan) -> Bool { @closure.period.overlaps(other.closure.period) }
