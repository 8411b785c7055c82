// An amendment beside the published plan.
import fields
import extra/data_table
import ../../share/plan { Plan }
import ../../share/sast
import ../../src/amending { Proposal }

data PartRow { part: Text, published: Text, amended: Text, is_changed: Bool }
PartRow is fields.Fields

pub view PlanChanges(
  published: Plan,
  amendment: Proposal,
  now: Moment,
  only_changes: Bool = false,
) {
  live rows =
    parts_of(published, amendment.plan, now).filter(row => row.is_changed or not only_changes)
  live columns = [
    data_table.column("part", "Plan", sortable: false),
    data_table.column("published", "As published", sortable: false, cell_class: "wrap"),
    data_table.column("amended", "As amended", sortable: false, cell_class: "wrap"),
  ]
  live table = data_table.table(@rows, row => row.part, @columns, is_paged: false)

  <p class="advice"><strong>"Reason: "</strong>{amendment.reason}</p>
  <data_table.Table table={@table} label="Changes to the plan" class="plan-changes">
    view cell(row, field) {
      match field {
        "amended" if row.is_changed => <mark class="advice">{row.amended}</mark>
        else => <span class="advice">{@table.cell_text(row, field)}</span>
      }
    }
  </data_table.Table>
}

fn parts_of(was: Plan, plan: Plan, now: Moment) -> List<PartRow> {
  (old_period, period) = (was.closure.period, plan.closure.period)
  [
    part("Title", was.title, plan.title, was.title != plan.title),
    part(
      "Period",
      sast.period_text(old_period, now),
      sast.period_text(period, now),
      old_period != period,
    ),
    part(
      "Valves",
      was.closure.valves.join(", "),
      plan.closure.valves.join(", "),
      not was.has_same_valves(plan),
    ),
    part("Advice", was.advice, plan.advice, was.advice != plan.advice),
  ]
}

fn part(name: Str, published: Str, amended: Str, is_changed: Bool) -> PartRow {
  PartRow { part: name, published: or_none(published), amended: or_none(amended), is_changed }
}

fn or_none(text: Str) -> Text {
  if text.is_blank() { "None" } else { text }
}
