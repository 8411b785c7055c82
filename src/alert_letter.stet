// What an alert says.
import unicode
import ../share/place { full_name }
import ../share/sast
import ./alert_cause { Cause }
import ./board { StreetReport }

pub data Letter { subject: Text, text: Text }

pub fn Letter.new(report: StreetReport, cause: Cause?, now: Moment) -> Letter {
  name = full_name(report.street.name, report.street.suburb)
  var text = periods_text(name, report, now)
  if cause is some(it) { text.add("\n\n{it.sentence()}") }
  Letter { subject: "Water shutoffs have changed for {on_one_line(name)}", text }
}

// `link` leads to the street's page.
pub fn Letter.text_with(self, link: Href) -> Text {
  "{@text}\n\nFor the latest times, or to stop following it:\n{link}\n"
}

// A pasted name may have a tab or a line break, and a mail with one in its subject can't be sent.
fn on_one_line(name: Str) -> Text {
  unicode
    .split_where(name, char => "{char}".has_controls())
    .filter(part => not part.is_empty())
    .join(" ")
}

fn periods_text(name: Str, report: StreetReport, now: Moment) -> Text {
  if report.outages.is_empty() { return "No shutoffs are planned for {name} any more." }

  var text: Text = "{name} will be without water at these times:"
  for outage in report.outages {
    text.add("\n\n{sast.remaining_text(outage.period, now)}")
    for notice in outage.notices {
      text.add("\n- {notice.title} ({notice.reference.text()})")
      if not notice.advice.is_blank() { text.add(": {notice.advice}") }
    }
  }

  text
}
