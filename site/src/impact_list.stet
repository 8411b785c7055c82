// The streets that a job cuts off, in words.
import ../../share/impact { Impact }
import ../../share/sast

pub view ImpactList(impacts: [Impact], now: Moment) {
  if impacts.is_empty() {
    <p class="alert success">"No street goes dry because of this job."</p>
  }
  for i, impact in impacts key i {
    <div class="impact" class.by-overlap={not impact.overlaps.is_empty()}>
      <h3>{sast.period_text(impact.period, now)}</h3>
      <p>{explanation(impact)}</p>
      <ul>
        for street in impact.streets { <li>{street}</li> }
      </ul>
    </div>
  }
}

fn explanation(impact: Impact) -> Text {
  streets = impact.streets.size.with_noun("street", "streets")
  if impact.overlaps.is_empty() { return "{streets} cut off by this job alone" }
  "{streets} cut off only by the overlap with {impact.overlaps.map(title => "“{title}”").join(" and ")}"
}
