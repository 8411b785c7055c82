// The streets that a job cuts off, and those that it would if other drafts were published.
import ../../share/forecast { Closure }
import ../../share/mains { Mains }
import ./impact_list { ImpactList }
import ./other_jobs { OtherJobs }

pub view JobEffects(mains: Mains, own: Closure, others: OtherJobs, now: Moment) {
  live effects = others.effects(mains, own)

  <section class="stack effects">
    <h2>"Streets without water"</h2>
    <ImpactList impacts={@effects.impacts} now={now}/>
  </section>
  if not @effects.clashes.is_empty() {
    <section class="stack clashes">
      <h2>"If other drafts are published too"</h2>
      <ImpactList impacts={@effects.clashes} now={now}/>
    </section>
  }
}
