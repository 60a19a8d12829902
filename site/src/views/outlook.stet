// Beside a sign that says Wait, this says until when.
import ../morning
import ../timings { has_prospect, made_text, prospect }

pub view Outlook() {
  if has_prospect(morning.plan) {
    words = prospect(morning.opening, morning.report, morning.schedule)
    <section class="outlook" aria-label="When the doors can open">
      <p class="when">{words.headline}</p>
      if not words.repairs.is_empty() {
        <p>{words.lead_in}</p>
        <ul>
          for repair in words.repairs { <li>{repair}</li> }
        </ul>
      }
      <small class="muted">{made_text(morning.schedule)}</small>
    </section>
  }
}
