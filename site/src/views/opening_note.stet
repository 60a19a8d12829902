// Beside a sign that says Wait, this says until when.
import ../morning
import ../timings { has_opening_note, made_text, opening_words }

pub view OpeningNote() {
  if has_opening_note(morning.plan) {
    words = opening_words(morning.opening, morning.report, morning.schedule)
    <section class="opening-note" aria-label="When the doors can open">
      <p class="when">{words.headline}</p>
      if not words.repairs.is_empty() {
        <p>{words.lead_in}</p>
        <ul>
          for repair in words.repairs { <li>{repair}</li> }
        </ul>
      }
      <small class="muted">{made_text(morning.schedule)}</small>
    </section>
  }
}
