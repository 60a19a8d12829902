// The timeline of what the decision would be as the repairs come due.
import ../local_time { time_text }
import ../morning
import ../timings { basis_text, came_due_text, decision_text, made_text, takings_text }

pub view Forecast() {
  <section class="forecast" aria-label="Forecast">
    <h2 class="eyebrow">"Forecast"</h2>
    <p class="basis">{basis_text(morning.report, morning.schedule)}</p>
    <ol class="bare timeline">
      for line in morning.lines {
        <li
          class.shorter={line.decision == :open_shorter}
          class.full={line.decision == :open_fully}
        >
          <b class="at">{time_text(line.at)}</b>
          <span class="decision">{decision_text(line)}</span>
          <span class="takings">{takings_text(line)}</span>
          if came_due_text(line) is some(text) { <small>{text}</small> }
        </li>
      }
    </ol>
    <small>
      "{made_text(morning.schedule)} No repair changes the sign until you mark it done."
    </small>
  </section>
}
