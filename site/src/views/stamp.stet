// What says which report a printed sheet is from.
import ../morning
import ../timings { begun_text }

// On paper, each sheet of the children has the stamp at its top.
pub view Stamped(children: view()) {
  <div class="sheets">
    <div class="stamp">
      <p>
        if morning.report.is_sample { <strong>"Sample. "</strong> }
        {begun_text(morning.began_at, morning.carried_from)}
      </p>
    </div>
    children()
  </div>
}
