// The sign on the door.
import ../explanations { unchecked_note }
import ../rules/plan { Decision, Plan }

table face(decision: Decision) -> (Literal, Str, Str) {
  :open_fully             => ("full", "Open", "with the full menu")
  :open_shorter           => ("shorter", "Open", "with a shorter menu")
  :wait(:essential_check) => ("shut", "Wait", "an essential check failed")
  :wait(:lost_report)     => ("shut", "Wait", "the checks need redoing")
  :wait(:old_report)      => ("shut", "Wait", "the checks are out of date")
  :wait(:unchecked)       => ("shut", "Wait", "the checks aren't finished")
  :wait(:empty_counter)   => ("shut", "Wait", "nobody's at the counter")
  :wait(:thin_menu)       => ("shut", "Wait", "too little to sell")
}

pub view Sign(plan: Plan) {
  (tone, word, detail) = face(plan.decision)

  <div role="status">
    // A new key hangs the sign afresh, so that it swings when the decision changes.
    <div class="hanger" key={detail}>
      <svg viewBox="0 0 160 32" aria-hidden="true">
        <path d="M4 32 80 5 156 32"/>
        <circle cx="80" cy="5" r="4"/>
      </svg>
      <p class="sign {tone}"><strong>{word}</strong>" "<span>{detail}</span></p>
      if plan.lineup.report.is_sample { <p class="sample">"Sample"</p> }
    </div>
    if unchecked_note(plan.lineup.report) is some(note) { <p class="left">{note}</p> }
  </div>
}
