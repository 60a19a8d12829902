// What to tell the crew, and ways to pass the plan on.
import icons { Icon }
import widgets/toasts
import ../briefing { crew_jobs, summary }
import ../morning
import ../printer { Printer }
import ../timings { begun_text }

pub view Huddle() {
  live jobs = crew_jobs(morning.plan)

  <section class="huddle">
    if morning.plan.is_open() {
      <h2 class="eyebrow">"Tell the crew"</h2>
      if @jobs.is_empty() {
        <p>"Nothing changes. Everyone who's here works their usual station."</p>
      } else {
        <ol>
          for job in @jobs { <li>{job}</li> }
        </ol>
      }
    }
    <div class="row">
      <button on.click={copy_summary()}><Icon name={icons.copy_icon}/>"Copy a summary"</button>
      <button on.click={Printer.print()}><Icon name={icons.printer}/>"Print the plan"</button>
    </div>
  </section>
}

action copy_summary() {
  skip if running

  text = summary(
    morning.plan,
    morning.appraisal,
    morning.schedule,
    morning.opening,
    morning.lines,
    morning.unanswered.size,
    begun_text(morning.began_at, morning.carried_from),
  )
  if await Clipboard.write(text) {
    toasts.show("Copied the summary.", kind: :success)
  } else {
    toasts.show("This browser wouldn't copy it.", kind: :error)
  }
}
