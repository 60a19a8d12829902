// What to fix: the essential checks, and then the rest in order of the sales that they restore.
// Those that are ruled out for today come last.
import widgets/dialog
import ../franchise/checks { Check }
import ../franchise/fixes { fix_for }
import ../morning
import ../rules/advice { Advice }
import ../rules/plan { Plan }
import ../rules/questions { awaits_training }
import ../rules/repairs { Repair }
import ../rules/report { Report }
import ../timings { need_text, progress_text }
import ./repair_controls { RepairControls }

pub view RepairList(report: Report) {
  live advice = Advice(morning.appraisal, morning.schedule)

  <section class="repairs" aria-label="Repairs" tabindex="-1">
    if not @advice.essentials.is_empty() {
      <h2 class="eyebrow">"Must be fixed before you open"</h2>
      for check in @advice.essentials {
        <Job check={check} worth="{check.failure}." tone="essential"/>
      }
    }
    if not @advice.others.is_empty() {
      <Ranking
        advice={@advice}
        is_held_up={
          not report.unchecked().is_empty() or @advice.ruled_out.any(check => check.is_essential)
        }
      />
    }
    if not @advice.ruled_out.is_empty() { <RuledOut checks={@advice.ruled_out}/> }
  </section>
}

// It's held up by an essential check that isn't listed above it.
view Ranking(advice: Advice, is_held_up: Bool) {
  <h2 class="eyebrow">
    {title(is_held_up, not advice.essentials.is_empty(), advice.best is not none)}
  </h2>
  for repair in advice.others {
    <Job
      check={repair.check}
      worth={worth_text(repair, advice.baseline)}
      tone={if advice.best == repair { "best" } else { "other" }}
    />
  }
  if advice.together is some(total) {
    <small class="muted together">"Together, these restore ${total.with_commas()} an hour."</small>
  }
}

table title(is_held_up: Bool, comes_second: Bool, has_best: Bool) -> Str {
  true  | _     | _     => "Once every essential check passes"
  false | true  | _     => "After that"
  false | false | true  => "Repair this first"
  false | false | false => "No single repair adds sales"
}

view RuledOut(checks: [Check]) {
  <h2 class="eyebrow">"Not today"</h2>
  for check in checks {
    warning = if check.is_essential { " The doors stay shut until that's fixed." } else { "" }
    <Job check={check} worth="{check.failure}.{warning}" tone="ruled-out"/>
  }
}

view Job(check: Check, worth: Str, tone: Literal) {
  fix = fix_for(check)
  work = morning.schedule.work(check)
  need = need_text(check, morning.opening, morning.schedule)

  <article class="job {tone}">
    <div class="words">
      <h3>{fix.job}</h3>
      if need is some(words) { <p class="needed">{words}</p> }
      <p class="worth">{worth}</p>
      if work.progress != :not_today and awaits_training(morning.report, check) {
        <small class="doubt">
          "That may rise once you've answered about {check.label}'s training."
        </small>
      }
      <small class="progress" class.danger={morning.schedule.is_overdue(check)}>
        {progress_text(check, morning.report, morning.schedule)}
      </small>
      if morning.schedule.is_overdue(check) {
        <small class="remedy">"Mark it done, or set its minutes again."</small>
      }
      if work.progress == :not_started {
        <small class="timing">{timing_text(work.minutes, morning.minutes_left)}</small>
      }
    </div>
    <button class="small" aria-label="Mark done: {fix.job}" on.click={mark_done(check)}>
      "Mark done"
    </button>
    <RepairControls check={check}/>
  </article>
}

// This asks first, since the next repair slides under the pointer and a double click would clear
// both.
action mark_done(check: Check) {
  skip if running

  if await is_confirmed(check) { morning.mark_repaired(check) }
}

fn is_confirmed(check: Check) -> Bool {
  detail = "You reported: “{check.failure}.” The plan will be worked out again without that."
  await dialog.confirm(
    "Does this check pass now?",
    detail: detail,
    accept: "It passes",
    decline: "Not yet",
  )
}

fn worth_text(repair: Repair, today: Plan) -> Text {
  if repair.restores > 0 {
    amount = "Restores ${repair.restores.with_commas()} an hour"
    if not today.is_open() { return "{amount}, and lets you open." }
    return if repair.decision == :open_fully { "{amount} and the full menu." } else { "{amount}." }
  }

  if repair.adds_to_menu == 0 { return "Adds no sales by itself." }
  "Adds ${repair.adds_to_menu.with_commas()} an hour to the menu, but isn't enough to open."
}

fn timing_text(minutes: Int, minutes_left: Int) -> Text {
  estimate = "About {minutes} min"
  if minutes_left <= 0 { return estimate }
  if minutes <= minutes_left { return "{estimate}, in time for opening if it starts now" }
  "{estimate}, which is {minutes - minutes_left} min past opening if it starts now"
}
