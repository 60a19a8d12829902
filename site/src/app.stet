import icons { Icon }
import site
import widgets/dialog
import widgets/tabs
import widgets/toasts
import widgets/tooltips
import ./morning
import ./printer { BrowserPrinter, Printer }
import ./saving
import ./views/checklist { Checklist }
import ./views/decision_step { DecisionStep }
import ./views/floor { Floor }
import ./views/follow_ups { FollowUps }
import ./views/masthead { Masthead }
import ./views/opening_note { OpeningNote }
import ./views/repair_list
import ./views/rulebook { Rulebook }
import ./views/sign { Sign }
import ./views/stamp { Stamped }

// A check is passed, or its failure lifted, only by its own checkboxes, by a repair that the lead
// confirms, or by beginning a new report. Every other handler has to save through `record`,
// `change_repair`, `catch_up` or `carry_over`, which do neither.
claim never uses Storage.set except [
  morning.record,
  morning.change_repair,
  saving.catch_up,
  morning.carry_over,
  morning.set_failed,
  morning.set_passed,
  morning.mark_repaired,
  morning.start_over,
]

claim never uses morning.set_failed except [checklist.FailedBox]
claim never uses morning.set_passed except [checklist.PassedBox]
claim never uses morning.start_over except [masthead.StartButton, checklist.try_sample]
claim never uses morning.carry_over except [masthead.CarryButton]

claim before morning.mark_repaired(check) {
  repair_list.is_confirmed(check) returned true and dialog.confirm returned true
}

// Made-up failures take the place of a report only if the lead agrees.
claim before morning.start_over(failed) {
  failed.is_empty() or morning.is_blank() returned true or dialog.confirm returned true
}

const config = site.Config { base: "./" }

with Printer = BrowserPrinter {}

table Step   | label: Str {
  checks     | "Checks"
  follow_ups | "Follow-ups"
  decision   | "Decision"
  rules      | "Rules"
}

var step = Step.checks

fn go_to(next: Step) {
  @step = next
  Window.focus("main")
  Window.scroll("html", 0, 0)
}

view Page() {
  <Stamped>
    <div class="page">
      <Masthead on.restart={go_to(:checks)}/>
      <Steps/>
      <main id="main" tabindex="-1">
        <tabs.Panel id="steps">
          match @step {
            :checks => <Interview next={:follow_ups}><Checklist/></Interview>
            :follow_ups => <Interview next={:decision}><FollowUps/></Interview>
            :decision => <DecisionStep on.resume={go_to(:follow_ups)}/>
            :rules => <Rulebook/>
          }
        </tabs.Panel>
      </main>
      <dialog.ConfirmDialog/>
      <toasts.ToastList/>
      <tooltips.Tooltips/>
    </div>
  </Stamped>
}

view Steps() {
  <nav>
    <tabs.Tabs
      id="steps"
      aria-label="Steps"
      items={Step.all}
      selected={@step}
      on.select={@step = value}
    >
      view label(each) {
        {each.label}
        if each == :follow_ups and not morning.unanswered.is_empty() {
          " "<span class="badge warning">"{morning.unanswered.size}"</span>
        }
      }
    </tabs.Tabs>
  </nav>
}

// A step of the interview, beside the plan as it stands.
view Interview(next: Step, children: view()) {
  <div class="interview">
    <div>
      children()
      // Among the follow-ups, a pinned Next would cover the button that sends an answer.
      <footer class.pinned={@step == :checks}>
        <span class="tally">
          "{morning.report.failed.size} failed · {morning.unanswered.size} to answer"
        </span>
        <button
          id="next"
          class.primary={@step == :checks or morning.unanswered.is_empty()}
          on.click={go_to(next)}
        >
          "Next: {next.label}"<Icon name={icons.arrow_right}/>
        </button>
      </footer>
    </div>
    <aside aria-label="The plan so far">
      <Sign plan={morning.plan}/>
      <OpeningNote/>
      <small class="caveat">
        if morning.unanswered.is_empty() {
          "As long as nothing else has failed."
        } else {
          "So far, with follow-ups still to answer."
        }
      </small>
      <Floor lineup={morning.plan.lineup}/>
    </aside>
  </div>
}
