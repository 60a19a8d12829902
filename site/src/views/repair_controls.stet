// Where the lead says how a repair stands, and how long it will take.
import ../franchise/checks { Check }
import ../franchise/fixes { Minutes, fix_for, most_minutes }
import ../morning
import ../rules/schedule { Change, Progress }

table State   | label: Str    | change: Change {
  not_started | "Not started" | :reset
  under_way   | "Under way"   | :start
  not_today   | "Not today"   | :rule_out
}

table state_of(progress: Progress) -> State {
  :not_started  => :not_started
  :under_way(_) => :under_way
  :not_today    => :not_today
}

fn read_minutes(typed: Str) -> Minutes? { Minutes.of(try typed.trim().to_int()) }

pub view RepairControls(check: Check) {
  // What has been typed and not yet set.
  var draft: Text? = none
  var is_refused = false
  live work = morning.schedule.work(check)

  fn set_minutes() {
    typed = read_minutes(@draft else "{@work.minutes}")
    @is_refused = typed is none
    minutes = typed else return
    morning.change_repair(check, :estimate(minutes))
    @draft = none
  }

  fn choose(state: State) {
    if @draft is not none { set_minutes() }
    morning.change_repair(check, state.change)
  }

  job = fix_for(check).job

  <form class="controls" on.submit={set_minutes()}>
    <div class="segmented" role="group" aria-label="State: {job}">
      for state in State.all {
        <button
          type="button"
          class="small"
          aria-label="{state.label}: {job}"
          aria-pressed={state == state_of(@work.progress)}
          on.click={choose(state)}
        >
          {state.label}
        </button>
      }
    </div>
    <div class="minutes">
      <label>
        "Minutes"
        <input
          inputmode="numeric"
          aria-label="Minutes: {job}"
          aria-invalid={@is_refused}
          aria-describedby="refusal-{check.name}"
          value={@draft else "{@work.minutes}"}
          on.input={@draft = value}
        />
      </label>
      <button class="small" class.primary={@draft is not none} aria-label="Set minutes: {job}">
        "Set"
      </button>
    </div>
    if @is_refused {
      <small id="refusal-{check.name}" class="danger" role="alert">
        "Not changed. Minutes have to be a whole number from 1 to {most_minutes}."
      </small>
    } else if @draft is not none {
      <small class="muted">
        if @work.progress is :under_way(_) {
          "Press Set, and these minutes count from now."
        } else {
          "Press Set to use these minutes."
        }
      </small>
    }
  </form>
}
