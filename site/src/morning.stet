// The page's state: one saved report, and all that follows from it.
import time { TimeOfDay }
import widgets/toasts
import ./franchise/checks { Check }
import ./local_time { nearest, time_of_day }
import ./rules/logbook { Entry, Start }
import ./rules/opening { soonest_opening }
import ./rules/plan { Plan }
import ./rules/questions { questions_for }
import ./rules/repairs { Appraisal }
import ./rules/report { Report }
import ./rules/schedule { Change }
import ./rules/timeline { Line, timeline }
import ./saving
import ./timings { has_opening_note, has_timeline }

var now = Clock.now()
live age = saving.latest.age_at(@now)

pub live began_at = saving.latest.began_at
pub live carried_from = saving.latest.carried_from
pub live can_carry_over = saving.latest.can_carry_over(@age)
pub live schedule = saving.latest.schedule_at(@age)
pub live minutes_left = (@schedule.opens_at - @schedule.now) / 1m

// An old report is flagged and not cleared, since clearing it could lift an essential failure.
pub live report = saving.latest.report_at(@age)
pub live plan = Plan(@report)
pub live appraisal = Appraisal(@report)
pub live questions = questions_for(@report)
pub live unanswered = @questions.filter(question => not question.is_answered(@report))

// The forecast, for the page and the summary alike. Each half takes several plans, so it's only
// worked out if it will be shown.
pub live lines: List<Line> = if has_timeline(@report) { timeline(@report, @schedule) } else { [] }
pub live opening = if has_opening_note(@plan) { soonest_opening(@report, @schedule) } else { none }

// Brings the page's time up to date, and returns it.
fn read_clock() -> Moment {
  @now = Clock.now()
  @now
}

fn catch_up() {
  _ = read_clock()
  saving.catch_up()
}

// One tick in four falls just as the minute changes.
task keep_time {
  loop {
    moment = Clock.now()
    await sleep(moment.round_down(15s) + 15s - moment)
    catch_up()
  }
}

// Timers stand still while a device sleeps, and a tab that sleeps doesn't hear the others.
task catch_up_on_waking {
  loop {
    await Window.wait_for(["visibilitychange", "pageshow", "focus"])
    catch_up()
  }
}

pub fn record(entry: Entry) { saving.change(it => it.record(entry)) }

pub fn open_at(wanted: TimeOfDay) {
  record(:opening(nearest(wanted, read_clock().round_down(1m))))
}

pub fn set_failed(check: Check, has_failed: Bool) {
  saving.change(it => it.set_failed(check, has_failed))
}

pub fn set_passed(check: Check, has_passed: Bool) {
  saving.change(it => it.set_passed(check, has_passed))
}

pub fn mark_repaired(check: Check) { saving.change(it => it.mark_repaired(check)) }

pub fn change_repair(check: Check, change: Change) {
  moment = read_clock()
  saving.change(it => it.change_repair(check, change, it.age_at(moment)))
}

pub fn is_blank() -> Bool { saving.latest.report == Report {} }

// Begins a new morning. If any checks are given, it's a sample on which those have failed.
pub action start_over(failed: List<Check>) {
  overlap if running

  moment = read_clock()
  start = saving.change(it => it.start_over(moment, failed))
  is_the_same = start.previous.report == start.fresh.report and start.previous.repairs.is_empty()
  if start.previous.report == Report {} or is_the_same { return }
  await offer_undo(start, "Started a new report.")
}

// Begins a new morning from the old one. It goes by what's saved, since this tab may not have heard
// that another has begun today's.
pub action carry_over() {
  overlap if running

  moment = read_clock()
  carried = saving.change(it => {
    opens_at = nearest(time_of_day(it.opens_at.round_down(1m)), moment.round_down(1m))
    it.carry_over(it.age_at(moment), opens_at)
  })

  start = carried else return toasts.show("The report has changed, so nothing was carried over.")
  await offer_undo(start, "Started a new report from the last one, without its passes.")
}

fn offer_undo(start: Start, news: Str) {
  if not await toasts.show_with_button(news, "Undo") { return }

  // Undo mustn't erase a failure that was reported meanwhile, here or in another tab.
  if not saving.change(it => it.undo(start)) {
    toasts.show("The new report has changed since then, so it was kept.")
  }
}
