// The page's state: one saved report, and all that follows from it.
import json { Json }
import storage
import widgets/toasts
import ./franchise/checks { Check }
import ./franchise/kitchen { Machine, Person, Station, Stock }
import ./rules/plan { Plan }
import ./rules/questions { questions_for }
import ./rules/report { Portions, Report }

const time_to_prepare = 40m
const longest_morning = 12h

data Morning { began_at: Moment, opens_at: Moment, report: Report }
Morning is Json

fn Morning.new(now: Moment, failed: [Check]) -> Morning {
  Morning {
    began_at: now,
    opens_at: now + time_to_prepare,
    report: Report { failed: Set.of(failed) },
  }
}

var now = Clock.now()
var blank = Morning(Clock.now(), [])
live saved = storage.slot("morning", @blank)

pub live minutes_left = (@saved.value.opens_at - @now).ms().ceil_div(60_000)

// An old report is flagged and not cleared, since clearing it could lift an essential failure.
pub live is_stale = @now - @saved.value.began_at >= longest_morning
pub live is_unreadable = @saved.is_unreadable

pub live report = @saved.value.report
pub live plan = Plan(@report)
pub live questions = questions_for(@report)
pub live unanswered = @questions.filter(question => not question.is_answered(@report))

task keep_time {
  loop {
    await sleep(15s)
    @now = Clock.now()
  }
}

pub fn move_opening(delay: Duration) { @saved.change(it => it.opens_at += delay) }

// Begins a new morning on which these checks have failed.
pub action start_over(failed: List<Check>) {
  overlap if running

  @now = Clock.now()
  previous = copy @saved.value
  fresh = Morning(@now, failed)
  @saved.set(fresh)
  if previous.report == Report {} or previous.report == fresh.report { return }
  if not await toasts.show_with_button("Started a new report.", "Undo") { return }

  // Undo mustn't erase a failure that was reported meanwhile, here or in another tab.
  if @report == fresh.report {
    @saved.set(previous)
  } else {
    toasts.show("The new report has changed since then, so it was kept.")
  }
}

pub fn set_failed(check: Check, has_failed: Bool) {
  @saved.change(it => if has_failed {
    it.report.mark_failed(check)
  } else {
    it.report.mark_passed(check)
  })
}

pub fn answer_stock(answers: Map<Stock, Bool>) {
  @saved.change(it => {
    for item, is_good in answers { it.report.stock[item] = is_good }
  })
}

pub fn answer_training(station: Station, answers: Map<Person, Bool>) {
  @saved.change(it => {
    for person, is_trained in answers { it.report.training[(person, station)] = is_trained }
  })
}

pub fn answer_spare(machine: Machine, portions: Portions) {
  @saved.change(it => it.report.spares[machine] = portions)
}
