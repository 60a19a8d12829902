// The repairs' times in words.
import ./franchise/checks { Check }
import ./local_time { time_text }
import ./rules/report { Report }
import ./rules/schedule { Schedule }

pub fn progress_text(check: Check, report: Report, schedule: Schedule) -> Text {
  due = time_text(schedule.due(check))
  match schedule.work(check).progress {
    :not_started => if report.is_current() { "Not started, due at {due}" } else { "Not started" }
    :under_way(_) if schedule.is_overdue(check) => "Under way, and overdue since {due}"
    :under_way(_) => "Under way, due at {due}"
    :not_today => "Not today"
  }
}
