// When the report was begun, the repairs' times and the forecast, in words.
import ./explanations { headline }
import ./franchise/checks { Check }
import ./franchise/fixes { fix_for }
import ./local_time { date_and_time_text, time_text }
import ./rules/opening { Opening }
import ./rules/plan { Plan }
import ./rules/report { Report }
import ./rules/schedule { Schedule }
import ./rules/timeline { Line, uncounted }
import ./words { listed }

pub fn begun_text(began_at: Moment, carried_from: Moment?) -> Text {
  begun = "Report begun on {date_and_time_text(began_at)}"
  earlier = carried_from else return "{begun}."
  "{begun}, and carried over from the one begun on {date_and_time_text(earlier)}."
}

pub fn progress_text(check: Check, report: Report, schedule: Schedule) -> Text {
  due = time_text(schedule.due(check))
  match schedule.work(check).progress {
    :not_started => if report.is_current() { "Not started, due at {due}" } else { "Not started" }
    :under_way(_) if schedule.is_overdue(check) => "Under way, and overdue since {due}"
    :under_way(_) => "Under way, due at {due}"
    :not_today => "Not today"
  }
}

pub fn made_text(schedule: Schedule) -> Text {
  "Forecast made at {time_text(schedule.now)}, for opening at {time_text(schedule.opens_at)}."
}

pub fn has_opening_note(plan: Plan) -> Bool {
  plan.lineup.report.is_current() and not plan.is_open()
}

pub fn has_timeline(report: Report) -> Bool { report.is_current() and not report.failed.is_empty() }

// What the timeline takes for granted, or why it has no lines.
pub fn basis_text(report: Report, schedule: Schedule) -> Text {
  if schedule.first_minute() >= schedule.old_at {
    return "Nothing is forecast for a time at which this report will be old."
  }

  condition = passing(report).map(checks => ", and {checks}") else ""
  exception = if uncounted(report, schedule).is_empty() {
    ""
  } else {
    " It leaves out any that's overdue, ruled out or not due until this report is old."
  }

  "This is what to expect on the answers so far, if each repair is done when it's due{condition}.{exception}"
}

pub fn decision_text(line: Line) -> Text {
  if line.decision is :wait(_) { "Wait" } else { headline(line.decision) }
}

pub fn takings_text(line: Line) -> Text { "${line.takings.with_commas()} an hour" }

pub fn came_due_text(line: Line) -> Text? {
  jobs = line.repairs.map(check => fix_for(check).job)
  if jobs.is_empty() { none } else { "Due by then: {jobs.join("; ")}." }
}

// When the doors can open and what that needs, or else what stands in the way.
pub data OpeningWords { headline: Text, lead_in: Text, repairs: List<Text> }

pub fn opening_words(opening: Opening?, report: Report, schedule: Schedule) -> OpeningWords {
  found = opening else return no_opening_words(report, schedule)
  when = "{time_text(found.at)}, {lateness((found.at - schedule.opens_at) / 1m)}"
  condition = passing(report).map(checks => ", if {checks}") else ""
  OpeningWords {
    headline: "The doors can open at {when}{condition}.",
    lead_in: "That needs:",
    repairs: found.needs.map(
      check => "{fix_for(check).job} ({deadline(check, found.at, schedule)})"
    ),
  }
}

fn no_opening_words(report: Report, schedule: Schedule) -> OpeningWords {
  limit = if schedule.first_minute() < schedule.old_at { "" } else { " before this report is old" }
  condition = passing(report).map(checks => ", even if {checks}") else ""
  OpeningWords {
    headline: "No opening is in sight{limit}{condition}.",
    lead_in: "The forecast can't count on:",
    repairs: uncounted(report, schedule)
      .map(check => "{fix_for(check).job} ({doubt(check, schedule)})"),
  }
}

fn lateness(minutes: Int) -> Text {
  if minutes == 0 { return "on time" }
  parts = [(minutes / 60, "hour"), (minutes % 60, "minute")].filter(part => part.0 > 0)
  "{parts.map(((count, unit)) => count.with_noun(unit, "{unit}s")).join(" ")} late"
}

expect [1, 59, 60, 679].map(lateness)
  == ["1 minute late", "59 minutes late", "1 hour late", "11 hours 19 minutes late"]

// What the forecast supposes of the essential checks that are left, if there are any.
fn passing(report: Report) -> Text? {
  names = report.unchecked().map(check => "{check.label}")
  match names.size {
    0 => none
    1 => "{names[0]} passes"
    2 | 3 => "{listed(names)} pass"
    else => "the {names.size} checks that are left pass"
  }
}

fn deadline(check: Check, opens_at: Moment, schedule: Schedule) -> Text {
  if schedule.is_under_way(check) { return "under way, due at {time_text(schedule.due(check))}" }
  "start by {time_text(schedule.latest_start(check, opens_at))}"
}

// What the list of repairs says of one that the opening needs. It's none for any other.
pub fn need_text(check: Check, opening: Opening?, schedule: Schedule) -> Text? {
  found = try opening
  if not found.needs.has(check) { return none }
  if schedule.is_under_way(check) { return "Needed to open." }
  "Needed to open: {deadline(check, found.at, schedule)}."
}

fn doubt(check: Check, schedule: Schedule) -> Text {
  if schedule.is_ruled_out(check) { return "not today" }
  if schedule.is_overdue(check) {
    "overdue"
  } else {
    "this report would be old by the time it's due"
  }
}
