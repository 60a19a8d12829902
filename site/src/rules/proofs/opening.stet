part of opening

proof fn more_repairs_never_hurt(report: Report, fewer: [Check], more: [Check]) {
  require every check in fewer { more.has(check) }
  claim if opens_with(report, fewer) { opens_with(report, more) }

  can_still_open(supposing(report, fewer), supposing(report, more))
}

proof fn what_is_needed_stays_needed(report: Report, fewer: [Check], more: [Check]) {
  require every check in fewer { more.has(check) }
  claim every check: Check {
    if is_needed(check, more, report) { is_needed(check, fewer, report) }
  } by {
    more_repairs_never_hurt(
      report,
      fewer.filter(other => other != check),
      more.filter(other => other != check),
    )
  }
}

proof fn essentials_are_needed(report: Report, needs: [Check]) {
  claim every check: Check {
    if check.is_essential and report.failed.has(check) { is_needed(check, needs, report) }
  }
}

proof fn under_way_will_not_do(report: Report, schedule: Schedule, enough: [Check], kept: [Check]) {
  require every check in enough { kept.has(check) or not schedule.is_under_way(check) }
  claim every check: Check {
    if not schedule.is_under_way(check) and is_needed(check, kept, report) {
      not opens_with(report, enough.filter(other => schedule.is_under_way(other)))
    }
  } by {
    more_repairs_never_hurt(
      report,
      enough.filter(other => schedule.is_under_way(other)),
      kept.filter(other => other != check),
    )
  }
}

proof fn no_choice_opens(report: Report, schedule: Schedule, moment: Moment) {
  require not report.is_current() or not opens_with(report, due_by(report, schedule, moment))
  claim stays_shut(moment, report, schedule)

  prove every chosen: List<Check> {
    if chosen.all(check => is_due_by(check, moment, report, schedule)) {
      not opens_with(report, chosen)
    }
  } by {
    more_repairs_never_hurt(report, chosen, due_by(report, schedule, moment))
  }
}
