// When a report grows old.
part of logbook

const longest_morning = 12h

// Here and below, `cutoff` is 4:00 am on the day after the report was begun. That goes by the
// lead's clock, which these rules can't read.
fn Morning.old_at(self, cutoff: Moment) -> Moment { min(@began_at + longest_morning, cutoff) }

// A report that seems to be from the future was made before the clock was put back.
fn Morning.is_stale(self, now: Moment, cutoff: Moment) -> Bool {
  now >= @old_at(cutoff) or @began_at - now >= longest_morning
}

spec fn Morning.is_young(self, now: Moment, cutoff: Moment) -> Bool {
  -12h < now - @began_at < 12h and now < cutoff
}

// The report that the page plans from.
pub fn Morning.report_at(self, now: Moment, cutoff: Moment) -> Report {
  // The doors never open on what was reported for another shift.
  claim if not @is_young(now, cutoff) { not Plan(result).is_open() }
  claim if @is_young(now, cutoff) { identical(result, @report) }

  // Growing old hides no failure, and passes nothing.
  claim identical(result, Report { ..@report, is_old: result.is_old })

  if @is_stale(now, cutoff) { Report { ..@report, is_old: true } } else { @report }
}

pub fn Morning.schedule_at(self, now: Moment, cutoff: Moment) -> Schedule {
  claim is_minute_of(result.now, now) and is_minute_of(result.opens_at, @opens_at)
  claim is_minute_of(result.old_at, min(@began_at + 12h, cutoff))
    and identical(result.repairs, @repairs)

  Schedule {
    now: now.round_down(1m),
    opens_at: @opens_at.round_down(1m),
    old_at: @old_at(cutoff).round_down(1m),
    repairs: @repairs,
  }
}

spec fn is_minute_of(minute: Moment, moment: Moment) -> Bool { 0s <= moment - minute < 1m }
