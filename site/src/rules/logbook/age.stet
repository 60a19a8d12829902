// A report is old twelve hours after it was begun, or at 4:00 am on the next day if that's sooner.
part of logbook

const longest_morning = 12h
const cutoff_time = TimeOfDay { hour: 4, minute: 0, second: 0, ms: 0 }

// How old one morning is, at one moment. A claim can't read the lead's time zone, so the rules are
// given this, and each requires that it's their own morning's.
pub type Age { began_at: Moment, now: Moment, cutoff: Moment }

pub fn Morning.age_at(self, now: Moment) -> Age {
  claim result.is_of(self) and result.now == now

  Age { began_at: @began_at, now, cutoff: next_day_at(cutoff_time, @began_at) }
}

pub spec fn Age.is_of(self, morning: Morning) -> Bool { @began_at == morning.began_at }

fn Age.old_at(self) -> Moment { min(@began_at + longest_morning, @cutoff) }

// A report that seems to be from the future was made before the clock was put back.
fn Age.is_old(self) -> Bool { @now >= @old_at() or @began_at - @now >= longest_morning }

spec fn Morning.is_young(self, now: Moment, cutoff: Moment) -> Bool {
  -12h < now - @began_at < 12h and now < cutoff
}

// The report that the page plans from.
pub fn Morning.report_at(self, age: Age) -> Report {
  proved require age.is_of(self)

  // The doors never open on what was reported for another shift.
  claim if not @is_young(age.now, age.cutoff) { not Plan(result).is_open() }
  claim if @is_young(age.now, age.cutoff) { identical(result, @report) }

  // Growing old hides no failure, and passes nothing.
  claim identical(result, Report { ..@report, is_old: result.is_old })

  if age.is_old() { Report { ..@report, is_old: true } } else { @report }
}

pub fn Morning.schedule_at(self, age: Age) -> Schedule {
  proved require age.is_of(self)
  claim is_minute_of(result.now, age.now) and is_minute_of(result.opens_at, @opens_at)
  claim is_minute_of(result.old_at, min(@began_at + 12h, age.cutoff))
    and identical(result.repairs, @repairs)

  Schedule {
    now: age.now.round_down(1m),
    opens_at: @opens_at.round_down(1m),
    old_at: age.old_at().round_down(1m),
    repairs: @repairs,
  }
}

spec fn is_minute_of(minute: Moment, moment: Moment) -> Bool { 0s <= moment - minute < 1m }
