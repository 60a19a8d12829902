// Where each repair stands, and when it's due. No plan is made from any of this.
import json { Json }
import ../franchise/checks { Check }
import ../franchise/fixes { Minutes, fix_for }

pub type Progress = not_started | under_way(due: Moment) | not_today
pub data Work { minutes: Minutes, progress: Progress }

pub Progress is Json
pub Work is Json

pub type Change = reset | start | rule_out | estimate(Minutes)

// The morning's times, in whole minutes.
pub data Schedule {
  now: Moment,
  opens_at: Moment,
  // The minute in which the report grows old.
  old_at: Moment,
  // A repair with no entry is untouched.
  repairs: Map<Check, Work> = Map(),
}

// The soonest that the doors could open, and so where a forecast begins.
pub fn Schedule.first_minute(self) -> Moment { max(@opens_at, @now) }

pub fn Schedule.work(self, check: Check) -> Work {
  @repairs.get(check) else Work { minutes: fix_for(check).minutes, progress: :not_started }
}

// For a repair that's ruled out, this is when it would be due if it weren't.
pub fn Schedule.due(self, check: Check) -> Moment {
  work = @work(check)
  if work.progress is :under_way(due) { due } else { @now + 1m * work.minutes }
}

pub fn Schedule.is_under_way(self, check: Check) -> Bool { @work(check).progress is :under_way(_) }

pub fn Schedule.is_overdue(self, check: Check) -> Bool {
  @work(check).progress is :under_way(due) and due < @now
}

pub fn Schedule.is_ruled_out(self, check: Check) -> Bool { @work(check).progress == :not_today }

pub fn Schedule.latest_start(self, check: Check, needed_at: Moment) -> Moment {
  // For a repair that could be done by then, it hasn't gone by, and leaves just the time it takes.
  claim if @work(check).progress == :not_started and @due(check) <= needed_at < @old_at {
    result >= @now and needed_at - result == 1m * @work(check).minutes
  }

  needed_at - 1m * @work(check).minutes
}

pub fn Schedule.counts_on(self, check: Check) -> Bool {
  claim result == match @work(check).progress {
    :not_started => @now + 1m * @work(check).minutes < @old_at
    :under_way(due) => @now <= due < @old_at
    :not_today => false
  }

  not @is_ruled_out(check) and not @is_overdue(check) and @due(check) < @old_at
}

// What becomes of a repair if the lead makes this change now.
pub fn Schedule.changed(self, check: Check, change: Change) -> Work {
  work = @work(check)
  minutes = if change is :estimate(given) { given } else { work.minutes }
  from_now = Progress.under_way(@now + 1m * minutes)
  progress = match (change, work.progress) {
    (:reset, _) => Progress.not_started
    (:rule_out, _) => :not_today
    (:start, :not_started | :not_today) | (:estimate(_), :under_way(_)) => from_now
    else => work.progress
  }

  Work { minutes, progress }
}
