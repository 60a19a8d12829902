// What's saved of a morning, and each way in which it can change.
import json { Json }
import ../franchise/checks { Check, essential_checks }
import ../franchise/kitchen { Machine, Person, Station, Stock }
import ./plan { Plan, having_more_never_hurts }
import ./report { Portions, Report }
import ./schedule { Change, Schedule, Work }

const time_to_prepare = 40m
const longest_morning = 12h

pub data Morning {
  began_at: Moment,
  opens_at: Moment,
  report: Report,
  // How many times a check has been marked or unmarked, or its repair changed. Starting over
  // doesn't reset this, so Undo can tell that one was, even if the report looks the same again.
  marks: Int = 0,
  // What the lead has said of the failed checks' repairs. It's kept out of the Report, which is all
  // that a plan is made from.
  repairs: Map<Check, Work> = Map(),
  // When the report just before was begun, if this one was filled in from it.
  carried_from: Moment? = none,
  // It's true if the report was carried over without its stock, which an earlier release kept. It's
  // optional so that no other report's text has it, and that release can still read those.
  has_own_stock: Bool? = none,
}

pub Morning is Json { is_saved = true }

// Only a sample begins with failures. Its other essential checks come passed.
pub fn Morning.new(now: Moment, failed: [Check]) -> Morning {
  claim every check: Check { result.report.failed.has(check) == failed.has(check) }
  claim result.report.is_sample == not failed.is_empty()
  claim result.report.is_sample or result.report.passed.is_empty()

  is_sample = not failed.is_empty()
  passed = essential_checks.filter(check => is_sample and not failed.has(check))
  Morning {
    began_at: now,
    opens_at: now + time_to_prepare,
    report: Report { failed: Set.of(failed), passed: Set.of(passed), is_sample },
  }
}

// Here and below, `cutoff` is 4:00 am on the day after the report was begun. That goes by the
// lead's clock, which these rules can't read.
fn Morning.old_at(self, cutoff: Moment) -> Moment { min(@began_at + longest_morning, cutoff) }

// A report that seems to be from the future was made before the clock was put back.
fn Morning.is_stale(self, now: Moment, cutoff: Moment) -> Bool {
  now >= @old_at(cutoff) or @began_at - now >= longest_morning
}

spec fn Morning.is_young(self, now: Moment, cutoff: Moment) -> Bool {
  -12h < now - @began_at < 12h and now < cutoff
}

// The report that the page plans from.
pub fn Morning.report_at(self, now: Moment, cutoff: Moment) -> Report {
  // The doors never open on what was reported for another shift.
  claim if not @is_young(now, cutoff) { not Plan(result).is_open() }
  claim if @is_young(now, cutoff) { identical(result, @report) }

  // Growing old hides no failure, and passes nothing.
  claim identical(result, Report { ..@report, is_old: result.is_old })

  if @is_stale(now, cutoff) { Report { ..@report, is_old: true } } else { @report }
}

pub fn Morning.schedule_at(self, now: Moment, cutoff: Moment) -> Schedule {
  claim is_minute_of(result.now, now) and is_minute_of(result.opens_at, @opens_at)
  claim is_minute_of(result.old_at, min(@began_at + 12h, cutoff))
    and identical(result.repairs, @repairs)

  Schedule {
    now: now.round_down(1m),
    opens_at: @opens_at.round_down(1m),
    old_at: @old_at(cutoff).round_down(1m),
    repairs: @repairs,
  }
}

spec fn is_minute_of(minute: Moment, moment: Moment) -> Bool { 0s <= moment - minute < 1m }

// Text that can't be read gives a lost report, and never a clean one. So the loss is saved along
// with the next change, and lasts until the lead starts over.
pub fn read_morning(text: Str, now: Moment) -> Morning? {
  claim result is some(morning)
    and (morning.report.is_lost or json.decode_strict<Morning>(text).with_own_stock() == morning)

  lost = Morning { ..Morning(now, []), report: Report { is_lost: true } }

  // A list that was cut out of the text would otherwise be read as empty.
  lists = [`"failed":`, `"stock":`, `"training":`, `"spares":`]
  if not lists.all(name => text.contains(name)) { return lost }

  // Earlier releases saved neither of these. Passes without the other could be a sample's.
  if text.contains(`"passed":`) and not text.contains(`"is_sample":`) { return lost }
  json.decode_strict<Morning>(text).with_own_stock() catch _ { lost }
}

// In a report that an earlier release carried over, any answer about stock may be another day's.
fn Morning.with_own_stock(self) -> Morning {
  claim if @carried_from is none or @has_own_stock == true {
    identical(result, self)
  } else {
    result.report.stock.is_empty() and identical(result, Morning {
      ..self,
      report: Report { ..@report, stock: result.report.stock },
      has_own_stock: true,
    })
  }

  if @carried_from is none or @has_own_stock == true { return self }
  Morning { ..self, report: Report { ..@report, stock: Map() }, has_own_stock: true }
}

// All that the lead can tell the page, short of marking a check, changing a repair or starting
// over.
pub type Entry =
  | delay(Duration)
  | opening(Moment)
  | stock(Map<Stock, Bool>)
  | training(Station, Map<Person, Bool>)
  | spare(Machine, Portions)

pub fn Morning.record(edit self, entry: Entry) {
  // No entry lifts a failed check, passes one, makes up for a lost report or unlabels a sample.
  claim identical(@report.failed, old @report.failed) and @report.is_lost == old @report.is_lost
  claim identical(@report.passed, old @report.passed) and @report.is_sample == old @report.is_sample

  // Working on an old report doesn't make it today's.
  claim @began_at == old @began_at and @carried_from == old @carried_from
  claim @marks == old @marks and identical(@repairs, old @repairs)

  // The latest answer is the one that counts, and it's about nothing but what was asked.
  claim every item: Stock {
    @report.stock.get(item)
      == if entry is :stock(answers) and answers.has(item) {
        answers.get(item)
      } else {
        (old @report).stock.get(item)
      }
  }

  claim every person: Person {
    every post: Station {
      @report.training.get((person, post))
        == if entry is :training(station, answers) and station == post and answers.has(person) {
          answers.get(person)
        } else {
          (old @report).training.get((person, post))
        }
    }
  }

  claim every spare: Machine {
    @report.spares.get(spare)
      == if entry is :spare(machine, portions) and machine == spare {
        some(portions)
      } else {
        (old @report).spares.get(spare)
      }
  }

  match entry {
    :delay(delay) => @opens_at += delay
    :opening(at) => @opens_at = at
    :stock(answers) => for item, is_good in answers { @report.stock[item] = is_good }
    :training(station, answers) => for person, is_trained in answers {
      invariant every other: Person {
        every post: Station {
          @report.training.get((other, post))
            == if post == station and answers.has(other) and not _rest.has(other) {
              answers.get(other)
            } else {
              (old @report).training.get((other, post))
            }
        }
      }

      @report.training[(person, station)] = is_trained
    }
    :spare(machine, portions) => @report.spares[machine] = portions
  }
}

pub fn Morning.set_failed(edit self, check: Check, has_failed: Bool) {
  claim every other: Check {
    @report.failed.has(other)
      == if other == check { has_failed } else { (old @report).failed.has(other) }
  }

  claim if has_failed and not (old @report).failed.has(check) {
    every item: Stock {
      if item.check == check { not @report.has(item) }
    }
  }

  claim not @report.passed.has(check) and @marks > old @marks
  claim differ_only_in(check, self, old self)

  // A repair is forgotten when its failure is lifted, and a new failure's is untouched.
  claim @repairs.get(check)
    == if has_failed and (old @report).failed.has(check) { (old @repairs).get(check) } else { none }

  if not (has_failed and @report.failed.has(check)) { @repairs.swap_remove(check) }
  @report.set_failed(check, has_failed)
  @marks += 1
}

// Taking back a pass never lifts a failure, which another tab may have marked meanwhile.
pub fn Morning.set_passed(edit self, check: Check, has_passed: Bool) {
  claim @report.passed.has(check) == (has_passed and check.is_essential)
  claim @report.failed.has(check) == (not has_passed and (old @report).failed.has(check))
  claim @marks > old @marks
  claim differ_only_in(check, self, old self)
  claim @repairs.get(check) == if has_passed { none } else { (old @repairs).get(check) }

  if has_passed { @report.mark_passed(check) } else { @report.passed.swap_remove(check) }
  if has_passed { @repairs.swap_remove(check) }
  @marks += 1
}

// Another tab may have started over while the lead was being asked. The repair was then for a
// report that has gone, and passes nothing in this one.
pub fn Morning.mark_repaired(edit self, check: Check) {
  claim if (old @report).failed.has(check) {
    not @report.failed.has(check)
      and @report.passed.has(check) == check.is_essential
      and @marks > old @marks
      and not @repairs.has(check)
  } else {
    identical(self, old self)
  }

  claim differ_only_in(check, self, old self)

  if @report.failed.has(check) { @set_passed(check, true) }
}

// Another tab may have lifted the failure meanwhile, and then there's no repair to change.
pub fn Morning.change_repair(edit self, check: Check, change: Change, now: Moment, cutoff: Moment) {
  // No start, estimate or due time lifts a failure, or changes anything else that a plan rests on.
  claim identical(self, Morning { ..old self, repairs: @repairs, marks: @marks })
  claim every other: Check {
    other == check or @repairs.get(other) == (old @repairs).get(other)
  }

  // Undo treats a change as a mark.
  claim identical(self, old self) or @marks > old @marks

  schedule = @schedule_at(now, cutoff)
  work = schedule.changed(check, change)
  if not @report.failed.has(check) or work == schedule.work(check) { return }
  @repairs[check] = work
  @marks += 1
}

// Marking one check marks no other and confirms no stock, and doesn't make a lost or old report
// good, or a sample real.
spec fn differ_only_in(check: Check, after: Morning, before: Morning) -> Bool {
  after.began_at == before.began_at
    and after.carried_from == before.carried_from
    and after.report.is_lost == before.report.is_lost
    and after.report.is_sample == before.report.is_sample
    and (every item, is_good in after.report.stock { before.report.stock.get(item) == is_good })
    and every other: Check {
      other == check
        or (after.report.failed.has(other) == before.report.failed.has(other)
          and after.report.passed.has(other) == before.report.passed.has(other)
          and after.repairs.get(other) == before.repairs.get(other))
    }
}

// A new morning, and the one whose place it took.
pub data Start { fresh: Morning, previous: Morning }

pub fn Morning.start_over(edit self, now: Moment, failed: [Check]) -> Start {
  claim identical(result.previous, old self) and identical(result.fresh, self)
  claim identical(@report, Report {
    failed: @report.failed,
    passed: @report.passed,
    is_sample: not failed.is_empty(),
  })

  claim @began_at == now and @repairs.is_empty() and @carried_from is none
  claim every check: Check { @report.failed.has(check) == failed.has(check) }
  claim @marks == old @marks

  // No check begins as passed, except in a sample.
  claim every check: Check {
    @report.passed.has(check)
      == (@report.is_sample and check.is_essential and not failed.has(check))
  }

  fresh = Morning { ..Morning(now, failed), marks: @marks }
  previous = replace(edit self, copy fresh)
  Start { fresh, previous }
}

pub fn Morning.can_carry_over(self, now: Moment, cutoff: Moment) -> Bool {
  @is_stale(now, cutoff) and not @report.is_lost
}

// Begins a new morning that's filled in from this old one. It's refused if this one is lost or
// isn't old, as when another tab has already begun today's.
pub fn Morning.carry_over(edit self, now: Moment, cutoff: Moment, opens_at: Moment) -> Start? {
  spec before = old self
  claim (result is none) == (before.is_young(now, cutoff) or before.report.is_lost)
  claim match result {
    some(start) => identical(start.previous, before) and identical(start.fresh, self)
    none => identical(self, before)
  }

  // Every failure is kept, and so are a sample's label and the answers on training and spares. No
  // pass, repair or answer about stock is.
  claim if result is not none {
    identical(@report, Report {
      ..before.report,
      passed: @report.passed,
      stock: @report.stock,
      is_old: false,
    })
      and @report.passed.is_empty()
      and @report.stock.is_empty()
      and @repairs.is_empty()
      and @began_at == now
      and @opens_at == opens_at
      and @carried_from == before.began_at
  }

  claim @marks == before.marks

  // No failure is lifted, and the doors never open on what passed for another shift.
  claim every check in before.report.failed { @report.failed.has(check) }
  claim result is none or not Plan(@report).is_open()

  // Nothing is made from stock that's in doubt or in reserve, and that nobody has seen today.
  claim result is none or every item: Stock { @report.has(item) == @report.is_vouched_for(item) }

  if not @can_carry_over(now, cutoff) { return none }
  fresh = Morning {
    began_at: now,
    opens_at,
    report: Report { ..@report, passed: Set(), stock: Map(), is_old: false },
    marks: @marks,
    carried_from: @began_at,
    has_own_stock: true,
  }

  previous = replace(edit self, copy fresh)
  Start { fresh, previous }
}

// Goes back to the previous morning, unless something has been reported since.
pub fn Morning.undo(edit self, start: Start) -> Bool {
  claim result == (old @marks == start.fresh.marks and old @report == start.fresh.report)
  claim if result { identical(self, start.previous) } else { identical(self, old self) }

  // A failure that was reported meanwhile is never erased.
  claim every check in (old @report).failed {
    start.fresh.report.failed.has(check) or @report.failed.has(check)
  }

  if @marks != start.fresh.marks or @report != start.fresh.report { return false }
  self = copy start.previous
  true
}

// Another tab has saved `theirs` in place of `base`, while this one had changes that it couldn't
// save. Of those, only the failures are sure to be safe in any report, so only they are added.
pub fn Morning.joined(self, base: Morning, theirs: Morning) -> Morning {
  claim every check: Check {
    result.report.failed.has(check)
      == (theirs.report.failed.has(check)
        or (@report.failed.has(check)
          and (@began_at != base.began_at or not base.report.failed.has(check))))
  }

  claim adds_only_failures(result, theirs)

  unsaved = @report.failures()
    .filter(check => @began_at != base.began_at or not base.report.failed.has(check))
  var both = copy theirs
  for at, check in unsaved {
    invariant adds_only_failures(both, theirs)
    invariant every other: Check {
      both.report.failed.has(other) == (theirs.report.failed.has(other) or unsaved[..at].has(other))
    }

    both.set_failed(check, true)
  }

  both
}

// It passes no check and confirms no stock, and doesn't make a lost or old report good, or a sample
// real.
spec fn adds_only_failures(after: Morning, before: Morning) -> Bool {
  after.began_at == before.began_at
    and after.report.is_lost == before.report.is_lost
    and after.report.is_sample == before.report.is_sample
    and (every check in after.report.passed { before.report.passed.has(check) })
    and (every item, is_good in after.report.stock { before.report.stock.get(item) == is_good })
}

// Whether it would be unsafe to go by the saved report, while the latest can't take its place.
pub fn lacks_bad_news(saved: Report, latest: Report) -> Bool {
  // One that's left has every failure, and never opens the doors or sells more than the latest
  // would.
  claim result or every check in latest.failed { saved.failed.has(check) }
  claim result or Plan(saved).takings() <= Plan(latest).takings()
  claim result or not Plan(saved).is_open() or Plan(latest).is_open()

  // None is given up for news that's all good.
  claim if latest.has_all_of(saved) { not result }

  if latest.failed.any(check => not saved.failed.has(check)) { return true }
  if not saved.is_current() { return false }
  has_less = not latest.is_current()
    or saved.passed.any(check => check.is_essential and not latest.passed.has(check))
    or Stock.all.any(item => saved.has(item) and not latest.has(item))
    or saved.training.any((post, is_trained) => is_trained and latest.training.get(post) != true)
    or saved.spares.any((spare, portions) => (latest.spares.get(spare) else 0) < portions)
  proof if not has_less { having_more_never_hurts(saved, latest) }
  has_less
}

// This is shorter, so it may fit where the whole morning doesn't.
pub fn Morning.without_passes(self) -> Morning {
  claim identical(result.report.failed, @report.failed) and not Plan(result.report).is_open()

  Morning { ..self, report: Report { ..@report, passed: Set() } }
}
