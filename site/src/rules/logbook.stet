// A morning, and the marks and answers that change it. Its parts have the other ways in which it
// can change.
import time { TimeOfDay }
import ../franchise/checks { Check, essential_checks }
import ../franchise/kitchen { Machine, Person, Station, Stock }
import ../local_time { next_day_at }
import ./plan { Plan, having_more_never_hurts }
import ./report { Portions, Report }
import ./schedule { Change, Schedule, Work }

part logbook/age, logbook/starting_over, logbook/unsaved

const time_to_prepare = 40m

pub data Morning {
  began_at: Moment,
  opens_at: Moment,
  report: Report,
  // How many times a check has been marked or unmarked, or its repair changed. Starting over
  // doesn't reset this, so Undo can tell that one was, even if the report looks the same again.
  marks: Int = 0,
  // What the lead has said of the failed checks' repairs. It's kept out of the Report, which is all
  // that a plan is made from.
  repairs: Map<Check, Work> = Map(),
  // When the report just before was begun, if this one was filled in from it.
  carried_from: Moment? = none,
}

// Only a sample begins with failures. Its other essential checks come passed.
pub fn Morning.new(now: Moment, failed: [Check]) -> Morning {
  claim every check: Check { result.report.failed.has(check) == failed.has(check) }
  claim result.report.is_sample == not failed.is_empty()
  claim result.report.is_sample or result.report.passed.is_empty()

  is_sample = not failed.is_empty()
  passed = essential_checks.filter(check => is_sample and not failed.has(check))
  Morning {
    began_at: now,
    opens_at: now + time_to_prepare,
    report: Report { failed: Set.of(failed), passed: Set.of(passed), is_sample },
  }
}

// All that the lead can tell the page, short of marking a check, changing a repair or starting
// over.
pub type Entry =
  | delay(Duration)
  | opening(Moment)
  | stock(Map<Stock, Bool>)
  | training(Station, Map<Person, Bool>)
  | spare(Machine, Portions)

pub fn Morning.record(edit self, entry: Entry) {
  // No entry lifts a failed check, passes one, makes up for a lost report or unlabels a sample.
  claim identical(@report.failed, old @report.failed) and @report.is_lost == old @report.is_lost
  claim identical(@report.passed, old @report.passed) and @report.is_sample == old @report.is_sample

  // Working on an old report doesn't make it today's.
  claim @began_at == old @began_at and @carried_from == old @carried_from
  claim @marks == old @marks and identical(@repairs, old @repairs)

  // The latest answer is the one that counts, and it's about nothing but what was asked.
  claim every item: Stock {
    @report.stock.get(item)
      == if entry is :stock(answers) and answers.has(item) {
        answers.get(item)
      } else {
        (old @report).stock.get(item)
      }
  }

  claim every person: Person {
    every post: Station {
      @report.training.get((person, post))
        == if entry is :training(station, answers) and station == post and answers.has(person) {
          answers.get(person)
        } else {
          (old @report).training.get((person, post))
        }
    }
  }

  claim every spare: Machine {
    @report.spares.get(spare)
      == if entry is :spare(machine, portions) and machine == spare {
        some(portions)
      } else {
        (old @report).spares.get(spare)
      }
  }

  match entry {
    :delay(delay) => @opens_at += delay
    :opening(at) => @opens_at = at
    :stock(answers) => for item, is_good in answers { @report.stock[item] = is_good }
    :training(station, answers) => for person, is_trained in answers {
      invariant every other: Person {
        every post: Station {
          @report.training.get((other, post))
            == if post == station and answers.has(other) and not _rest.has(other) {
              answers.get(other)
            } else {
              (old @report).training.get((other, post))
            }
        }
      }

      @report.training[(person, station)] = is_trained
    }
    :spare(machine, portions) => @report.spares[machine] = portions
  }
}

pub fn Morning.set_failed(edit self, check: Check, has_failed: Bool) {
  claim every other: Check {
    @report.failed.has(other)
      == if other == check { has_failed } else { (old @report).failed.has(other) }
  }

  claim if has_failed and not (old @report).failed.has(check) {
    every item: Stock {
      if item.check == check { not @report.has(item) }
    }
  }

  claim not @report.passed.has(check) and @marks > old @marks
  claim differ_only_in(check, self, old self)

  // A repair is forgotten when its failure is lifted, and a new failure's is untouched.
  claim @repairs.get(check)
    == if has_failed and (old @report).failed.has(check) { (old @repairs).get(check) } else { none }

  if not (has_failed and @report.failed.has(check)) { @repairs.swap_remove(check) }
  @report.set_failed(check, has_failed)
  @marks += 1
}

// Taking back a pass never lifts a failure, which another tab may have marked meanwhile.
pub fn Morning.set_passed(edit self, check: Check, has_passed: Bool) {
  claim @report.passed.has(check) == (has_passed and check.is_essential)
  claim @report.failed.has(check) == (not has_passed and (old @report).failed.has(check))
  claim @marks > old @marks
  claim differ_only_in(check, self, old self)
  claim @repairs.get(check) == if has_passed { none } else { (old @repairs).get(check) }

  if has_passed { @report.mark_passed(check) } else { @report.passed.swap_remove(check) }
  if has_passed { @repairs.swap_remove(check) }
  @marks += 1
}

// Another tab may have started over while the lead was being asked. The repair was then for a
// report that has gone, and passes nothing in this one.
pub fn Morning.mark_repaired(edit self, check: Check) {
  claim if (old @report).failed.has(check) {
    not @report.failed.has(check)
      and @report.passed.has(check) == check.is_essential
      and @marks > old @marks
      and not @repairs.has(check)
  } else {
    identical(self, old self)
  }

  claim differ_only_in(check, self, old self)

  if @report.failed.has(check) { @set_passed(check, true) }
}

// Another tab may have lifted the failure meanwhile, and then there's no repair to change.
pub fn Morning.change_repair(edit self, check: Check, change: Change, age: Age) {
  proved require age.is_of(self)

  // No start, estimate or due time lifts a failure, or changes anything else that a plan rests on.
  claim identical(self, Morning { ..old self, repairs: @repairs, marks: @marks })
  claim every other: Check {
    other == check or @repairs.get(other) == (old @repairs).get(other)
  }

  // Undo treats a change as a mark.
  claim identical(self, old self) or @marks > old @marks

  schedule = @schedule_at(age)
  work = schedule.changed(check, change)
  if not @report.failed.has(check) or work == schedule.work(check) { return }
  @repairs[check] = work
  @marks += 1
}

// Marking one check marks no other and confirms no stock, and doesn't make a lost or old report
// good, or a sample real.
spec fn differ_only_in(check: Check, after: Morning, before: Morning) -> Bool {
  after.began_at == before.began_at
    and after.carried_from == before.carried_from
    and after.report.is_lost == before.report.is_lost
    and after.report.is_sample == before.report.is_sample
    and (every item, is_good in after.report.stock { before.report.stock.get(item) == is_good })
    and every other: Check {
      other == check
        or (after.report.failed.has(other) == before.report.failed.has(other)
          and after.report.passed.has(other) == before.report.passed.has(other)
          and after.repairs.get(other) == before.repairs.get(other))
    }
}
