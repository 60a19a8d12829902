// What the shift lead has said this morning, and what the kitchen can count on as a result.
// Anything that's in doubt counts as missing until the lead confirms it.
import json { Json }
import ../franchise/checks { Check }
import ../franchise/kitchen { Machine, Person, Station, Stock }

pub type Portions = Int where it >= 0

pub data Report {
  failed: Set<Check> = Set(),
  // The essential checks that have passed. Any other check counts as passed unless it has failed.
  passed: Set<Check> = Set(),
  stock: Map<Stock, Bool> = Map(),
  training: Map<(Person, Station), Bool> = Map(),
  // How many portions an hour each spare can take today. It's zero for one that can't be used.
  spares: Map<Machine, Portions> = Map(),
  // What was saved earlier couldn't be read, so any check may have failed.
  is_lost: Bool = false,
  // It began as a sample, so its marks may be made up. This is saved last, so that no cut in the
  // text can give it another field's `false`.
  is_sample: Bool = false,
  // It was made for another shift. That depends on the clock, so it isn't saved.
  is_old: Bool = false,
}

pub Report is Json { skip is_old }

// Whether what's marked here can be taken for all that was reported today.
pub fn Report.is_current(self) -> Bool { not @is_lost and not @is_old }

pub fn Report.mark_passed(edit self, check: Check) {
  @unmark(check)
  if check.is_essential { @passed.add(check) }
}

// If the same check fails again, its stock has to be looked at again.
fn Report.unmark(edit self, check: Check) {
  claim every other: Check {
    @failed.has(other) == (other != check and (old @failed).has(other))
  }

  @failed.swap_remove(check)
  @passed.swap_remove(check)
  @forget_stock_behind(check)
}

fn Report.forget_stock_behind(edit self, check: Check) {
  @stock.retain((item, _) => item.check != check)
}

pub fn Report.set_failed(edit self, check: Check, has_failed: Bool) {
  claim every other: Check {
    @failed.has(other) == if other == check { has_failed } else { (old @failed).has(other) }
  }

  // Taking back a failure isn't a pass, even if the check had passed before it failed.
  claim every other: Check {
    @passed.has(other) == (other != check and (old @passed).has(other))
  }

  claim @is_lost == old @is_lost and @is_sample == old @is_sample

  // Nothing that was said before a check failed vouches for its stock.
  claim if has_failed and not (old @failed).has(check) {
    every item: Stock {
      if item.check == check { not @has(item) }
    }
  }

  if not has_failed { return @unmark(check) }
  if not @failed.has(check) { @forget_stock_behind(check) }
  @failed.add(check)
  @passed.swap_remove(check)
}

pub fn Report.after_repair(self, check: Check) -> Report {
  // It lifts that one check, and loses none of the lead's answers that still matter.
  claim every other: Check {
    result.failed.has(other) == (other != check and @failed.has(other))
  }

  claim every item: Stock { result.has(item) == (item.check == check or @has(item)) }
  claim every other: Check {
    result.passed.has(other) == if other == check { check.is_essential } else { @passed.has(other) }
  }

  claim identical(result, Report {
    ..self,
    failed: result.failed,
    passed: result.passed,
    stock: result.stock,
  })

  claim result.has_all_of(self)

  var mended = copy self
  mended.mark_passed(check)
  mended
}

// The failed checks, in the checklist's order.
pub fn Report.failures(self) -> List<Check> {
  claim every check: Check { result.has(check) == @failed.has(check) }

  Check.all.filter(check => @failed.has(check))
}

// The essential checks that have neither passed nor failed, in the checklist's order.
pub fn Report.unchecked(self) -> List<Check> {
  claim every check: Check {
    result.has(check) == (check.is_essential and not @passed.has(check) and not @failed.has(check))
  }

  Check.all.filter(
    check => check.is_essential and not @passed.has(check) and not @failed.has(check)
  )
}

pub spec fn Report.has_passed_essentials(self) -> Bool {
  every check: Check {
    if check.is_essential { @passed.has(check) and not @failed.has(check) }
  }
}

pub spec fn Report.is_clean(self) -> Bool {
  @is_current() and @has_passed_essentials() and every check: Check { not @failed.has(check) }
}

// Whether this is the same morning as `other`, or one with repairs made, or with more stock,
// training or spare capacity.
pub spec fn Report.has_all_of(self, other: Report) -> Bool {
  (every check in @failed { other.failed.has(check) })
    and (every check in other.passed { @passed.has(check) or not check.is_essential })
    and (every item: Stock { @has(item) or not other.has(item) })
    and (every post, is_trained in other.training { @training.get(post) == true or not is_trained })
    and (every spare, portions in other.spares { (@spares.get(spare) else 0) >= portions })
    and (@is_current() or not other.is_current())
}

pub fn Report.is_vouched_for(self, item: Stock) -> Bool {
  item.check is some(check) and not @failed.has(check)
}

pub fn Report.has(self, item: Stock) -> Bool {
  claim if item.check is some(check) and not @failed.has(check) {
    result
  } else {
    result == (@stock.get(item) == true)
  }

  @is_vouched_for(item) or @stock.get(item) == true
}

pub fn Report.is_present(self, person: Person) -> Bool { not @failed.has(person.check) }

pub fn Report.can_work(self, person: Person, station: Station) -> Bool {
  claim if @failed.has(person.check) { not result }
  claim if result and station != person.station { @training.get((person, station)) == true }
  claim if not @failed.has(person.check) {
    result == (station == person.station or @training.get((person, station)) == true)
  }

  @is_present(person) and (station == person.station or @training.get((person, station)) == true)
}

// How many portions an hour a machine can be given today. It's zero for one that can't run.
pub fn Report.capacity(self, machine: Machine) -> Int {
  claim 0 <= result <= machine.rating
  claim if machine.check is some(check) {
    result == if @failed.has(check) { 0 } else { machine.rating }
  }

  claim if machine.is_spare() { result <= (@spares.get(machine) else 0) }
  claim if machine.supply is some(supply) and not @has(supply) { result == 0 }
  claim if machine.is_spare() and not (machine.supply is some(supply) and not @has(supply)) {
    result == min(@spares.get(machine) else 0, machine.rating)
  }

  if machine.supply is some(supply) and not @has(supply) { return 0 }
  check = machine.check else return min(@spares.get(machine) else 0, machine.rating)
  if @failed.has(check) { 0 } else { machine.rating }
}
