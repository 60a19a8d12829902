// Putting a new morning in the place of the last one, and undoing that.
part of logbook

// A new morning, and the one whose place it took.
pub data Start { fresh: Morning, previous: Morning }

pub fn Morning.start_over(edit self, now: Moment, failed: [Check]) -> Start {
  claim identical(result.previous, old self) and identical(result.fresh, self)
  claim identical(@report, Report {
    failed: @report.failed,
    passed: @report.passed,
    is_sample: not failed.is_empty(),
  })

  claim @began_at == now and @repairs.is_empty() and @carried_from is none
  claim every check: Check { @report.failed.has(check) == failed.has(check) }
  claim @marks == old @marks

  // No check begins as passed, except in a sample.
  claim every check: Check {
    @report.passed.has(check)
      == (@report.is_sample and check.is_essential and not failed.has(check))
  }

  fresh = Morning { ..Morning(now, failed), marks: @marks }
  previous = replace(edit self, copy fresh)
  Start { fresh, previous }
}

pub fn Morning.can_carry_over(self, age: Age) -> Bool {
  proved require age.is_of(self)

  age.is_old() and not @report.is_lost
}

// Begins a new morning that's filled in from this old one. It's refused if this one is lost or
// isn't old, as when another tab has already begun today's.
pub fn Morning.carry_over(edit self, age: Age, opens_at: Moment) -> Start? {
  proved require age.is_of(self)
  spec before = old self
  claim (result is none) == (before.is_young(age.now, age.cutoff) or before.report.is_lost)
  claim match result {
    some(start) => identical(start.previous, before) and identical(start.fresh, self)
    none => identical(self, before)
  }

  // Every failure is kept, and so are a sample's label and the answers on training and spares. No
  // pass, repair or answer about stock is.
  claim if result is not none {
    identical(@report, Report {
      ..before.report,
      passed: @report.passed,
      stock: @report.stock,
      is_old: false,
    })
      and @report.passed.is_empty()
      and @report.stock.is_empty()
      and @repairs.is_empty()
      and @began_at == age.now
      and @opens_at == opens_at
      and @carried_from == before.began_at
  }

  claim @marks == before.marks

  // No failure is lifted, and the doors never open on what passed for another shift.
  claim every check in before.report.failed { @report.failed.has(check) }
  claim result is none or not Plan(@report).is_open()

  // Nothing is made from stock that's in doubt or in reserve, and that nobody has seen today.
  claim result is none or every item: Stock { @report.has(item) == @report.is_vouched_for(item) }

  if not @can_carry_over(age) { return none }
  fresh = Morning {
    began_at: age.now,
    opens_at,
    report: Report { ..@report, passed: Set(), stock: Map(), is_old: false },
    marks: @marks,
    carried_from: @began_at,
  }

  previous = replace(edit self, copy fresh)
  Start { fresh, previous }
}

// Goes back to the previous morning, unless something has been reported since.
pub fn Morning.undo(edit self, start: Start) -> Bool {
  claim result == (old @marks == start.fresh.marks and old @report == start.fresh.report)
  claim if result { identical(self, start.previous) } else { identical(self, old self) }

  // A failure that was reported meanwhile is never erased.
  claim every check in (old @report).failed {
    start.fresh.report.failed.has(check) or @report.failed.has(check)
  }

  if @marks != start.fresh.marks or @report != start.fresh.report { return false }
  self = copy start.previous
  true
}
