import ../franchise/checks { Check, essential_checks }
import ../franchise/kitchen { Machine, Person, Station, Stock }
import ./backups { best_lineup }
import ./crew { Crew }
import ./lineup { Lineup }
import ./report { Report }
import ./schedule { Change, Schedule }

pub const nothing_started = Schedule {
  now: Moment.epoch(),
  opens_at: Moment.epoch() + 40m,
  old_at: Moment.epoch() + 12h,
}

// Each change is made in the first minute.
pub fn scheduled(changes: [(Check, Change)]) -> Schedule {
  var schedule = copy nothing_started
  for (check, change) in changes { schedule.repairs[check] = schedule.changed(check, change) }
  schedule
}

// A change to the repair of one of the failed checks, and the minutes that then go by.
pub data Update { which: u8, change: Change, pause: u8 }

pub fn updated(report: Report, updates: [Update]) -> Schedule {
  failures = report.failures()
  var schedule = copy nothing_started
  for update in updates {
    if failures.is_empty() { continue }
    check = failures[Int(update.which) % failures.size]
    schedule.repairs[check] = schedule.changed(check, update.change)
    schedule.now += 1m * Int(update.pause % 16)
  }

  schedule
}

// The lead has passed every essential check that isn't among these.
pub fn failing(checks: [Check]) -> Report {
  Report {
    failed: Set.of(checks),
    passed: Set.of(essential_checks.filter(check => not checks.has(check))),
  }
}

// The best lineup if everyone who came in stays at their usual station.
pub fn with_usual_crew(report: Report) -> Lineup {
  present = Person.all.filter(person => report.is_present(person))
  crew = Crew { posts: Map.of(present, person => (person, person.station)) }
  if not crew.is_trained(report) { panic("everyone can work their usual station") }
  best_lineup(report, [crew])
}

// A generated Report is mostly empty answers. A list of these gives mornings on which several
// things fail, and the answers matter.
pub type Statement =
  | failed(Check)
  | broken(Machine)
  | absent(Person)
  | out_of(Stock)
  | trained(Person, Station)
  | spare_takes(Machine, u8)

// This starts from passed checks, and a full storeroom whose spares all work. The answers are given
// after the marks, so a failed check's stock is good unless the lead is out of it.
pub fn report_of(statements: [Statement]) -> Report {
  var report = failing(statements.filter_map(check_failed_by))
  report.stock = Map.of(Stock.all, item => (item, true))
  for machine in Machine.all {
    if machine.is_spare() { report.spares[machine] = machine.rating }
  }

  for statement in statements {
    match statement {
      :failed(_) | :broken(_) | :absent(_) => {}
      :out_of(item) => report.stock[item] = false
      :trained(person, station) => report.training[(person, station)] = true
      :spare_takes(machine, portions) => report.spares[machine] = Int(portions)
    }
  }

  report
}

fn check_failed_by(statement: Statement) -> Check? {
  match statement {
    :failed(check) => check
    :broken(machine) => machine.check
    :absent(person) => person.check
    :out_of(item) => item.check
    :trained(_, _) | :spare_takes(_, _) => none
  }
}

// The brief's morning: one fryer is cold, and a cook is absent.
pub fn cold_fryer_report() -> Report {
  report_of([:broken(:fryer_1), :absent(:marco), :trained(:priya, :fry), :trained(:sam, :salads)])
}

// Nobody can work the fryers or the drinks, and no spare can be used. All the stock is good.
pub fn short_handed_report() -> Report {
  report = report_of([:absent(:marco), :absent(:theo), :failed(:freezer), :failed(:prep)])
  Report { ..report, spares: Map() }
}

// The oven has none of its own dishes to make, and has taken the tenders and the wings.
pub fn crowded_oven_report() -> Report {
  report_of([:out_of(:pastry), :out_of(:macaroni), :absent(:marco)])
}
