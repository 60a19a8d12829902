// The opening decision.
import ../franchise/checks { Check }
import ../franchise/menu { Dish }
import ../franchise/policy { least_percent }
import ./backups { best_lineup, is_open_to }
import ./crew { possible_crews, usual_crew, usual_crew_will_do }
import ./lineup { Lineup }
import ./report { Report }
import ./sales { earns, hourly_sales, only_the_full_menu_sells_as_usual, usual_sales }

pub type Obstacle =
  | essential_check
  | lost_report
  | old_report
  | unchecked
  | empty_counter
  | thin_menu

pub type Decision = open_fully | open_shorter | wait(Obstacle)

pub type Plan {
  pub readonly lineup: Lineup,
  pub readonly sales: Int,
  pub readonly decision: Decision,
}
  // A failed check that's marked essential always keeps the restaurant closed.
  claim every check: Check {
    if check.is_essential and @lineup.report.failed.has(check) {
      @decision == :wait(:essential_check)
    }
  }
  // So does a report that's lost or old, since it may be missing one.
  claim if @lineup.report.is_lost or @lineup.report.is_old { @decision is :wait(_) }
  // The doors never open on an essential check that nobody has passed.
  claim every check: Check {
    if check.is_essential and not @lineup.report.passed.has(check) { @decision is :wait(_) }
  }
  claim if @decision == :open_fully {
    every dish: Dish { @lineup.machines.has(dish) }
  }
  // Everyone who came in has a station, and a working, staffed machine keeps its own stocked
  // dishes.
  claim @lineup.crew.has_everyone(@lineup.report)
  claim @lineup.keeps_own_dishes()
  // A stocked dish comes off only when no staffed backup has room for it.
  claim @lineup.wastes_no_room()

pub fn Plan.new(report: Report) -> Plan {
  claim identical(result.lineup.report, report)
  claim result.sales == hourly_sales(result.lineup) and result.sales == earns(result.lineup)
  claim result.decision == decide(result.lineup, result.sales)
  claim every check: Check {
    if check.is_essential and report.failed.has(check) { not result.is_open() }
  }

  // No other posting of the crew, and no other use of the machines, does better.
  claim every rival: Lineup {
    if identical(rival.report, report) { not beats(rival, result.lineup) }
  }

  // Whatever answers are left over from earlier, a morning on which all passed is a usual one.
  claim if report.is_clean() {
    result.decision == :open_fully and result.sales == usual_sales
  }

  proof usual_crew_will_do(report)
  crews = possible_crews(report)
  var best = best_lineup(report, crews[0])
  for at in 1..crews.size {
    invariant identical(best.report, report)
      and best.crew.has_everyone(report)
      and best.keeps_own_dishes()
      and best.wastes_no_room()
    invariant every done in 0..at {
      every rival: Lineup {
        if is_open_to(rival, report, crews[done]) { not beats(rival, best) }
      }
    }

    invariant every done in 0..at {
      if report.is_clean() and crews[done].covers_all_of(usual_crew) {
        best.crew.covers(:counter) and earns(best) >= usual_sales
      }
    }

    lineup = best_lineup(report, crews[at])
    if merit(lineup) > merit(best) { best = lineup }
  }

  proof only_the_full_menu_sells_as_usual(best)
  sales = hourly_sales(best)
  Plan { decision: decide(best, sales), lineup: best, sales }
}

// No repair, and no more stock, training or spare capacity, lowers the takings or shuts the doors.
pub proof fn having_more_never_hurts(less: Report, more: Report) {
  require more.has_all_of(less)
  claim Plan(more).takings() >= Plan(less).takings()
  claim if Plan(less).is_open() { Plan(more).is_open() }
}

spec fn beats(rival: Lineup, chosen: Lineup) -> Bool {
  if rival.crew.covers(:counter) == chosen.crew.covers(:counter) {
    earns(rival) > earns(chosen)
  } else {
    rival.crew.covers(:counter)
  }
}

// Nothing is sold without someone at the counter, so that comes before any dish.
fn merit(lineup: Lineup) -> (Bool, Int, Int) {
  (lineup.crew.covers(:counter), hourly_sales(lineup), -lineup.crew.moves())
}

fn decide(lineup: Lineup, sales: Int) -> Decision {
  spec is_safe =
    not lineup.report.is_lost and not lineup.report.is_old and lineup.report.has_passed_essentials()
  spec may_open = is_safe and lineup.crew.covers(:counter) and sales * 2 >= usual_sales
  claim (result is not :wait(_)) == may_open
  claim (result == :open_fully) == (may_open and every dish: Dish { lineup.serves(dish) })

  if lineup.report.failed.any(check => check.is_essential) { return :wait(:essential_check) }
  if lineup.report.is_lost { return :wait(:lost_report) }
  if lineup.report.is_old { return :wait(:old_report) }
  if not lineup.report.unchecked().is_empty() { return :wait(:unchecked) }
  if not lineup.crew.covers(:counter) { return :wait(:empty_counter) }
  if sales * 100 < usual_sales * least_percent { return :wait(:thin_menu) }
  if Dish.all.all(dish => lineup.serves(dish)) { :open_fully } else { :open_shorter }
}

pub fn Plan.is_open(self) -> Bool { @decision is not :wait(_) }

// What's earned in an hour, which is nothing while the doors are shut.
pub fn Plan.takings(self) -> Int {
  claim result == if @decision is :open_fully | :open_shorter { @sales } else { 0 }

  if @is_open() { @sales } else { 0 }
}
