// The opening decision.
import ../franchise/checks { Check }
import ../franchise/menu { Dish }
import ../franchise/policy { least_percent }
import ./backups { a_clean_morning_sells_as_usual, best_lineup, best_wastes_no_room }
import ./crew { possible_crews, usual_crew, usual_crew_will_do }
import ./lineup { Lineup, is_still_possible }
import ./report { Report }
import ./sales {
  earns, hourly_sales, more_stock_sells_no_less, only_the_full_menu_sells_as_usual, usual_sales,
}

pub type Obstacle =
  | essential_check
  | lost_report
  | old_report
  | unchecked
  | empty_counter
  | thin_menu

pub type Decision = open_fully | open_shorter | wait(Obstacle)

pub type Plan {
  pub readonly lineup: Lineup,
  pub readonly sales: Int,
  pub readonly decision: Decision,
}
  // A failed check that's marked essential always keeps the restaurant closed.
  claim every check: Check {
    if check.is_essential and @lineup.report.failed.has(check) {
      @decision == :wait(:essential_check)
    }
  }
  // So does a report that's lost or old, since it may be missing one.
  claim if @lineup.report.is_lost or @lineup.report.is_old { @decision is :wait(_) }
  // The doors never open on an essential check that nobody has passed.
  claim every check: Check {
    if check.is_essential and not @lineup.report.passed.has(check) { @decision is :wait(_) }
  }
  claim if @decision == :open_fully {
    every dish: Dish { @lineup.machines.has(dish) }
  }
  // Everyone who came in has a station.
  claim @lineup.crew.has_everyone(@lineup.report)
  // A stocked dish comes off only when no staffed machine has room for it.
  claim @lineup.wastes_no_room()

pub fn Plan.new(report: Report) -> Plan {
  claim identical(result.lineup.report, report)
  claim result.sales == hourly_sales(result.lineup) and result.sales == earns(result.lineup)
  claim result.decision == decide(result.lineup, result.sales)
  claim every check: Check {
    if check.is_essential and report.failed.has(check) { not result.is_open() }
  }

  // No other posting of the crew, and no other use of the machines, does better.
  claim every rival: Lineup {
    if identical(rival.report, report) { not beats(rival, result.lineup) }
  }

  // Of those that do as well, none moves fewer people, or as many people and fewer dishes.
  claim every rival: Lineup {
    if identical(rival.report, report) and ties_with(rival, result.lineup) {
      (rival.crew.moves(), rival.moves()) >= (result.lineup.crew.moves(), result.lineup.moves())
    }
  }

  // Whatever answers are left over from earlier, a morning on which all passed is a usual one.
  claim if report.is_clean() {
    result.decision == :open_fully and result.sales == usual_sales
  }

  proof usual_crew_will_do(report)
  best = best_lineup(report, possible_crews(report))
  proof if report.is_clean() { a_clean_morning_sells_as_usual(report, usual_crew) }
  proof best_wastes_no_room(best)
  proof only_the_full_menu_sells_as_usual(best)
  sales = hourly_sales(best)
  Plan { decision: decide(best, sales), lineup: best, sales }
}

// No repair, and no more stock, training or spare capacity, lowers the takings or shuts the doors.
pub proof fn having_more_never_hurts(less: Report, more: Report) {
  require more.has_all_of(less)
  claim Plan(more).takings() >= Plan(less).takings()
  claim if Plan(less).is_open() { Plan(more).is_open() }

  lineup = Plan(less).lineup
  is_still_possible(lineup, more)
  more_stock_sells_no_less(lineup.machines.keys(), less, more)
  prove if lineup.crew.covers(:counter) {
    Plan(more).lineup.crew.covers(:counter) and Plan(more).sales >= Plan(less).sales
  }
}

// Whether there's any way at all to open on this report.
pub spec fn can_open(report: Report) -> Bool {
  opaque

  report.is_current()
    and report.has_passed_essentials()
    and any lineup: Lineup { is_worth_opening(lineup, report) }
}

spec fn is_worth_opening(lineup: Lineup, report: Report) -> Bool {
  identical(lineup.report, report)
    and lineup.crew.covers(:counter)
    and earns(lineup) * 2 >= usual_sales
}

pub proof fn the_plan_opens_if_any_can(report: Report) {
  claim Plan(report).is_open() == can_open(report)

  prove if Plan(report).is_open() { is_worth_opening(Plan(report).lineup, report) }
}

pub proof fn can_still_open(less: Report, more: Report) {
  require more.has_all_of(less)
  claim if can_open(less) { can_open(more) }

  prove every lineup: Lineup {
    if is_worth_opening(lineup, less) {
      any rival: Lineup { is_worth_opening(rival, more) }
    }
  } by {
    is_still_possible(lineup, more)
    more_stock_sells_no_less(lineup.machines.keys(), less, more)
  }
}

spec fn beats(rival: Lineup, chosen: Lineup) -> Bool {
  if rival.crew.covers(:counter) == chosen.crew.covers(:counter) {
    earns(rival) > earns(chosen)
  } else {
    rival.crew.covers(:counter)
  }
}

spec fn ties_with(rival: Lineup, chosen: Lineup) -> Bool {
  rival.crew.covers(:counter) == chosen.crew.covers(:counter) and earns(rival) == earns(chosen)
}

fn decide(lineup: Lineup, sales: Int) -> Decision {
  spec is_safe =
    not lineup.report.is_lost and not lineup.report.is_old and lineup.report.has_passed_essentials()
  spec may_open = is_safe and lineup.crew.covers(:counter) and sales * 2 >= usual_sales
  claim (result is not :wait(_)) == may_open
  claim (result == :open_fully) == (may_open and every dish: Dish { lineup.serves(dish) })

  if lineup.report.failed.any(check => check.is_essential) { return :wait(:essential_check) }
  if lineup.report.is_lost { return :wait(:lost_report) }
  if lineup.report.is_old { return :wait(:old_report) }
  if not lineup.report.unchecked().is_empty() { return :wait(:unchecked) }
  if not lineup.crew.covers(:counter) { return :wait(:empty_counter) }
  if sales * 100 < usual_sales * least_percent { return :wait(:thin_menu) }
  if Dish.all.all(dish => lineup.serves(dish)) { :open_fully } else { :open_shorter }
}

pub fn Plan.is_open(self) -> Bool { @decision is not :wait(_) }

// What's earned in an hour, which is nothing while the doors are shut.
pub fn Plan.takings(self) -> Int {
  claim result == if @decision is :open_fully | :open_shorter { @sales } else { 0 }

  if @is_open() { @sales } else { 0 }
}
