// The opening decision.
import ../franchise/checks { Check }
import ../franchise/menu { Dish }
import ../franchise/policy { least_percent }
import ./backups { best_lineup }
import ./crew { possible_crews }
import ./lineup { Lineup }
import ./report { Report }
import ./sales { hourly_sales, usual_sales }

pub type Obstacle = essential_check | lost_report | empty_counter | thin_menu
pub type Decision = open_fully | open_shorter | wait(Obstacle)

pub type Plan {
  pub readonly lineup: Lineup,
  pub readonly sales: Int,
  pub readonly decision: Decision,
}
  // A failed check that's marked essential always keeps the restaurant closed.
  claim every check: Check {
    if check.is_essential and @lineup.report.failed.has(check) {
      @decision == :wait(:essential_check)
    }
  }
  // So does a lost report, since it may have had one.
  claim if @lineup.report.is_lost { @decision is :wait(_) }
  claim if @decision == :open_fully {
    every dish: Dish { @lineup.machines.has(dish) }
  }
  // Everyone who came in has a station, and a working, staffed machine keeps its own stocked
  // dishes.
  claim @lineup.crew.has_everyone(@lineup.report)
  claim @lineup.keeps_own_dishes()
  // A stocked dish comes off only when no staffed backup has room for it.
  claim @lineup.wastes_no_room()

pub fn Plan.new(report: Report) -> Plan {
  claim identical(result.lineup.report, report)
  claim result.sales == hourly_sales(result.lineup)
  claim result.decision == decide(result.lineup, result.sales)
  claim every check: Check {
    if check.is_essential and report.failed.has(check) { not result.is_open() }
  }

  crews = possible_crews(report)
  var best = best_lineup(report, crews[0])
  for crew in crews[1..] {
    invariant identical(best.report, report)
      and best.crew.has_everyone(report)
      and best.keeps_own_dishes()
      and best.wastes_no_room()

    lineup = best_lineup(report, crew)
    if merit(lineup) > merit(best) { best = lineup }
  }

  sales = hourly_sales(best)
  Plan { decision: decide(best, sales), lineup: best, sales }
}

// Nothing is sold without someone at the counter, so that comes before any dish.
fn merit(lineup: Lineup) -> (Bool, Int, Int) {
  (lineup.crew.covers(:counter), hourly_sales(lineup), -lineup.crew.moves())
}

fn decide(lineup: Lineup, sales: Int) -> Decision {
  spec is_safe = not lineup.report.is_lost
    and every check: Check { not (check.is_essential and lineup.report.failed.has(check)) }
  spec may_open = is_safe and lineup.crew.covers(:counter) and sales * 2 >= usual_sales
  claim (result is not :wait(_)) == may_open
  claim (result == :open_fully) == (may_open and every dish: Dish { lineup.serves(dish) })

  if lineup.report.failed.any(check => check.is_essential) { return :wait(:essential_check) }
  if lineup.report.is_lost { return :wait(:lost_report) }
  if not lineup.crew.covers(:counter) { return :wait(:empty_counter) }
  if sales * 100 < usual_sales * least_percent { return :wait(:thin_menu) }
  if Dish.all.all(dish => lineup.serves(dish)) { :open_fully } else { :open_shorter }
}

pub fn Plan.is_open(self) -> Bool { @decision is not :wait(_) }

// What's earned in an hour, which is nothing while the doors are shut.
pub fn Plan.takings(self) -> Int {
  if @is_open() { @sales } else { 0 }
}
