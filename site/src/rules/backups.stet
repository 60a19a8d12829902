// Finds the best use of the backup equipment for one crew.
import ../franchise/menu { Dish }
import ./crew { Crew }
import ./lineup { Lineup }
import ./report { Report }
import ./sales { hourly_sales }

// A working machine keeps its own dishes. The others share what room is left, in whichever way
// sells the most.
pub fn best_lineup(report: Report, crew: Crew) -> Lineup {
  proved require crew.is_trained(report)
  claim identical(result.report, report)

  var lineup = Lineup(report, crew)
  for dish in Dish.all { _ = lineup.place(dish, dish.home()) }

  movable = Dish.all.filter(dish => dish.backups().any(machine => lineup.can_place(dish, machine)))
  with_best_moves(lineup, movable)
}

// Taking the best seller first can waste room that two others would fill, so this tries every way.
fn with_best_moves(lineup: Lineup, waiting: [Dish]) -> Lineup {
  claim identical(result.report, lineup.report)

  dish = waiting.first() else return copy lineup
  var best = with_best_moves(lineup, waiting[1..])
  for machine in dish.backups() {
    if not lineup.can_place(dish, machine) { continue }
    var moved = copy lineup
    _ = moved.place(dish, machine)
    candidate = with_best_moves(moved, waiting[1..])
    if hourly_sales(candidate) > hourly_sales(best) { best = candidate }
  }

  best
}
