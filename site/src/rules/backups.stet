// Finds the best use of the backup equipment for one crew.
import ../franchise/menu { Dish }
import ./crew { Crew }
import ./lineup { Lineup }
import ./report { Report }
import ./sales { hourly_sales, menu_sales }

// A working machine keeps its own dishes. The others share what room is left, in whichever way
// sells the most.
pub fn best_lineup(report: Report, crew: Crew) -> Lineup {
  proved require crew.is_trained(report)
  claim identical(result.report, report)

  var lineup = Lineup(report, crew)
  for dish in Dish.all { _ = lineup.place(dish, dish.home()) }

  var best = Best { lineup, sales: hourly_sales(lineup) }
  try_moves(lineup, Dish.all, edit best)
  best.lineup
}

type Best { lineup: Lineup, sales: Int }

// Taking the best seller first can waste room that two others would fill, so this tries every way.
// It gives up on one that couldn't beat the best so far even if all the waiting dishes found room.
fn try_moves(lineup: Lineup, waiting: [Dish], edit best: Best) {
  proved require identical(best.lineup.report, lineup.report)
  claim identical(best.lineup.report, lineup.report)

  hopeful = waiting.filter(dish => dish.backups().any(machine => lineup.can_place(dish, machine)))
  most_sales = menu_sales(lineup.machines.keys() + hopeful, lineup.report)
  if most_sales <= best.sales { return }
  next = hopeful.first() else {
    best = Best { lineup: copy lineup, sales: most_sales }
    return
  }

  for machine in next.backups() {
    var moved = copy lineup
    if moved.place(next, machine) { try_moves(moved, hopeful[1..], edit best) }
  }

  try_moves(lineup, hopeful[1..], edit best)
}
