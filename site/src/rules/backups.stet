// Finds the best use of the backup equipment for one crew.
import ../franchise/kitchen { Machine }
import ../franchise/menu { Dish }
import ./crew { Crew }
import ./lineup { Lineup, share }
import ./report { Report }
import ./sales { hourly_sales, menu_sales }

part proofs/backups

// A working machine keeps its own dishes. The others share what room is left, in whichever way
// sells the most.
pub fn best_lineup(report: Report, crew: Crew) -> Lineup {
  proved require crew.is_trained(report)
  claim identical(result.report, report) and identical(result.crew, crew)
  claim result.keeps_own_dishes()

  lineup = home_lineup(report, crew)
  var best = Best { lineup, sales: hourly_sales(lineup) }
  try_moves(lineup, Dish.all, edit best)
  best.lineup
}

fn home_lineup(report: Report, crew: Crew) -> Lineup {
  proved require crew.is_trained(report)
  claim identical(result.report, report) and identical(result.crew, crew)
  claim result.keeps_own_dishes()
  claim every dish, machine in result.machines { machine == dish.home() }

  var lineup = Lineup(report, crew)
  for at, dish in Dish.all {
    invariant identical(lineup.report, report) and identical(lineup.crew, crew)
    invariant every placed, machine in lineup.machines { machine == placed.home() }
    invariant every done in Dish.all[..at] {
      if lineup.is_ready_at_home(done) { lineup.serves(done) }
    }

    proof home_has_room(lineup, dish)
    _ = lineup.place(dish, dish.home())
  }

  lineup
}

type Best { lineup: Lineup, sales: Int }
  claim @lineup.keeps_own_dishes()

// Taking the best seller first can waste room that two others would fill, so this tries every way.
// It gives up on one that couldn't beat the best so far even if all the waiting dishes found room.
fn try_moves(lineup: Lineup, waiting: [Dish], edit best: Best) {
  proved require identical(best.lineup.report, lineup.report)
  proved require identical(best.lineup.crew, lineup.crew)
  proved require lineup.keeps_own_dishes()
  claim identical(best.lineup.report, lineup.report) and identical(best.lineup.crew, lineup.crew)

  hopeful = waiting.filter(dish => dish.backups().any(machine => lineup.can_place(dish, machine)))
  most_sales = menu_sales(lineup.machines.keys() + hopeful, lineup.report)
  if most_sales <= best.sales { return }
  next = hopeful.first() else {
    best = Best { lineup: copy lineup, sales: most_sales }
    return
  }

  for machine in next.backups() {
    var moved = copy lineup
    if moved.place(next, machine) { try_moves(moved, hopeful[1..], edit best) }
  }

  try_moves(lineup, hopeful[1..], edit best)
}
