// Finds the best use of the backup equipment for one crew.
import ../franchise/kitchen { Machine }
import ../franchise/menu { Dish }
import ./crew { Crew, usual_crew, usual_crew_will_do }
import ./lineup { Lineup, load_on, share }
import ./proofs/dish_sums { sum_with_margin }
import ./report { Report }
import ./sales {
  earns, hourly_sales, menu_sales, more_dishes_sell_more, only_the_full_menu_sells_as_usual,
  usual_sales, worth,
}

part proofs/backups

// A working machine keeps its own dishes. The others share what room is left, in whichever way
// sells the most.
pub fn best_lineup(report: Report, crew: Crew) -> Lineup {
  proved require crew.is_trained(report)
  claim identical(result.report, report) and identical(result.crew, crew)
  claim result.keeps_own_dishes() and result.wastes_no_room()
  claim every rival: Lineup {
    if is_open_to(rival, report, crew) { earns(rival) <= earns(result) }
  }

  claim if report.is_clean() and crew.covers_all_of(usual_crew) { earns(result) == usual_sales }

  lineup = home_lineup(report, crew)
  prove every rival: Lineup {
    if is_open_to(rival, report, crew) { can_reach(lineup, Dish.all, rival) }
  } by {
    reach_from_home(lineup, rival)
  }

  var best = Best { lineup, sales: hourly_sales(lineup) }
  try_moves(lineup, Dish.all, edit best)
  proof usual_crew_will_do(report)
  prove if report.is_clean() and crew.covers_all_of(usual_crew) {
    every dish: Dish { best.lineup.is_ready_at_home(dish) }
  }

  proof only_the_full_menu_sells_as_usual(best.lineup)
  proof best_wastes_no_room(best.lineup)
  best.lineup
}

// Whether this is a lineup for the same morning that needs no station which `crew` leaves empty.
pub spec fn is_open_to(rival: Lineup, report: Report, crew: Crew) -> Bool {
  identical(rival.report, report) and rival.keeps_own_dishes() and crew.covers_all_of(rival.crew)
}

fn home_lineup(report: Report, crew: Crew) -> Lineup {
  proved require crew.is_trained(report)
  claim identical(result.report, report) and identical(result.crew, crew)
  claim result.keeps_own_dishes()
  claim every dish, machine in result.machines { machine == dish.home() }

  var lineup = Lineup(report, crew)
  for at, dish in Dish.all {
    invariant identical(lineup.report, report) and identical(lineup.crew, crew)
    invariant every placed, machine in lineup.machines { machine == placed.home() }
    invariant every done in Dish.all[..at] {
      if lineup.is_ready_at_home(done) { lineup.serves(done) }
    }

    proof home_has_room(lineup, dish)
    _ = lineup.place(dish, dish.home())
  }

  lineup
}

type Best { lineup: Lineup, sales: Int }
  claim @lineup.keeps_own_dishes() and @sales == earns(@lineup)

// Taking the best seller first can waste room that two others would fill, so this tries every way.
// It gives up on one that couldn't beat the best so far even if all the waiting dishes found room.
fn try_moves(lineup: Lineup, waiting: [Dish], edit best: Best) {
  proved require identical(best.lineup.report, lineup.report)
  proved require identical(best.lineup.crew, lineup.crew)
  proved require lineup.keeps_own_dishes()
  claim identical(best.lineup.report, lineup.report) and identical(best.lineup.crew, lineup.crew)
  claim best.sales >= old best.sales
  claim every rival: Lineup {
    if can_reach(lineup, waiting, rival) { earns(rival) <= best.sales }
  }

  hopeful = waiting.filter(dish => dish.backups().any(machine => lineup.can_place(dish, machine)))
  most_sales = menu_sales(lineup.machines.keys() + hopeful, lineup.report)
  prove every rival: Lineup {
    if can_reach(lineup, waiting, rival) {
      can_reach(lineup, hopeful, rival) and earns(rival) <= most_sales
    }
  } by {
    hopes_are_a_bound(lineup, waiting, hopeful, rival)
  }

  if most_sales <= best.sales { return }
  next = hopeful.first() else {
    best = Best { lineup: copy lineup, sales: most_sales }
    return
  }

  for tried, machine in next.backups() {
    invariant best.sales >= old best.sales
    invariant every rival: Lineup {
      if can_reach(lineup, hopeful, rival)
          and rival.machines.get(next) is some(choice)
          and next.backups()[..tried].has(choice) {
        earns(rival) <= best.sales
      }
    }

    try_move(lineup, hopeful, machine, edit best)
  }

  // The rivals that remain are those that leave this dish off the menu.
  prove every rival: Lineup {
    if can_reach(lineup, hopeful, rival) and not rival.serves(next) {
      can_reach(lineup, hopeful[1..], rival)
    }
  } by {
    reach_after_move(lineup, lineup, hopeful, rival)
  }

  try_moves(lineup, hopeful[1..], edit best)
}

// Tries the ways in which the first hopeful dish goes to this machine.
fn try_move(lineup: Lineup, hopeful: [Dish], machine: Machine, edit best: Best) {
  proved require identical(best.lineup.report, lineup.report)
  proved require identical(best.lineup.crew, lineup.crew)
  proved require lineup.keeps_own_dishes() and hopeful.size > 0 and not lineup.serves(hopeful[0])
  claim identical(best.lineup.report, lineup.report) and identical(best.lineup.crew, lineup.crew)
  claim best.sales >= old best.sales
  claim every rival: Lineup {
    if can_reach(lineup, hopeful, rival) and rival.machines.get(hopeful[0]) == machine {
      earns(rival) <= best.sales
    }
  }

  var moved = copy lineup
  has_fit = moved.place(hopeful[0], machine)
  prove every rival: Lineup {
    if can_reach(lineup, hopeful, rival) and rival.machines.get(hopeful[0]) == machine {
      has_fit and can_reach(moved, hopeful[1..], rival)
    }
  } by {
    reachable_dish_fits(lineup, hopeful, rival, hopeful[0], machine)
    reach_after_move(lineup, moved, hopeful, rival)
  }

  if has_fit { try_moves(moved, hopeful[1..], edit best) }
}
