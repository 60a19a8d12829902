// Finds the crew and the use of the machines that do best.
import ../franchise/kitchen { Machine, Station }
import ../franchise/menu { Dish }
import ./crew { Crew }
import ./lineup { Lineup, load_on, share }
import ./proofs/dish_sums { sum_with_margin }
import ./report { Report }
import ./sales {
  earns, hourly_sales, menu_sales, more_dishes_sell_more, only_the_full_menu_sells_as_usual,
  usual_sales, worth,
}

part proofs/backups

// No other dish can use these dishes' machines, so moving one off a working machine gains nothing.
const settled_dishes = Dish.all.filter(dish => not is_backup(dish.home()))

fn is_backup(machine: Machine) -> Bool { Dish.all.any(dish => dish.backups().has(machine)) }

// The sooner the search meets a good lineup, the more of the others it can skip.
const best_sellers_first = Dish.all.sorted_by(dish => -dish.price * dish.portions)

// Any dish may be made on its usual machine or on a backup, or come off.
pub fn best_lineup(report: Report, crews: [Crew]) -> Lineup {
  proved require not crews.is_empty() and every crew in crews { crew.is_trained(report) }
  claim identical(result.report, report) and any crew in crews { identical(result.crew, crew) }
  claim every crew in crews { is_unbeaten(result, crew) }

  var best = Best(Lineup(report, crews[0]))
  counter_first = crews.sorted_by(crew => not crew.covers(:counter))
  for at, crew in counter_first {
    invariant identical(best.lineup.report, report)
    invariant any tried in crews { identical(best.lineup.crew, tried) }
    invariant every tried in counter_first[..at] { is_unbeaten(best.lineup, tried) }

    lineup = home_lineup(report, crew)
    prove every rival: Lineup {
      if is_open_to(rival, report, crew) { can_reach(lineup, best_sellers_first, rival) }
    } by {
      reach_from_home(lineup, rival)
    }

    try_moves(lineup, best_sellers_first, edit best)
  }

  best.lineup
}

// Whether this is a lineup for the same morning that needs no station which `crew` leaves empty.
pub spec fn is_open_to(rival: Lineup, report: Report, crew: Crew) -> Bool {
  identical(rival.report, report) and crew.covers_all_of(rival.crew)
}

// Whether no use of the machines would let `crew` do better than `chosen`.
pub spec fn is_unbeaten(chosen: Lineup, crew: Crew) -> Bool {
  every rival: Lineup {
    if is_open_to(rival, chosen.report, crew) { rank(crew, rival) <= rank(chosen.crew, chosen) }
  }
}

spec fn rank(crew: Crew, lineup: Lineup) -> (Bool, Int, Int, Int) {
  (crew.covers(:counter), earns(lineup), -crew.moves(), -lineup.moves())
}

// Nothing is sold without someone at the counter, so that comes before any dish. Of two lineups
// that sell the same, the better moves fewer people, and then fewer dishes.
fn merit(lineup: Lineup, sales: Int) -> (Bool, Int, Int, Int) {
  (lineup.crew.covers(:counter), sales, -lineup.crew.moves(), -lineup.moves())
}

// Each settled dish is on its usual machine, if it can be made there.
fn home_lineup(report: Report, crew: Crew) -> Lineup {
  proved require crew.is_trained(report)
  claim identical(result.report, report) and identical(result.crew, crew)
  claim every dish, machine in result.machines {
    settled_dishes.has(dish) and machine == dish.home()
  }

  var lineup = Lineup(report, crew)
  for dish in settled_dishes {
    invariant identical(lineup.report, report) and identical(lineup.crew, crew)
    invariant every placed, machine in lineup.machines {
      settled_dishes.has(placed) and machine == placed.home()
    }

    _ = lineup.place(dish, dish.home())
  }

  lineup
}

type Best { lineup: Lineup, merit: (Bool, Int, Int, Int) }
  claim @merit == rank(@lineup.crew, @lineup)

fn Best.new(lineup: Lineup) -> Best { Best { lineup, merit: merit(lineup, hourly_sales(lineup)) } }

// Taking the best seller first can waste room that two others would fill, so this tries every way.
// It gives up on one that couldn't beat the best so far even if all the waiting dishes found room.
fn try_moves(lineup: Lineup, waiting: [Dish], edit best: Best) {
  proved require identical(best.lineup.report, lineup.report)
  claim improves_on(best, old best, lineup)
  claim every rival: Lineup {
    if can_reach(lineup, waiting, rival) { rank(lineup.crew, rival) <= best.merit }
  }

  hopeful = waiting.filter(dish => has_a_place(lineup, dish))
  most_sales = menu_sales(lineup.machines.keys() + hopeful, lineup.report)
  prove every rival: Lineup {
    if can_reach(lineup, waiting, rival) {
      can_reach(lineup, hopeful, rival)
        and earns(rival) <= most_sales
        and rival.moves() >= lineup.moves()
    }
  } by {
    hopes_are_a_bound(lineup, waiting, hopeful, rival)
  }

  if merit(lineup, most_sales) <= best.merit { return }
  next = hopeful.first() else {
    best = Best(lineup)
    return
  }

  choices = [next.home()] + next.backups()
  for tried, machine in choices {
    invariant improves_on(best, old best, lineup)
    invariant every rival: Lineup {
      if can_reach(lineup, hopeful, rival)
          and rival.machines.get(next) is some(choice)
          and choices[..tried].has(choice) {
        rank(lineup.crew, rival) <= best.merit
      }
    }

    try_move(lineup, hopeful, machine, edit best)
  }

  // The rivals that remain are those that leave this dish off the menu.
  prove every rival: Lineup {
    if can_reach(lineup, hopeful, rival) and not rival.serves(next) {
      can_reach(lineup, hopeful[1..], rival)
    }
  } by {
    reach_after_move(lineup, lineup, hopeful, rival)
  }

  try_moves(lineup, hopeful[1..], edit best)
}

fn has_a_place(lineup: Lineup, dish: Dish) -> Bool {
  lineup.can_place(dish, dish.home())
    or dish.backups().any(machine => lineup.can_place(dish, machine))
}

// Tries the ways in which the first hopeful dish goes to this machine.
fn try_move(lineup: Lineup, hopeful: [Dish], machine: Machine, edit best: Best) {
  proved require identical(best.lineup.report, lineup.report)
  proved require hopeful.size > 0 and not lineup.serves(hopeful[0])
  claim improves_on(best, old best, lineup)
  claim every rival: Lineup {
    if can_reach(lineup, hopeful, rival) and rival.machines.get(hopeful[0]) == machine {
      rank(lineup.crew, rival) <= best.merit
    }
  }

  prove every rival: Lineup {
    if can_reach(lineup, hopeful, rival) and rival.machines.get(hopeful[0]) == machine {
      lineup.would_take(hopeful[0], machine)
    }
  } by {
    reachable_dish_fits(lineup, hopeful, rival, hopeful[0], machine)
  }

  if not lineup.can_place(hopeful[0], machine) { return }
  var moved = copy lineup
  moved.add(hopeful[0], machine)
  prove every rival: Lineup {
    if can_reach(lineup, hopeful, rival) and rival.machines.get(hopeful[0]) == machine {
      can_reach(moved, hopeful[1..], rival)
    }
  } by {
    reach_after_move(lineup, moved, hopeful, rival)
  }

  try_moves(moved, hopeful[1..], edit best)
}
