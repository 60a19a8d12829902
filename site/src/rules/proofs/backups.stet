part of backups

proof fn home_has_room(lineup: Lineup, dish: Dish) {
  require every placed, machine in lineup.machines { machine == placed.home() }
  claim lineup.serves(dish)
    or load_on(dish.home(), lineup.machines) + dish.portions <= dish.home().rating

  home = dish.home()
  usual_load_fits(home)
  sum_with_margin(dish, each => share(each, home, lineup.machines), each => usual_share(each, home))
}

proof fn usual_load_fits(machine: Machine) {
  claim Dish.all.sum(dish => usual_share(dish, machine)) <= machine.rating
}

spec fn usual_share(dish: Dish, machine: Machine) -> Int {
  if dish.home() == machine { dish.portions } else { 0 }
}

spec fn improves_on(after: Best, before: Best, lineup: Lineup) -> Bool {
  after.merit >= before.merit
    and identical(after.lineup.report, lineup.report)
    and (identical(after.lineup.crew, before.lineup.crew)
      or identical(after.lineup.crew, lineup.crew))
}

// The search could still add all the dishes that only `rival` has, each on the machine it has
// there, and it has moved no dish that `rival` hasn't.
spec fn can_reach(lineup: Lineup, waiting: [Dish], rival: Lineup) -> Bool {
  (every dish, machine in rival.machines {
    lineup.serves(dish) or (waiting.has(dish) and lineup.crew.covers(machine.station))
  })
    and (every dish: Dish { rival.has_moved(dish) or not lineup.has_moved(dish) })
    and identical(rival.report, lineup.report)
    and every machine: Machine {
      joint_load(lineup, rival, machine) <= lineup.report.capacity(machine)
    }
}

spec fn joint_load(lineup: Lineup, rival: Lineup, machine: Machine) -> Int {
  opaque

  Dish.all.sum(dish => joint_share(lineup, rival, machine, dish))
}

spec fn joint_share(lineup: Lineup, rival: Lineup, machine: Machine, dish: Dish) -> Int {
  if lineup.serves(dish) {
    share(dish, machine, lineup.machines)
  } else {
    share(dish, machine, rival.machines)
  }
}

proof fn reachable_dish_fits(
  lineup: Lineup,
  waiting: [Dish],
  rival: Lineup,
  dish: Dish,
  machine: Machine,
) {
  require can_reach(lineup, waiting, rival) and rival.machines.get(dish) == machine
  claim lineup.serves(dish) or lineup.would_take(dish, machine)

  sum_with_margin(
    dish,
    each => share(each, machine, lineup.machines),
    each => joint_share(lineup, rival, machine, each),
  )
}

// This is why the search may give up on a branch.
proof fn hopes_are_a_bound(lineup: Lineup, waiting: [Dish], hopeful: [Dish], rival: Lineup) {
  require can_reach(lineup, waiting, rival)
  require every dish in waiting {
    every machine: Machine {
      if lineup.would_take(dish, machine) { hopeful.has(dish) }
    }
  }

  claim can_reach(lineup, hopeful, rival)
  claim earns(rival) <= worth(lineup.machines.keys() + hopeful, lineup.report)
  claim rival.moves() >= lineup.moves()

  prove every dish, machine in rival.machines { lineup.serves(dish) or hopeful.has(dish) } by {
    reachable_dish_fits(lineup, waiting, rival, dish, machine)
  }

  more_dishes_sell_more(rival.machines.keys(), lineup.machines.keys() + hopeful, lineup.report)
}

proof fn reach_after_move(lineup: Lineup, moved: Lineup, hopeful: [Dish], rival: Lineup) {
  require hopeful.size > 0 and can_reach(lineup, hopeful, rival)
  require identical(moved.report, lineup.report) and identical(moved.crew, lineup.crew)
  require not lineup.serves(hopeful[0])
  require every dish: Dish {
    moved.machines.get(dish)
      == if dish == hopeful[0] { rival.machines.get(dish) } else { lineup.machines.get(dish) }
  }

  claim can_reach(moved, hopeful[1..], rival)

  prove every machine: Machine {
    joint_load(moved, rival, machine) == joint_load(lineup, rival, machine)
  } by {
    sum_same(
      Dish.all,
      dish => joint_share(moved, rival, machine, dish),
      dish => joint_share(lineup, rival, machine, dish),
    )
  }
}

// A backup has no more than the rival gives it, and any other machine has only its own dishes.
proof fn reach_from_home(home: Lineup, rival: Lineup) {
  require is_open_to(rival, home.report, home.crew)
  require every dish, machine in home.machines {
    settled_dishes.has(dish) and machine == dish.home()
  }

  claim can_reach(home, best_sellers_first, rival)

  prove every machine: Machine {
    joint_load(home, rival, machine) <= home.report.capacity(machine)
  } by {
    if is_backup(machine) or home.report.capacity(machine) == 0 {
      sum_le(
        Dish.all,
        dish => joint_share(home, rival, machine, dish),
        dish => share(dish, machine, rival.machines),
      )
    } else {
      usual_load_fits(machine)
      sum_le(
        Dish.all,
        dish => joint_share(home, rival, machine, dish),
        dish => usual_share(dish, machine),
      )
    }
  }
}

pub proof fn a_clean_morning_sells_as_usual(report: Report, crew: Crew) {
  require report.is_clean() and crew.is_trained(report)
  require every station: Station { crew.covers(station) }
  claim any rival: Lineup {
    is_open_to(rival, report, crew) and earns(rival) == usual_sales
  }

  usual = usual_lineup(report, crew)
  only_the_full_menu_sells_as_usual(usual)
}

fn usual_lineup(report: Report, crew: Crew) -> Lineup {
  proved require report.is_clean() and crew.is_trained(report)
  proved require every station: Station { crew.covers(station) }
  claim identical(result.report, report) and identical(result.crew, crew)
  claim every dish: Dish { result.serves(dish) }

  var lineup = Lineup(report, crew)
  for at, dish in Dish.all {
    invariant identical(lineup.report, report) and identical(lineup.crew, crew)
    invariant lineup.machines.size <= at
    invariant every each: Dish {
      lineup.machines.get(each) == if Int(each) < at { some(each.home()) } else { none }
    }

    proof home_has_room(lineup, dish)
    lineup.add(dish, dish.home())
  }

  lineup
}

// If one more dish fitted, the lineup with that dish would sell more.
pub proof fn best_wastes_no_room(best: Lineup) {
  require is_unbeaten(best, best.crew)
  claim best.wastes_no_room()

  prove every dish: Dish {
    every machine: Machine { not best.would_take(dish, machine) }
  } by {
    if best.would_take(dish, machine) { spare_room_would_sell(best, dish, machine) }
  }
}

proof fn spare_room_would_sell(lineup: Lineup, dish: Dish, machine: Machine) {
  require lineup.would_take(dish, machine)
  claim any rival: Lineup {
    is_open_to(rival, lineup.report, lineup.crew) and earns(rival) > earns(lineup)
  }

  pigeonhole_in_range(lineup.machines.keys(), each => Int(each), 0, Dish.all.size)
  larger = with_dish(lineup, dish, machine)
  more_dishes_sell_more(lineup.machines.keys(), larger.machines.keys(), lineup.report)
  prove is_open_to(larger, lineup.report, lineup.crew) and earns(larger) > earns(lineup)
}

fn with_dish(lineup: Lineup, dish: Dish, machine: Machine) -> Lineup {
  proved require lineup.would_take(dish, machine) and lineup.machines.size <= Dish.all.size
  claim identical(result.report, lineup.report) and identical(result.crew, lineup.crew)
  claim every each: Dish {
    result.machines.get(each)
      == if each == dish { some(machine) } else { lineup.machines.get(each) }
  }

  var larger = copy lineup
  larger.add(dish, machine)
  larger
}
