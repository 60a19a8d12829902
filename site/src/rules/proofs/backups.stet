part of backups

proof fn home_has_room(lineup: Lineup, dish: Dish) {
  require every placed, machine in lineup.machines { machine == placed.home() }
  claim lineup.serves(dish) or lineup.load(dish.home()) + dish.portions <= dish.home().rating

  home = dish.home()
  usual_load_fits(home)
  sum_differs_at(
    Dish.all,
    Int(dish),
    each => usual_share(each, home),
    each => if each == dish { 0 } else { usual_share(each, home) },
  )
  if not lineup.serves(dish) {
    sum_le(
      Dish.all,
      each => share(each, home, lineup.machines),
      each => if each == dish { 0 } else { usual_share(each, home) },
    )
  }
}

proof fn usual_load_fits(machine: Machine) {
  claim Dish.all.sum(dish => usual_share(dish, machine)) <= machine.rating by { cases machine }
}

spec fn usual_share(dish: Dish, machine: Machine) -> Int {
  if dish.home() == machine { dish.portions } else { 0 }
}
