// Which machine makes each dish today. A dish is on the menu exactly when it has a machine here.
import ../franchise/kitchen { Machine }
import ../franchise/menu { Dish }
import ./crew { Crew }
import ./proofs/dish_sums { sum_over_all_dishes }
import ./report { Report }

// Other files can add a dish only through `place` or `add`, so no search can break these claims.
pub type Lineup {
  pub readonly report: Report,
  pub readonly crew: Crew,
  pub readonly machines: Map<Dish, Machine>,
}
  // No dish is on the menu without its ingredients,
  claim every dish, _ in @machines {
    every item in dish.ingredients() { @report.has(item) }
  }
  // a working machine that the franchise allows for it,
  claim every dish, machine in @machines {
    (machine == dish.home() or dish.backups().has(machine)) and @report.capacity(machine) > 0
  }
  // and someone at that machine's station who is here and trained for it.
  claim every _, machine in @machines {
    any person, post in @crew.posts { post == machine.station and @report.can_work(person, post) }
  }
  // No machine is given more than its stated capacity.
  claim every machine: Machine { load_on(machine, @machines) <= @report.capacity(machine) }
  claim @crew.is_trained(@report)

pub spec fn load_on(machine: Machine, machines: Map<Dish, Machine>) -> Int {
  Dish.all.sum(dish => share(dish, machine, machines))
}

pub spec fn share(dish: Dish, machine: Machine, machines: Map<Dish, Machine>) -> Int {
  if machines.get(dish) == machine { dish.portions } else { 0 }
}

pub fn Lineup.new(report: Report, crew: Crew) -> Lineup {
  proved require crew.is_trained(report)

  Lineup { report, crew, machines: Map() }
}

pub fn Lineup.serves(self, dish: Dish) -> Bool { @machines.has(dish) }

pub fn Lineup.dishes_on(self, machine: Machine) -> List<Dish> {
  @machines.filter((_, maker) => maker == machine).keys()
}

pub fn Lineup.load(self, machine: Machine) -> Int {
  claim result == load_on(machine, @machines)

  dishes = @dishes_on(machine)
  proof sum_over_all_dishes(dishes, dish => dish.portions)
  proof sum_same(
    Dish.all,
    dish => if dishes.has(dish) { dish.portions } else { 0 },
    dish => share(dish, machine, @machines),
  )
  dishes.sum(dish => dish.portions)
}

pub fn Lineup.room(self, machine: Machine) -> Int { @report.capacity(machine) - @load(machine) }

// How many dishes are made away from their usual machines.
pub fn Lineup.moves(self) -> Int { Dish.all.count(dish => @has_moved(dish)) }

pub fn Lineup.has_moved(self, dish: Dish) -> Bool {
  @machines.get(dish) is some(machine) and machine != dish.home()
}

// Puts a dish on the menu, or returns false if it's there already or the machine can't make it.
pub fn Lineup.place(edit self, dish: Dish, machine: Machine) -> Bool {
  claim identical(@report, old @report) and identical(@crew, old @crew)
  claim if result { @machines.get(dish) == machine } else { identical(self, old self) }
  claim every other, maker in old @machines { @machines.get(other) == maker }
  claim every other: Dish {
    other == dish or @machines.get(other) == (old @machines).get(other)
  }

  claim result == (old self).would_take(dish, machine)

  if not @can_place(dish, machine) { return false }
  @add(dish, machine)
  true
}

pub fn Lineup.add(edit self, dish: Dish, machine: Machine) {
  proved require @would_take(dish, machine)

  spec before = @machines
  @machines[dish] = machine
  prove every each: Machine {
    load_on(each, @machines) == load_on(each, before) + share(dish, each, @machines)
  } by {
    sum_differs_at(
      Dish.all,
      Int(dish),
      other => share(other, each, @machines),
      other => share(other, each, before),
    )
  }
}

pub fn Lineup.can_place(self, dish: Dish, machine: Machine) -> Bool {
  claim result == @would_take(dish, machine)

  not @serves(dish)
    and (machine == dish.home() or dish.backups().has(machine))
    and dish.ingredients().all(item => @report.has(item))
    and @crew.covers(machine.station)
    and dish.portions <= @room(machine)
}

pub spec fn Lineup.would_take(self, dish: Dish, machine: Machine) -> Bool {
  not @machines.has(dish)
    and (machine == dish.home() or dish.backups().has(machine))
    and @crew.covers(machine.station)
    and load_on(machine, @machines) + dish.portions <= @report.capacity(machine)
    and every item in dish.ingredients() { @report.has(item) }
}

// A dish that's in stock is off only if each machine for it has nobody there, or too little room.
pub spec fn Lineup.wastes_no_room(self) -> Bool {
  every dish: Dish {
    every machine: Machine { not @would_take(dish, machine) }
  }
}

// Whatever the kitchen could do with less, it can still do with more.
pub proof fn is_still_possible(lineup: Lineup, more: Report) {
  require more.has_all_of(lineup.report)
  claim any rival: Lineup {
    identical(rival.report, more)
      and identical(rival.crew, lineup.crew)
      and identical(rival.machines, lineup.machines)
  }

  rival = Lineup { ..lineup, report: more }
  prove identical(rival.report, more)
    and identical(rival.crew, lineup.crew)
    and identical(rival.machines, lineup.machines)
}

// These say the same in the shift lead's own terms, without the helpers that the code shares.
pub proof fn nothing_rests_on_what_failed(lineup: Lineup, dish: Dish, machine: Machine) {
  require lineup.machines.get(dish) == machine

  // Nothing is cooked on a machine that failed its check, or on a spare that nobody has looked at.
  claim if machine.check is some(check) {
    not lineup.report.failed.has(check)
  } else {
    lineup.report.spares.get(machine) is some(stated) and lineup.load(machine) <= stated
  }

  // Stock behind a failed check is never served unless the lead has said that it's good.
  claim every item in dish.ingredients() {
    if item.check is some(check) and lineup.report.failed.has(check) {
      lineup.report.stock.get(item) == true
    }
  }

  // Nobody who's absent is given a station.
  claim every person, _ in lineup.crew.posts { not lineup.report.failed.has(person.check) }
}
