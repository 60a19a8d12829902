// A picture of the kitchen: who stands where, and how full each machine is.
import icons { Icon }
import ../franchise/kitchen { Machine, Station }
import ../rules/lineup { Lineup }
import ../rules/report { Report }

pub view Floor(lineup: Lineup) {
  <section class="floor" aria-label="The kitchen">
    <header>
      <h2 class="eyebrow">"The kitchen"</h2><small>"Portions an hour: planned / capacity"</small>
    </header>
    for station in Station.all {
      <div class="station" id="station-{station.name}">
        <Post lineup={lineup} station={station}/>
        <div class="machines">
          for machine in Machine.all if machine.station == station {
            <Appliance lineup={lineup} machine={machine}/>
          }
          if station == :counter {
            <small class="till">"Someone has to be here to open."</small>
          }
        </div>
      </div>
    }
  </section>
}

view Post(lineup: Lineup, station: Station) {
  people = lineup.crew.people_at(station)

  <div class="post">
    <h3>{station.label}</h3>
    for person in people {
      has_moved = person.station != station
      <span class="person" class.moved={has_moved}>
        <Icon name={if has_moved { icons.corner_down_right } else { icons.user_round }}/>
        {person.label}
      </span>
    }
    if people.is_empty() { <span class="person nobody">"Nobody"</span> }
  </div>
}

view Appliance(lineup: Lineup, machine: Machine) {
  capacity = lineup.report.capacity(machine)
  dishes = lineup.dishes_on(machine)

  <div
    class="machine"
    id="machine-{machine.name}"
    class.stored={machine.is_spare() and dishes.is_empty()}
    class.down={not machine.is_spare() and capacity == 0}
  >
    <b>{machine.label}</b>
    if capacity == 0 {
      <small class="load">{why_idle(lineup.report, machine)}</small>
    } else {
      <div class="gauge" aria-hidden="true">
        for dish in dishes {
          <span
            class.guest={dish.home() != machine}
            style.width="{(F64(dish.portions * 100) / F64(capacity)).round_to(1)}%"
            data-tip="{dish.label}: {dish.portions} an hour"
          ></span>
        }
      </div>
      <small class="load">"{lineup.load(machine)} / {capacity}"</small>
      for dish in dishes if dish.home() != machine {
        <span class="arrival moved">"+ {dish.label}"</span>
      }
    }
  </div>
}

fn why_idle(report: Report, machine: Machine) -> Text {
  if not machine.is_spare() { return "Out of order" }
  stated = report.spares.get(machine) else return "In the storeroom"
  if stated > 0 and machine.supply is some(supply) {
    "Needs {supply.label}"
  } else {
    "Can't be used"
  }
}
