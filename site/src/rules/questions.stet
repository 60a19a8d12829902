// Which follow-ups a report calls for. An answer can lead to another question.
import ../franchise/checks { Check }
import ../franchise/kitchen { Machine, Person, Station, Stock }
import ../franchise/menu { Dish, Meal }
import ../franchise/policy { stand_in }
import ./report { Report }

pub type Question =
  | stock(Check)
  | training(Station)
  | spare(Machine)
  | reserve(Stock)
  | call_in(Station)

pub fn questions_for(report: Report) -> List<Question> {
  var questions = List<Question>()
  for check in report.failures() {
    if not stock_behind(check).is_empty() { questions.push(:stock(check)) }
  }

  at_risk = stations_at_risk(report)
  for station in at_risk {
    if not candidates(report, station).is_empty() { questions.push(:training(station)) }
  }

  for spare in Machine.all {
    if not spare.is_spare() or dishes_needing(report, spare).is_empty() { continue }
    questions.push(:spare(spare))
    if spare.supply is some(supply) and (report.spares.get(spare) else 0) > 0 {
      questions.push(:reserve(supply))
    }
  }

  questions += stand_ins_needed(report, at_risk).map(item => Question.reserve(item))

  // These come last, since they change only what the repairs are worth.
  for station in at_risk {
    if not absent_candidates(report, station).is_empty() { questions.push(:call_in(station)) }
  }

  questions
}

pub fn Question.is_answered(self, report: Report) -> Bool {
  match self {
    :stock(check) => stock_behind(check).all(item => report.stock.has(item))
    :training(station) =>
      candidates(report, station).all(person => report.training.has((person, station)))
    :spare(machine) => report.spares.has(machine)
    :reserve(item) => report.stock.has(item)
    :call_in(station) =>
      absent_candidates(report, station).all(person => report.training.has((person, station)))
  }
}

pub fn stock_behind(check: Check) -> List<Stock> { Stock.all.filter(item => item.check == check) }

// The people who could move to a station, if they're trained for it.
pub fn candidates(report: Report, station: Station) -> List<Person> {
  Person.all.filter(person => report.is_present(person) and person.station != station)
}

// The people who'd be asked about for a station once they had been called in.
pub fn absent_candidates(report: Report, station: Station) -> List<Person> {
  Person.all.filter(
    person => not report.is_present(person)
      and person.station != station
      and stations_at_risk(report.after_repair(person.check)).has(station)
  )
}

// Whether this check is the absence of someone whose training is still to be asked about.
pub fn awaits_training(report: Report, check: Check) -> Bool {
  Station.all.any(
    station => absent_candidates(report, station)
      .any(person => person.check == check and not report.training.has((person, station)))
  )
}

// The dishes that have lost their own machine, and could move to this one.
pub fn dishes_needing(report: Report, backup: Machine) -> List<Dish> {
  Dish.all.filter(dish => report.capacity(dish.home()) == 0 and dish.backups().has(backup))
}

// The stations that are empty, followed by those that would be if their people moved to fill in.
fn stations_at_risk(report: Report) -> List<Station> {
  var at_risk = List<Station>()
  while Station.all.first_where(
    station => not at_risk.has(station) and could_empty(report, station, at_risk)
  ) is some(next) {
    at_risk.push(next)
  }

  at_risk
}

fn could_empty(report: Report, station: Station, gaps: [Station]) -> Bool {
  regulars = Person.all.filter(person => person.station == station and report.is_present(person))
  regulars.all(person => gaps.any(gap => report.can_work(person, gap)))
}

// This goes by what meals could lose, and not by what they do lose in the plan, since knowing about
// a stand-in can change which dishes get the backups.
fn stand_ins_needed(report: Report, at_risk: [Station]) -> List<Stock> {
  threatened = Dish.all.filter(
    dish => Meal.all.any(meal => meal.includes(dish)) and is_threatened(report, dish, at_risk)
  )
  Stock.all.filter(item => threatened.any(dish => stand_in(dish.course) == item))
}

fn is_threatened(report: Report, dish: Dish, at_risk: [Station]) -> Bool {
  report.capacity(dish.home()) == 0
    or at_risk.has(dish.home().station)
    or dish.ingredients().any(item => not report.has(item))
}
