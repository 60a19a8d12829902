import ../franchise/kitchen { Machine, Person, Station, Stock }
import ../franchise/menu { Meal }
import ./helpers { Statement, cold_fryer_report, failing, report_of, short_handed_report }

expect Plan(failing([])).decision == :open_fully
expect Plan(failing([:sam])).decision == :open_fully
expect Plan(failing([:shake_machine])).decision == :open_shorter
expect Plan(failing([:marco])).decision == :wait(:thin_menu)
expect Plan(failing([:june, :sam])).decision == :wait(:empty_counter)
expect Plan(failing(Check.all)).sales == 0

test "each safety check closes a kitchen that's otherwise perfect" {
  check = each(Check.hot_water, Check.walk_in, Check.hood, Check.pests, Check.drains, Check.hazards)
  plan = Plan(failing([check]))
  expect plan.decision == :wait(:essential_check) and plan.takings() == 0
}

test "a check that's left comes after a failure, a loss and age as a reason, and before the rest" {
  var report = Report { ..failing([:june, :sam, :pests]), is_lost: true, is_old: true }
  report.passed.swap_remove(:drains)
  expect Plan(report).decision == :wait(:essential_check)
  report.mark_passed(:pests)
  expect Plan(report).decision == :wait(:lost_report)
  report.is_lost = false
  expect Plan(report).decision == :wait(:old_report)
  report.is_old = false
  expect Plan(report).decision == :wait(:unchecked)
  report.mark_passed(:drains)
  expect Plan(report).decision == :wait(:empty_counter)
}

test "a cold fryer and an absent cook cost only the fried apple pie" {
  plan = Plan(cold_fryer_report())
  expect plan.decision == :open_shorter

  // That's twelve orders at $3.
  expect plan.sales == 1637 - 36
}

test "the counter is covered even if that shuts a station" {
  plan = Plan(report_of([:absent(:june), :absent(:sam), :trained(:theo, :counter)]))
  expect plan.decision == :open_shorter and not plan.lineup.serves(:soda)
}

test "nobody is moved to a station that has nothing to make" {
  report =
    report_of([:absent(:priya), :broken(:cold_table), :out_of(:ice), :trained(:sam, :salads)])
  expect Plan(report).lineup.crew.moves() == 0
}

fn dishes_off(plan: Plan) -> List<Dish> { Dish.all.filter(dish => not plan.lineup.serves(dish)) }

fn made_on(plan: Plan, machine: Machine) -> List<Dish> {
  Dish.all.filter(dish => plan.lineup.machines.get(dish) == machine)
}

test "having pastry or macaroni doesn't shut the doors" {
  var report = short_handed_report()
  report.stock[:pastry] = each(false, true)
  report.stock[:macaroni] = each(false, true)
  plan = Plan(report)
  expect (plan.decision, plan.sales) == (:open_shorter, 835)
  expect made_on(plan, :oven) == [:tenders, :wings]
  expect dishes_off(plan).has(:mac) and dishes_off(plan).has(:cobbler)
}

test "with one fryer cold, the other gives up its own dishes for the fries" {
  plan = Plan(failing([:fryer_1]))
  expect (plan.decision, plan.sales) == (:open_shorter, 1265)
  expect made_on(plan, :fryer_2) == [:crispy_sandwich, :fries]
  expect made_on(plan, :oven) == [:tenders, :sweet_fries, :cobbler]
  expect dishes_off(plan) == [:wings, :onion_rings, :mac, :apple_pie]
}

test "with only the oven down, nothing and nobody moves, however much else is on hand" {
  trained = Person.all.flat_map(person => Station.all.map(post => Statement.trained(person, post)))
  plan = Plan(each(failing([:oven]), report_of(trained + [:broken(:oven)])))
  expect (plan.decision, plan.sales, dishes_off(plan)) == (:open_shorter, 1541, [:mac, :cobbler])
  expect plan.lineup.moves() == 0 and plan.lineup.crew.moves() == 0
}

test "the order in which things were reported doesn't change the plan" (
  statements: List<Statement>,
) {
  report = report_of(statements + [:broken(:fryer_1)])
  backward = Report {
    ..report,
    failed: Set.of(report.failed.keys().reversed()),
    stock: Map.of(report.stock.keys().reversed(), item => (item, report.stock[item])),
    training: Map.of(report.training.keys().reversed(), post => (post, true)),
    spares: Map.of(report.spares.keys().reversed(), spare => (spare, report.spares[spare])),
  }

  (first, second) = (Plan(report).lineup, Plan(backward).lineup)
  expect first.machines == second.machines and first.crew == second.crew
}

// The rest is a slow model, which tries every posting of the crew and every machine for every dish.
type Posting = List<(Person, Station)>
type Layout = List<(Dish, Machine)>

// The sales, and then the people and the dishes that are moved, as negative numbers.
type Score = (Int, Int, Int)

fn every_posting(report: Report) -> List<Posting> {
  var postings: List<Posting> = [[]]
  for person in Person.all {
    choices = Station.all.filter(station => report.can_work(person, station))
    if choices.is_empty() { continue }
    postings = postings.flat_map(posting => choices.map(station => posting + [(person, station)]))
  }

  postings
}

fn people_moved(posting: Posting) -> Int {
  posting.count(((person, post)) => post != person.station)
}

fn dishes_moved(layout: Layout) -> Int { layout.count(((dish, machine)) => machine != dish.home()) }

// There are millions of layouts, so this drops one as soon as it's sure to score less than `least`.
fn scores(report: Report, staffed: [Station], people: Int, least: Score) -> List<Score> {
  places = Map.of(Dish.all, dish => (dish, places_for(dish, report, staffed)))
  dishes = Dish.all.filter(dish => not places[dish].is_empty())
  var layouts: List<Layout> = [[]]
  for at, dish in dishes {
    layouts += layouts.flat_map(layout => places[dish].map(machine => layout + [(dish, machine)]))
    layouts.retain(
      layout => fits(layout, report) and score(layout, dishes[at + 1..], people, report) >= least
    )
  }

  layouts.map(layout => score(layout, [], people, report))
}

fn places_for(dish: Dish, report: Report, staffed: [Station]) -> List<Machine> {
  if dish.ingredients().any(item => not report.has(item)) { return [] }
  ([dish.home()] + dish.backups()).filter(
    machine => staffed.has(machine.station) and report.capacity(machine) >= dish.portions
  )
}

fn score(layout: Layout, to_come: [Dish], people: Int, report: Report) -> Score {
  (worth(layout.map(((dish, _)) => dish) + to_come, report), -people, -dishes_moved(layout))
}

fn fits(layout: [(Dish, Machine)], report: Report) -> Bool {
  var loads = Map<Machine, Int>()
  for (dish, machine) in layout { loads.get_or_insert(machine, 0) += dish.portions }
  loads.all((machine, load) => load <= report.capacity(machine))
}

fn worth(menu: [Dish], report: Report) -> Int {
  var total = menu.sum(dish => dish.price * dish.orders)
  for meal in Meal.all {
    if not menu.has(meal.main) { continue }
    if not menu.has(meal.side) and not report.has(:chips) { continue }
    if not menu.has(meal.drink) and not report.has(:bottles) { continue }
    total += (meal.price - [meal.side, meal.drink].count(dish => not menu.has(dish))) * meal.orders
  }

  total
}

fn expect_the_best_plan(report: Report) {
  var postings = every_posting(report)
  if postings.any(posting => posting.any(((_, post)) => post == :counter)) {
    postings.retain(posting => posting.any(((_, post)) => post == :counter))
  }

  staffings = Set.of(
    postings.map(
      posting => (
        Station.all.filter(station => posting.any(((_, post)) => post == station)),
        people_moved(posting),
      )
    )
  )
  plan = Plan(report)
  chosen = (
    plan.sales,
    -people_moved(plan.lineup.crew.posts.map((person, post) => (person, post))),
    -dishes_moved(plan.lineup.machines.map((dish, machine) => (dish, machine))),
  )
  expect staffings.keys()
      .flat_map(((staffed, people)) => scores(report, staffed, people, chosen))
      .max()
    == chosen
}

test "no other plan sells more, or as much with fewer moves" (
  statements: List<Statement>,
  broken: (Machine, Machine),
) {
  set_time_limit(120s)
  expect_the_best_plan(report_of(statements + [:broken(broken.0), :broken(broken.1)]))
}

test "no other plan does better when fryers and the flat-top compete for the same backups" {
  set_time_limit(120s)
  report = report_of([
    :broken(each(Machine.fryer_1, Machine.cold_table)),
    :broken(each(Machine.fryer_2, Machine.shake_machine)),
    :broken(:flat_top),
    :spare_takes(:spare_fryer, each(u8(14), u8(32), u8(60))),
    :out_of(each(Stock.chips, Stock.bottles)),
  ])
  expect_the_best_plan(report)
}

test "everyone who came in has a station" (statements: List<Statement>) {
  report = report_of(statements)
  posts = Plan(report).lineup.crew.posts
  expect Person.all.all(person => posts.has(person) == report.is_present(person))
}
