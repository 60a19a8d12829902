// What the crew has to do differently today, and a summary to send to a manager.
import ./explanations { grounds, headline, meal_note, old_warning, unchecked_note }
import ./franchise/fixes { fix_for }
import ./franchise/kitchen { Machine }
import ./franchise/menu { Dish, Meal }
import ./local_time { time_text }
import ./rules/advice { Advice }
import ./rules/lineup { Lineup }
import ./rules/opening { Opening }
import ./rules/plan { Plan }
import ./rules/repairs { Appraisal, essential_failures }
import ./rules/report { Report }
import ./rules/sales { meal_price }
import ./rules/schedule { Schedule }
import ./rules/timeline { Line }
import ./timings {
  basis_text, came_due_text, decision_text, has_opening_note, has_timeline, made_text,
  opening_words, progress_text, takings_text,
}
import ./words { dish_names, listed, the }

// There are none while the doors are shut, so that nobody is told to sell anything.
pub fn crew_jobs(plan: Plan) -> List<Text> {
  if not plan.is_open() { return [] }
  crew_moves(plan.lineup)
    + Machine.all.filter_map(machine => machine_job(plan.lineup, machine))
    + menu_changes(plan.lineup)
}

fn crew_moves(lineup: Lineup) -> List<Text> {
  moved = lineup.crew.posts.filter((person, post) => post != person.station)
  moved.map((person, post) => "Move {person.label} from {person.station.label} to {post.label}.")
}

fn machine_job(lineup: Lineup, machine: Machine) -> Text? {
  guests = lineup.dishes_on(machine).filter(dish => dish.home() != machine)
  if guests.is_empty() { return none }
  if not machine.is_spare() { return "Move the {dish_names(guests)} to {the(machine)}." }
  supply = machine.supply.map(item => ", with the {item.label},") else ""
  "Set up {the(machine)}{supply} for the {dish_names(guests)}."
}

fn menu_changes(lineup: Lineup) -> List<Text> {
  var changes = List<Text>()
  dishes = Dish.all.filter(dish => not lineup.serves(dish))
  if not dishes.is_empty() { changes.push("Take the {dish_names(dishes)} off the menu.") }

  meals = Meal.all.filter(meal => meal_price(lineup, meal) is none).map(meal => "{meal.label}")
  if not meals.is_empty() { changes.push("Stop selling the {listed(meals)}.") }

  for meal in Meal.all {
    if meal_price(lineup, meal) is some(price) and price != meal.price {
      changes.push(
        "Sell the {meal.label} at ${price}, with {meal_note(lineup, meal).lower_ascii()}."
      )
    }
  }

  changes
}

pub fn summary(
  plan: Plan,
  appraisal: Appraisal,
  schedule: Schedule,
  opening: Opening?,
  timeline: [Line],
  unanswered: Int,
  begun: Str,
) -> Text {
  var lines = List<Text>()
  if plan.lineup.report.is_old { lines.push("{old_warning} Don't open on it.") }
  lines.push("{headline(plan.decision)}. {grounds(plan)}")
  lines.push(begun)
  if unchecked_note(plan.lineup.report) is some(note) { lines.push(note) }
  if unanswered > 0 { lines.push("Follow-ups still to answer: {unanswered}.") }
  lines += plan.lineup.report.failures().map(check => "Failed: {check.failure}.")
  lines += repair_lines(appraisal, schedule)
  lines += crew_jobs(plan).map(job => "- {job}")
  lines += forecast_lines(plan, schedule, opening, timeline)
  if plan.lineup.report.is_sample { lines[0] = "Sample. {lines[0]}" }
  lines.join("\n")
}

fn repair_lines(appraisal: Appraisal, schedule: Schedule) -> List<Text> {
  advice = Advice(appraisal, schedule)
  checks = advice.essentials + advice.others.map(repair => repair.check) + advice.ruled_out
  first_repairs(appraisal.report, advice) + checks.map(
    check => "{fix_for(check).job}: {progress_text(check, appraisal.report, schedule)}."
  )
}

// An essential repair has to come before opening even if it's ruled out for today.
fn first_repairs(report: Report, advice: Advice) -> List<Text> {
  essentials = essential_failures(report)
  if not essentials.is_empty() {
    return essentials.map(check => "Before opening: {fix_for(check).job}.")
  }

  best = advice.best else return []
  ["Best repair: {fix_for(best.check).job}."]
}

fn forecast_lines(
  plan: Plan,
  schedule: Schedule,
  opening: Opening?,
  timeline: [Line],
) -> List<Text> {
  report = plan.lineup.report
  var lines = List<Text>()
  if has_opening_note(plan) {
    words = opening_words(opening, report, schedule)
    lines.push(words.headline)
    if not words.repairs.is_empty() { lines.push("{words.lead_in} {words.repairs.join("; ")}.") }
  }

  if has_timeline(report) {
    lines.push(basis_text(report, schedule))
    for line in timeline {
      repairs = came_due_text(line).map(text => " {text}") else ""
      lines.push("At {time_text(line.at)}: {decision_text(line)}, {takings_text(line)}.{repairs}")
    }
  }

  if lines.is_empty() { [] } else { [made_text(schedule)] + lines }
}
