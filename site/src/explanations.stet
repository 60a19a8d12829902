// The plan in words: why the doors open or don't, and what became of each dish and meal.
import ./franchise/menu { Dish, Meal }
import ./franchise/policy { least_percent, stand_in }
import ./rules/lineup { Lineup }
import ./rules/plan { Decision, Plan }
import ./rules/repairs { essential_failures }
import ./rules/report { Report }
import ./rules/sales { lost_parts, meal_price, percent_of_usual }
import ./words { capitalized, dish_names, listed, stock_names, the }

pub const old_warning = "This report is from an earlier shift."

pub table headline(decision: Decision) -> Str {
  :open_fully   => "Open with the full menu"
  :open_shorter => "Open with a shorter menu"
  :wait(_)      => "Keep the doors closed for now"
}

pub fn grounds(plan: Plan) -> Text {
  match plan.decision {
    :open_fully => "Every dish has its ingredients, a machine and a trained person."
    :open_shorter => {
      dropped = Dish.all.filter(dish => not plan.lineup.serves(dish))
      named = if dropped.size <= 4 { "the {dish_names(dropped)}" } else { "{dropped.size} dishes" }
      "You can make everything except {named}."
    }
    :wait(:essential_check) => {
      failures = essential_failures(plan.lineup.report).map(check => "{check.failure}.")
      "{failures.join(" ")} Nothing is sold until every essential check passes."
    }
    :wait(:lost_report) => "The saved report couldn't be read, so an essential check may have failed. Start the checks again."
    :wait(:old_report) =>
      "Anything may have failed or run out since these checks were made. Start the checks again."
    :wait(:unchecked) => "Nothing is sold until every essential check passes."
    :wait(:empty_counter) => "Nobody here is confirmed as trained for the counter."
    :wait(:thin_menu) => "What you can make would earn {percent_of_usual(plan.sales)}% of usual sales, and it takes {least_percent}% to open."
  }
}

// Names the essential checks that are left to make, whatever the reason for waiting is.
pub fn unchecked_note(report: Report) -> Text? {
  names = report.unchecked().map(check => "{check.label}")
  if names.is_empty() { none } else { "Not checked: {listed(names)}." }
}

// It's none for a dish that's made as usual.
pub fn dish_note(lineup: Lineup, dish: Dish) -> Text? {
  machine = lineup.machines.get(dish) else return why_dropped(lineup, dish)
  if machine == dish.home() { none } else { "Moved to {the(machine)}" }
}

fn why_dropped(lineup: Lineup, dish: Dish) -> Text {
  missing = dish.ingredients().filter(item => not lineup.report.has(item))
  if not missing.is_empty() { return "No {stock_names(missing, last_joint: "or")}" }

  home = dish.home()
  if lineup.report.capacity(home) > 0 {
    if not lineup.crew.covers(home.station) { return "Nobody is on {home.station.label}" }
    return "Off to make room for better sellers"
  }

  working = dish.backups().filter(machine => lineup.report.capacity(machine) > 0)
  staffed = working.filter(machine => lineup.crew.covers(machine.station))
  if not staffed.is_empty() {
    return "No room on {listed(staffed.map(the), last_joint: "or")}"
  }

  trouble = "{capitalized(the(home))} is down"
  if dish.backups().is_empty() { return trouble }
  idle = working.first() else return "{trouble}, with no backup ready"
  "{trouble}, and nobody is on {idle.station.label}"
}

// What's in a meal today, or why it's off the menu.
pub fn meal_note(lineup: Lineup, meal: Meal) -> Text {
  lost = lost_parts(lineup, meal)
  if lost.is_empty() {
    return capitalized(dish_names([meal.main, meal.side, meal.drink]))
  }

  if meal_price(lineup, meal) is none { return "Loses its {dish_names(lost)}" }
  capitalized(listed(lost.filter_map(swap_text)))
}

fn swap_text(part: Dish) -> Text? {
  item = try stand_in(part.course)
  "{item.label} instead of {dish_names([part])}"
}
