// Generated mornings are put in storage, and what the page says of each is read back.
import json
import test_tabs { BrowserTab, css, open_tab }
import ../franchise/checks { Check }
import ../franchise/fixes { fix_for }
import ../rules/helpers { Statement, morning }
import ../rules/logbook { Morning }
import ../rules/report { Report }

with test_tabs

test "the decision shows the plan's menu, and the repairs that are worth the most" (
  statements: List<Statement>,
  has_pests: Bool,
  skips_drains: Bool,
) {
  set_time_limit(120s)
  var report = morning(statements)
  if has_pests { report.mark_failed(:pests) }
  if skips_drains { report.passed.swap_remove(:drains) }

  tab = open_tab("/")
  tab.store(:unsent, "morning", json.encode(Morning { ..Morning(Clock.now(), []), report }))
  tab.click("Decision")
  tab.click("Copy a summary")
  expect_decision(tab, report)
  expect_menu(tab, Plan(report))
  expect_moves(tab, Plan(report))
  expect_repairs(tab, report)
}

fn expect_decision(tab: BrowserTab, report: Report) {
  is_open = Plan(report).is_open()
  expect tab.texts(css(".sign strong")) == [if is_open { "Open" } else { "Wait" }]
  expect (tab.copied() else "").starts_with(if is_open { "Open with" } else { "Keep the doors" })
  expect tab.is_visible("Today's menu") == is_open
  expect copied_after(tab, "Not checked: ")
    == if report.passed.has(:drains) or report.failed.has(:drains) { [] } else { ["Drains."] }
  expect copied_after(tab, "- ") == tab.texts(css(".huddle li"))
  if not is_open { expect copied_after(tab, "- ") == [] }
}

fn expect_menu(tab: BrowserTab, plan: Plan) {
  meals = Meal.all.map(meal => (meal.label, meal_price(plan.lineup, meal)))
  dishes = Dish.all.map(dish => (dish.label, plan.lineup.machines.get(dish).map(_ => dish.price)))
  items = meals + dishes
  expect tab.texts(css(".board .name")) == items.map(((name, _)) => "{name}")
  expect tab.texts(css(".board .price"))
    == items.map(((_, price)) => price.map(dollars => "${dollars}") else "Off")
}

fn expect_moves(tab: BrowserTab, plan: Plan) {
  moved = plan.lineup.machines.filter((dish, machine) => machine != dish.home())
  expect tab.count(css(".arrival")) == moved.size
  crew_jobs = tab.texts(css(".huddle li")).map(job => job.lower_ascii())
  for dish, machine in moved {
    expect tab.texts(css("#machine-{machine.name} .arrival")).has("+ {dish.label}")
    expect plan.is_open() == crew_jobs.any(
      job => job.contains(dish.label.lower_ascii()) and job.contains(machine.label.lower_ascii())
    )
  }
}

// This plans each repaired morning for itself, and shares nothing with the ranking.
fn expect_repairs(tab: BrowserTab, report: Report) {
  essentials = Check.all.filter(check => report.failed.has(check) and check.is_essential)
  others = Check.all.filter(check => report.failed.has(check) and not check.is_essential)
  today = with_only(report, others)
  ranking = others
    .map(check => {
      repaired = with_only(report, others.filter(other => other != check))
      (check, (repaired.takings() - today.takings(), repaired.sales - today.sales))
    })
    .sorted_by(((check, gain)) => (-gain.0, -gain.1, fix_for(check).minutes))
  best = ranking[..min(ranking.size, 1)].filter(((_, gain)) => gain > (0, 0)).map(pair => pair.0)

  expect tab.texts(css(".job h3")) == jobs(essentials + ranking.map(pair => pair.0))
  expect tab.texts(css(".essential h3")) == jobs(essentials)
  expect tab.texts(css(".best h3")) == jobs(best)
  expect copied_after(tab, "Before opening: ") == jobs(essentials, ending: ".")
  expect copied_after(tab, "Best repair: ")
    == if essentials.is_empty() { jobs(best, ending: ".") } else { [] }

  worths = tab.texts(css(".worth"))
  for at, (_, gain) in ranking {
    expect worths[essentials.size + at].starts_with("Restores ${gain.0.with_commas()} an hour")
      == (gain.0 > 0)
  }

  total = with_only(report, []).takings() - today.takings()
  is_more_together = not others.is_empty() and ranking.all(((_, gain)) => gain.0 < total)
  expect tab.texts(css(".together")).first()
    == if is_more_together {
      "Together, these restore ${total.with_commas()} an hour."
    } else {
      none
    }
}

fn with_only(report: Report, failed: [Check]) -> Plan {
  Plan(Report { ..report, failed: Set.of(failed), passed: morning([]).passed })
}

fn jobs(checks: [Check], ending: Str = "") -> List<Text> {
  checks.map(check => "{fix_for(check).job}{ending}")
}

fn copied_after(tab: BrowserTab, prefix: Str) -> List<Text> {
  (tab.copied() else "").lines().filter_map(line => line.strip_prefix(prefix).map(rest => "{rest}"))
}
