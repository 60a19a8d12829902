// Generated mornings are put in storage, and what the page says of each is read back.
import messages
import test_tabs { BrowserTab, css, open_tab }
import ../franchise/checks { Check }
import ../franchise/fixes { fix_for }
import ../local_time { time_text }
import ../rules/helpers as reports { Statement, report_of }
import ../rules/logbook { Morning }
import ../rules/opening { soonest_opening }
import ../rules/report { Report }
import ../rules/schedule { Change, Schedule }
import ../rules/timeline { timeline }
import ../saved_text { text_of }
import ./helpers { store_text }

with test_tabs
with Intl = messages.English { offset: 0s }

test "the decision shows the plan's menu, and the repairs that are worth the most" (
  statements: List<Statement>,
  has_pests: Bool,
  skips_drains: Bool,
  changes: List<Change>,
) {
  set_time_limit(120s)
  var report = report_of(statements)
  if has_pests { report.set_failed(:pests, true) }
  if skips_drains { report.passed.swap_remove(:drains) }

  // The changes were made half an hour ago, so a quick repair that was started is overdue.
  var saved = Morning { ..Morning(Clock.now(), []), report }
  failed = report.failures()
  for at, change in changes {
    if failed.is_empty() { continue }
    saved.change_repair(failed[at % failed.size], change, saved.age_at(Clock.now() - 30m))
  }

  schedule = saved.schedule_at(saved.age_at(Clock.now()))
  tab = open_tab("/")
  store_text(tab, text_of(saved))
  tab.click("Decision")
  tab.click("Copy a summary")
  expect_decision(tab, report)
  expect_menu(tab, Plan(report))
  expect_moves(tab, Plan(report))
  expect_repairs(tab, report, schedule)
  expect_forecast(tab, report, schedule)
  expect_needs(tab)
}

fn expect_decision(tab: BrowserTab, report: Report) {
  is_open = Plan(report).is_open()
  expect tab.texts(css(".sign strong")) == [if is_open { "Open" } else { "Wait" }]
  expect (tab.copied() else "").starts_with(if is_open { "Open with" } else { "Keep the doors" })
  expect tab.is_visible("Today's menu") == is_open
  expect copied_after(tab, "Not checked: ")
    == if report.passed.has(:drains) or report.failed.has(:drains) { [] } else { ["Drains."] }
  expect copied_after(tab, "- ") == tab.texts(css(".huddle li"))
  if not is_open { expect copied_after(tab, "- ") == [] }
}

fn expect_menu(tab: BrowserTab, plan: Plan) {
  meals = Meal.all.map(meal => (meal.label, meal_price(plan.lineup, meal)))
  dishes = Dish.all.map(dish => (dish.label, plan.lineup.machines.get(dish).map(_ => dish.price)))
  items = meals + dishes
  expect tab.texts(css(".board .name")) == items.map(((name, _)) => "{name}")
  expect tab.texts(css(".board .price"))
    == items.map(((_, price)) => price.map(dollars => "${dollars}") else "Off")
}

fn expect_moves(tab: BrowserTab, plan: Plan) {
  moved = plan.lineup.machines.filter((dish, machine) => machine != dish.home())
  expect tab.count(css(".arrival")) == moved.size
  crew_jobs = tab.texts(css(".huddle li")).map(job => job.lower_ascii())
  for dish, machine in moved {
    expect tab.texts(css("#machine-{machine.name} .arrival")).has("+ {dish.label}")
    expect plan.is_open() == crew_jobs.any(
      job => job.contains(dish.label.lower_ascii()) and job.contains(machine.label.lower_ascii())
    )
  }
}

// This plans each repaired morning for itself, and shares nothing with the ranking.
fn expect_repairs(tab: BrowserTab, report: Report, schedule: Schedule) {
  essentials = Check.all.filter(check => report.failed.has(check) and check.is_essential)
  ruled_out = report.failures().filter(check => schedule.work(check).progress == :not_today)
  to_fix = essentials.filter(check => not ruled_out.has(check))
  others = Check.all.filter(check => report.failed.has(check) and not check.is_essential)
  today = with_only(report, others)
  ranking = others
    .filter(check => not ruled_out.has(check))
    .map(check => {
      repaired = with_only(report, others.filter(other => other != check))
      (check, (repaired.takings() - today.takings(), repaired.sales - today.sales))
    })
    .sorted_by(((check, gain)) => (-gain.0, -gain.1, schedule.due(check)))
  best = ranking[..min(ranking.size, 1)].filter(((_, gain)) => gain > (0, 0)).map(pair => pair.0)

  expect tab.texts(css(".job h3")) == jobs(to_fix + ranking.map(pair => pair.0) + ruled_out)
  expect tab.texts(css(".essential h3")) == jobs(to_fix)
  expect tab.texts(css(".best h3")) == jobs(best)
  expect copied_after(tab, "Before opening: ") == jobs(essentials, ending: ".")
  expect copied_after(tab, "Best repair: ")
    == if essentials.is_empty() { jobs(best, ending: ".") } else { [] }

  worths = tab.texts(css(".worth"))
  for at, (_, gain) in ranking {
    expect worths[to_fix.size + at].starts_with("Restores ${gain.0.with_commas()} an hour")
      == (gain.0 > 0)
  }

  total =
    with_only(report, others.filter(check => ruled_out.has(check))).takings() - today.takings()
  is_more_together = not ranking.is_empty() and ranking.all(((_, gain)) => gain.0 < total)
  expect tab.texts(css(".together")).first()
    == if is_more_together {
      "Together, these restore ${total.with_commas()} an hour."
    } else {
      none
    }
}

fn expect_forecast(tab: BrowserTab, report: Report, schedule: Schedule) {
  lines = if report.failed.is_empty() { [] } else { timeline(report, schedule) }
  expect tab.texts(css(".timeline .at")) == lines.map(line => clock_text(line.at))
  expect tab.texts(css(".timeline .takings"))
    == lines.map(line => "${line.takings.with_commas()} an hour")
  expect copied_after(tab, "At ").size == lines.size

  shown = tab.texts(css(".opening-note .when"))
  expect shown.is_empty() == Plan(report).is_open()
  headline = shown.first() else return
  expect (tab.copied() else "").lines().has(headline)
  opening = soonest_opening(report, schedule) else {
    expect headline.starts_with("No opening is in sight")
    return
  }

  expect headline.starts_with("The doors can open at {clock_text(opening.at)}, ")
  expect tab.texts(css(".opening-note li")).map(item => "{item.cut_text(" (").0}")
    == jobs(opening.needs)
}

// The list calls needed just the repairs that are named so beside the sign, with the same times.
fn expect_needs(tab: BrowserTab) {
  is_in_sight =
    tab.texts(css(".opening-note .when")).any(text => text.starts_with("The doors can open"))
  named = if is_in_sight { tab.texts(css(".opening-note li")) } else { [] }
  listed = tab.texts(css(".job h3, .needed"))
  expect listed.count(text => text.starts_with("Needed")) == named.size
  for item in named {
    (job, some(rest)) = item.cut_text(" (") else panic("each comes with its time")
    at = listed.find_where(text => text == job) else panic("each is in the list")
    deadline = if rest.starts_with("start by") { ": {rest.replace(")", "")}" } else { "" }
    expect listed[at + 1] == "Needed to open{deadline}."
  }
}

// Outside a browser, each time comes with its zone.
fn clock_text(at: Moment) -> Text { time_text(at).replace(" UTC", "") }

fn with_only(report: Report, failed: [Check]) -> Plan {
  Plan(Report { ..report, failed: Set.of(failed), passed: report_of([]).passed })
}

fn jobs(checks: [Check], ending: Str = "") -> List<Text> {
  checks.map(check => "{fix_for(check).job}{ending}")
}

fn copied_after(tab: BrowserTab, prefix: Str) -> List<Text> {
  (tab.copied() else "").lines().filter_map(line => line.strip_prefix(prefix).map(rest => "{rest}"))
}
