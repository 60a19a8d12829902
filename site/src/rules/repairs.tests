import ../franchise/menu { Dish }
import ./helpers { Statement, cold_fryer_morning, crowded_oven_morning, failing, morning }

fn ranking(report: Report) -> List<(Check, Int)> {
  ranked_repairs(report).map(repair => (repair.check, repair.restores))
}

expect ranking(failing([])) == []
expect ranking(cold_fryer_morning()) == [(:fryer_1, 46), (:marco, 0)]

test "a repair that opens the doors restores all that's then sold" {
  // Without shakes, $80 of them and $90 of Diner Specials go unsold.
  expect ranking(failing([:shake_machine, :marco])) == [(:marco, 1637 - 170), (:shake_machine, 0)]
}

test "of two repairs that are worth the same, the quicker comes first" {
  report = morning([:out_of(:beef), :out_of(:pastry), :absent(:sam)])
  stocked = Report { ..report, stock: morning([]).stock }
  expect ranking(stocked) == [(:delivery, 0), (:sam, 0), (:freezer, 0)]
}

test "the other repairs are ranked as if the essential ones were done" {
  report = failing([:shake_machine, :pests, :hot_water])
  expect essential_failures(report) == [:hot_water, :pests]
  expect ranking(with_essentials_fixed(report)) == [(:shake_machine, 170)]
}

test "restocking the oven's own dishes can push out better sellers" {
  // Tenders and wings earn $316. The best that fits beside the mac or the cobbler makes it $242.
  expect ranking(crowded_oven_morning()) == [(:marco, 462), (:prep, -74), (:freezer, -74)]
}

test "a repair lowers sales only if a dish reclaims a machine that others moved to" (
  statements: List<Statement>,
) {
  set_time_limit(120s)
  report = morning(statements)
  today = Plan(report).lineup
  for repair in ranked_repairs(report) {
    if repair.restores >= 0 and repair.adds_to_menu >= 0 { continue }
    expect not repair.helps()
    mended = plan_after(report, repair.check).lineup.report
    restocked = Dish.all.filter(dish => is_stocked(mended, dish) and not is_stocked(report, dish))
    expect restocked.any(
      dish => today.dishes_on(dish.home()).any(other => other.home() != dish.home())
    )
  }
}

fn is_stocked(report: Report, dish: Dish) -> Bool {
  dish.ingredients().all(item => report.has(item))
}
