// What becomes of each meal, and what a menu can be expected to earn in an hour.
import ../franchise/menu { Dish, Meal }
import ../franchise/policy { stand_in, swap_discount }
import ./lineup { Lineup }
import ./proofs/dish_sums { sum_with_margin }
import ./report { Report }

part proofs/sales

pub const usual_sales =
  Dish.all.sum(dish => dish.price * dish.orders) + Meal.all.sum(meal => meal.price * meal.orders)

pub fn lost_parts(lineup: Lineup, meal: Meal) -> List<Dish> {
  [meal.main, meal.side, meal.drink].filter(dish => not lineup.serves(dish))
}

// What a meal costs today, or none if it's off the menu.
pub fn meal_price(lineup: Lineup, meal: Meal) -> Int? {
  claim (result is not none)
    == (lineup.serves(meal.main)
      and (lineup.serves(meal.side) or lineup.report.has(:chips))
      and (lineup.serves(meal.drink) or lineup.report.has(:bottles)))

  // It costs exactly a dollar less for each stand-in.
  claim if result is some(price) {
    price == meal.price - [meal.side, meal.drink].count(part => not lineup.serves(part))
  }

  // Nobody pays the full price for a meal that's missing a part.
  claim if result is some(price) { 0 < price <= meal.price }
  claim if result == meal.price { lineup.serves(meal.side) and lineup.serves(meal.drink) }

  price_with(lineup.machines.keys(), lineup.report, meal)
}

fn price_with(menu: [Dish], report: Report, meal: Meal) -> Int? {
  if not menu.has(meal.main) { return none }
  side_discount = try discount_for(menu, report, meal.side)
  drink_discount = try discount_for(menu, report, meal.drink)
  meal.price - side_discount - drink_discount
}

// It's none if the part is lost and nothing can replace it.
fn discount_for(menu: [Dish], report: Report, part: Dish) -> Int? {
  if menu.has(part) { return 0 }
  if report.has(try stand_in(part.course)) { swap_discount } else { none }
}

pub fn hourly_sales(lineup: Lineup) -> Int { menu_sales(lineup.machines.keys(), lineup.report) }

// This assumes that someone whose order is off the menu buys nothing else.
pub fn menu_sales(menu: [Dish], report: Report) -> Int {
  claim result == worth(menu, report)

  Dish.all.sum(dish => if menu.has(dish) { dish.price * dish.orders } else { 0 })
    + Meal.all.sum(meal => (price_with(menu, report, meal) else 0) * meal.orders)
}

pub spec fn earns(lineup: Lineup) -> Int { worth(lineup.machines.keys(), lineup.report) }

// The usual orders of each dish and meal that's on, at today's prices.
pub spec fn worth(menu: [Dish], report: Report) -> Int {
  Dish.all.sum(dish => dish_worth(menu, dish))
    + Meal.all.sum(meal => meal_worth(menu, report, meal))
}

spec fn dish_worth(menu: [Dish], dish: Dish) -> Int {
  if menu.has(dish) { dish.price * dish.orders } else { 0 }
}

spec fn meal_worth(menu: [Dish], report: Report, meal: Meal) -> Int {
  if not menu.has(meal.main) { return 0 }
  match (menu.has(meal.side), menu.has(meal.drink)) {
    (true, true) => meal.price * meal.orders
    (false, true) if report.has(:chips) => (meal.price - 1) * meal.orders
    (true, false) if report.has(:bottles) => (meal.price - 1) * meal.orders
    (false, false) if report.has(:chips) and report.has(:bottles) => (meal.price - 2) * meal.orders
    else => 0
  }
}

// This rounds down, so that a menu that's just short of a limit never seems to meet it.
pub fn percent_of_usual(sales: Int) -> Int { sales * 100 / usual_sales }
