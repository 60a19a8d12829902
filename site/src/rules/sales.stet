// What becomes of each meal, and what a menu can be expected to earn in an hour.
import ../franchise/menu { Dish, Meal }
import ../franchise/policy { stand_in, swap_discount }
import ./lineup { Lineup }
import ./report { Report }

pub const usual_sales =
  Dish.all.sum(dish => dish.price * dish.orders) + Meal.all.sum(meal => meal.price * meal.orders)

pub fn lost_parts(lineup: Lineup, meal: Meal) -> List<Dish> {
  [meal.main, meal.side, meal.drink].filter(dish => not lineup.serves(dish))
}

// What a meal costs today, or none if it's off the menu.
pub fn meal_price(lineup: Lineup, meal: Meal) -> Int? {
  claim (result is not none)
    == (lineup.serves(meal.main)
      and (lineup.serves(meal.side) or lineup.report.has(:chips))
      and (lineup.serves(meal.drink) or lineup.report.has(:bottles)))

  // Nobody pays the full price for a meal that's missing a part.
  claim if result is some(price) { 0 < price <= meal.price }
  claim if result == meal.price { lineup.serves(meal.side) and lineup.serves(meal.drink) }

  price_with(lineup.machines.keys(), lineup.report, meal)
}

fn price_with(menu: [Dish], report: Report, meal: Meal) -> Int? {
  if not menu.has(meal.main) { return none }
  side_discount = try discount_for(menu, report, meal.side)
  drink_discount = try discount_for(menu, report, meal.drink)
  meal.price - side_discount - drink_discount
}

// It's none if the part is lost and nothing can replace it.
fn discount_for(menu: [Dish], report: Report, part: Dish) -> Int? {
  if menu.has(part) { return 0 }
  if report.has(try stand_in(part.course)) { swap_discount } else { none }
}

pub fn hourly_sales(lineup: Lineup) -> Int { menu_sales(lineup.machines.keys(), lineup.report) }

// This assumes that someone whose order is off the menu buys nothing else.
pub fn menu_sales(menu: [Dish], report: Report) -> Int {
  menu.sum(dish => dish.price * dish.orders)
    + Meal.all.sum(meal => (price_with(menu, report, meal) else 0) * meal.orders)
}

// This rounds down, so that a menu that's just short of a limit never seems to meet it.
pub fn percent_of_usual(sales: Int) -> Int { sales * 100 / usual_sales }
