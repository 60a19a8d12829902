part of sales

pub proof fn only_the_full_menu_sells_as_usual(lineup: Lineup) {
  claim earns(lineup) <= usual_sales
  claim (earns(lineup) == usual_sales) == every dish: Dish { lineup.serves(dish) }

  prove every dish: Dish { lineup.machines.keys().has(dish) == lineup.serves(dish) }

  compare_with_the_full_menu(lineup.machines.keys(), lineup.report)
}

proof fn compare_with_the_full_menu(menu: [Dish], report: Report) {
  claim worth(menu, report) <= usual_sales
  claim every dish: Dish { menu.has(dish) or worth(menu, report) < usual_sales }
  claim worth(menu, report) == usual_sales or any dish: Dish { not menu.has(dish) }

  full_menu_sells_as_usual(Dish.all, report)
  more_dishes_sell_more(menu, Dish.all, report)
}

proof fn full_menu_sells_as_usual(menu: [Dish], report: Report) {
  require every dish: Dish { menu.has(dish) }
  claim worth(menu, report) == usual_sales
}

pub proof fn more_stock_sells_no_less(menu: [Dish], less: Report, more: Report) {
  require more.has_all_of(less)
  claim worth(menu, less) <= worth(menu, more)
}

pub proof fn more_dishes_sell_more(shorter: [Dish], longer: [Dish], report: Report) {
  require every dish: Dish {
    if shorter.has(dish) { longer.has(dish) }
  }

  claim worth(shorter, report) <= worth(longer, report)
  claim every dish: Dish {
    if longer.has(dish) and not shorter.has(dish) { worth(shorter, report) < worth(longer, report) }
  }

  sum_le(
    Meal.all,
    meal => meal_worth(shorter, report, meal),
    meal => meal_worth(longer, report, meal),
  )
  prove every added: Dish {
    if longer.has(added) and not shorter.has(added) {
      Dish.all.sum(dish => dish_worth(shorter, dish))
        < Dish.all.sum(dish => dish_worth(longer, dish))
    }
  } by {
    sum_with_margin(added, dish => dish_worth(shorter, dish), dish => dish_worth(longer, dish))
  }
}
