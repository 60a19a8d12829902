// Facts about sums over the dishes, which several proofs share.
import ../../franchise/menu { Dish }

// If no dish counts for less in one sum than in another, the sums are at least as far apart as any
// one dish is.
pub proof fn sum_with_margin(one: Dish, less: fn(Dish) -> Int, more: fn(Dish) -> Int) {
  require every dish: Dish { less(dish) <= more(dish) }
  claim Dish.all.sum(less) - less(one) <= Dish.all.sum(more) - more(one)

  sum_differs_at(Dish.all, Int(one), more, dish => if dish == one {
    less(dish)
  } else {
    more(dish)
  })

  sum_le(Dish.all, less, dish => if dish == one { less(dish) } else { more(dish) })
}

pub proof fn sum_over_all_dishes(dishes: [Dish], amount: fn(Dish) -> Int) {
  require dishes.all_distinct(dish => dish)
  claim dishes.sum(amount) == Dish.all.sum(dish => if dishes.has(dish) { amount(dish) } else { 0 })

  if dishes.last() is some(last) {
    rest = dishes[..dishes.size - 1]
    sum_over_all_dishes(rest, amount)
    sum_differs_at(
      Dish.all,
      Int(last),
      dish => if dishes.has(dish) { amount(dish) } else { 0 },
      dish => if rest.has(dish) { amount(dish) } else { 0 },
    )
  }
}
