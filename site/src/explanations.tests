import ./franchise/checks { Check }
import ./rules/helpers { failing }

fn note(failed: [Check], dish: Dish) -> Text? { dish_note(Plan(failing(failed)).lineup, dish) }

expect note([], :fries) is none
expect note([:delivery, :flat_top], :cheeseburger) == "No beef patties or buns"
expect note([:theo], :soda) == "Nobody is on Drinks"
expect note([:fryer_1], :onion_rings) == "No room on Fryer 2"
expect note([:fryer_1], :wings) == "Off to make room for better sellers"
expect note([:flat_top], :cheeseburger) == "The flat-top is down, with no backup ready"
expect note([:fryer_2, :dana], :wings) == "Fryer 2 is down, and nobody is on Grill"
expect note([:oven], :mac) == "The oven is down"
expect note([:fountain], :soda) == "The soda fountain is down"
