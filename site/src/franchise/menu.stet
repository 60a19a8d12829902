// The sample franchise's menu. Prices are in dollars, and orders are for one hour of the lunch
// rush.
import ./kitchen { Machine, Stock }

pub table Course | title: Str {
  main           | "Mains"
  side           | "Sides"
  drink          | "Drinks"
  sweet          | "Sweets"
}

// `orders` counts a dish that's sold alone, and `portions` adds those that go into meals.
pub table Dish     | label: Str           | course: Course | price: Int | orders: Int | portions: Int {
  crispy_sandwich  | "Crispy sandwich"    | :main          | 8          | 12          | 30
  tenders          | "Tenders"            | :main          | 7          | 8           | 18
  wings            | "Hot wings"          | :main          | 9          | 6           | 14
  cheeseburger     | "Cheeseburger"       | :main          | 8          | 10          | 30
  grilled_sandwich | "Grilled sandwich"   | :main          | 8          | 9           | 9
  veggie_burger    | "Veggie burger"      | :main          | 8          | 3           | 7
  salad            | "Chopped salad"      | :main          | 9          | 8           | 8
  fries            | "Fries"              | :side          | 3          | 18          | 50
  onion_rings      | "Onion rings"        | :side          | 4          | 8           | 22
  sweet_fries      | "Sweet potato fries" | :side          | 4          | 8           | 12
  mac              | "Mac and cheese"     | :side          | 4          | 14          | 14
  coleslaw         | "Coleslaw"           | :side          | 3          | 9           | 19
  soda             | "Soda"               | :drink         | 2          | 25          | 65
  lemonade         | "Lemonade"           | :drink         | 3          | 12          | 26
  vanilla_shake    | "Vanilla shake"      | :drink         | 5          | 7           | 13
  malt_shake       | "Malt shake"         | :drink         | 5          | 9           | 9
  apple_pie        | "Fried apple pie"    | :sweet         | 3          | 12          | 12
  cobbler          | "Peach cobbler"      | :sweet         | 4          | 10          | 10
}

// The machine that usually makes a dish.
pub table Dish.home(self) -> Machine {
  :fries or :onion_rings or :sweet_fries or :apple_pie => :fryer_1
  :crispy_sandwich or :tenders or :wings               => :fryer_2
  :cheeseburger or :grilled_sandwich or :veggie_burger => :flat_top
  :mac or :cobbler                                     => :oven
  :salad or :coleslaw                                  => :cold_table
  :soda or :lemonade                                   => :fountain
  :vanilla_shake or :malt_shake                        => :shake_machine
}

// The machines that a dish may move to, with the franchise's first choice first.
pub table Dish.backups(self) -> List<Machine> {
  :fries or :onion_rings                 => [:fryer_2, :spare_fryer]
  :sweet_fries or :apple_pie             => [:fryer_2, :spare_fryer, :oven]
  :crispy_sandwich                       => [:spare_fryer]
  :tenders or :wings                     => [:spare_fryer, :oven]
  :cheeseburger                          => [:press]
  :grilled_sandwich                      => [:press, :oven]
  :veggie_burger                         => [:oven]
  :salad or :coleslaw                    => [:ice_well]
  :vanilla_shake or :malt_shake          => [:blender]
  :mac or :cobbler or :soda or :lemonade => []
}

pub table Dish.ingredients(self) -> List<Stock> {
  :crispy_sandwich              => [:chicken, :buns]
  :tenders                      => [:chicken]
  :wings                        => [:wings]
  :cheeseburger                 => [:beef, :buns, :cheese]
  :grilled_sandwich             => [:chicken, :buns, :lettuce]
  :veggie_burger                => [:veggie_patties, :buns, :lettuce]
  :salad                        => [:lettuce, :cheese]
  :fries                        => [:cut_potatoes]
  :onion_rings                  => [:battered_onions]
  :sweet_fries                  => [:sweet_potatoes]
  :mac                          => [:macaroni, :cheese]
  :coleslaw                     => [:slaw_mix]
  :soda or :lemonade            => [:syrup]
  :vanilla_shake or :malt_shake => [:shake_mix]
  :apple_pie or :cobbler        => [:pastry]
}

pub table Meal | label: Str      | main: Dish       | side: Dish   | drink: Dish    | price: Int | orders: Int {
  classic      | "Hen Classic"   | :crispy_sandwich | :fries       | :soda          | 12         | 18
  burger       | "Burger Combo"  | :cheeseburger    | :fries       | :soda          | 12         | 14
  tender_box   | "Tender Box"    | :tenders         | :coleslaw    | :lemonade      | 11         | 10
  wing_basket  | "Wing Basket"   | :wings           | :onion_rings | :soda          | 13         | 8
  diner        | "Diner Special" | :cheeseburger    | :onion_rings | :vanilla_shake | 15         | 6
  garden       | "Garden Meal"   | :veggie_burger   | :sweet_fries | :lemonade      | 13         | 4
}

pub fn Meal.includes(self, dish: Dish) -> Bool { dish == @main or dish == @side or dish == @drink }

// The room that a dish takes on a machine covers every meal that it goes into.
claim every dish: Dish {
  dish.portions
    == dish.orders + Meal.all.sum(meal => if meal.includes(dish) { meal.orders } else { 0 })
}

// No dish gets past the rule on ingredients by having none.
claim every dish: Dish { not dish.ingredients().is_empty() }

test "on a usual day, every machine has room for its own dishes" (machine: Machine) {
  own = Dish.all.filter(dish => dish.home() == machine)
  expect own.sum(dish => dish.portions) <= machine.rating
  expect own.is_empty() == machine.is_spare()
}
