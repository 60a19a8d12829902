// The franchise's dishes, meals and equipment, as tables that can be sorted.
import fields
import extra/data_table { Table, column }
import ../franchise/kitchen { Machine }
import ../franchise/menu { Dish, Meal }
import ../words { capitalized, dish_names, stock_names }

data DishRow {
  name: Text,
  needs: Text,
  home: Text,
  backups: Text,
  price: Int,
  orders: Int,
  portions: Int,
}

data MealRow { name: Text, parts: Text, price: Int, orders: Int }
data MachineRow { name: Text, station: Text, place: Text, rating: Int }

DishRow is fields.Fields
MealRow is fields.Fields
MachineRow is fields.Fields

pub view DishTable() {
  live columns = [
    column("name", "Dish"),
    column("needs", "Ingredients"),
    column("home", "Made on"),
    column("backups", "Backups"),
    column("price", "Price ($)", numeric: true),
    column("orders", "Sold alone", numeric: true),
    column("portions", "Portions with meals", numeric: true),
  ]
  live table = data_table.table(Dish.all.map(dish_row), row => row.name, @columns)

  <Table table={@table} label="Dishes"/>
}

fn dish_row(dish: Dish) -> DishRow {
  backups = dish.backups().map(machine => machine.label)
  DishRow {
    name: dish.label,
    needs: capitalized(stock_names(dish.ingredients())),
    home: dish.home().label,
    backups: if backups.is_empty() { "None" } else { backups.join(", ") },
    price: dish.price,
    orders: dish.orders,
    portions: dish.portions,
  }
}

pub view MealTable() {
  live columns = [
    column("name", "Meal"),
    column("parts", "Made of"),
    column("price", "Price ($)", numeric: true),
    column("orders", "Orders", numeric: true),
  ]
  live table = data_table.table(Meal.all.map(meal_row), row => row.name, @columns)

  <Table table={@table} label="Meals"/>
}

fn meal_row(meal: Meal) -> MealRow {
  parts = capitalized(dish_names([meal.main, meal.side, meal.drink]))
  MealRow { name: meal.label, parts, price: meal.price, orders: meal.orders }
}

pub view MachineTable() {
  live columns = [
    column("name", "Machine"),
    column("station", "Station"),
    column("place", "Kept"),
    column("rating", "Capacity", numeric: true),
  ]
  live table = data_table.table(Machine.all.map(machine_row), row => row.name, @columns)

  <Table table={@table} label="Equipment"/>
}

fn machine_row(machine: Machine) -> MachineRow {
  needs = machine.supply.map(item => ", and needs {item.label}") else ""
  place = if machine.is_spare() { "In the storeroom{needs}" } else { "On the line" }
  MachineRow { name: machine.label, station: machine.station.label, place, rating: machine.rating }
}
