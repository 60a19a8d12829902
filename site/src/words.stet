// Small helpers for writing sentences.
import ./franchise/kitchen { Machine, Person, Stock }
import ./franchise/menu { Dish }

// Joins items as in "Ann, Bo and Cy".
pub fn listed(items: [Text], last_joint: Str = "and") -> Text {
  if items.size <= 1 { return items.join("") }
  "{items[..items.size - 1].join(", ")} {last_joint} {items[items.size - 1]}"
}

pub fn capitalized(text: Str) -> Text {
  first = text.first_bytes(1)
  "{first.upper_ascii()}{text[first.size..]}"
}

pub fn dish_names(dishes: [Dish]) -> Text { listed(dishes.map(dish => dish.label.lower_ascii())) }

pub fn stock_names(items: [Stock], last_joint: Str = "and") -> Text {
  listed(items.map(item => "{item.label}"), last_joint: last_joint)
}

pub fn people_names(people: [Person]) -> Text { listed(people.map(person => "{person.label}")) }

// A machine's name as it's written in the middle of a sentence.
pub fn the(machine: Machine) -> Text {
  if machine is :fryer_1 | :fryer_2 { machine.label } else { "the {machine.label.lower_ascii()}" }
}

expect people_names([]) == "" and people_names([:sam]) == "Sam"
expect people_names([:june, :sam, :theo]) == "June, Sam and Theo"
expect capitalized(the(:oven)) == "The oven" and the(:fryer_2) == "Fryer 2"
