// The sample franchise's opening checklist.

pub table Area | title: Str {
  safety       | "Safety"
  equipment    | "Equipment"
  stock        | "Stock"
  crew         | "Crew"
}

pub table Check | area: Area | is_essential: Bool | label: Str       | failure: Str {
  hot_water     | :safety    | true               | "Hot water"      | "There's no hot water"
  walk_in       | :safety    | true               | "Walk-in cooler" | "The walk-in is too warm"
  hood          | :safety    | true               | "Hood system"    | "The hood is out"
  pests         | :safety    | true               | "Pest check"     | "There are signs of pests"
  drains        | :safety    | true               | "Drains"         | "A drain is backing up"
  hazards       | :safety    | true               | "Other hazards"  | "A hazard was found"
  fryer_1       | :equipment | false              | "Fryer 1"        | "Fryer 1 is cold"
  fryer_2       | :equipment | false              | "Fryer 2"        | "Fryer 2 is cold"
  flat_top      | :equipment | false              | "Flat-top"       | "The flat-top is cold"
  oven          | :equipment | false              | "Oven"           | "The oven won't heat"
  cold_table    | :equipment | false              | "Cold table"     | "The cold table is warm"
  fountain      | :equipment | false              | "Soda fountain"  | "The soda fountain won't pour"
  shake_machine | :equipment | false              | "Shake machine"  | "The shake machine is down"
  freezer       | :stock     | false              | "Frozen stock"   | "Frozen stock is short or thawed"
  delivery      | :stock     | false              | "Daily delivery" | "Delivered stock is short or spoiled"
  prep          | :stock     | false              | "Dairy and prep" | "Dairy or prep is short or out of date"
  marco         | :crew      | false              | "Marco"          | "Marco is absent"
  dana          | :crew      | false              | "Dana"           | "Dana is absent"
  priya         | :crew      | false              | "Priya"          | "Priya is absent"
  theo          | :crew      | false              | "Theo"           | "Theo is absent"
  june          | :crew      | false              | "June"           | "June is absent"
  sam           | :crew      | false              | "Sam"            | "Sam is absent"
}

pub const essential_checks = Check.all.filter(check => check.is_essential)
