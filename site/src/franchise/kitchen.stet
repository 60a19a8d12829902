// The sample franchise's stations, crew, stock and equipment.
import ./checks { Check }

pub table Station | label: Str {
  fry             | "Fry"
  grill           | "Grill"
  salads          | "Salads"
  drinks          | "Drinks"
  counter         | "Counter"
}

// Everyone is trained for their usual station. `on_file` lists the others that the training file
// gives them, which count only once the shift lead has confirmed them.
pub table Person | label: Str | check: Check | station: Station | on_file: List<Station> {
  marco          | "Marco"    | :marco       | :fry             | [:grill]
  dana           | "Dana"     | :dana        | :grill           | [:counter]
  priya          | "Priya"    | :priya       | :salads          | [:fry]
  theo           | "Theo"     | :theo        | :drinks          | [:counter]
  june           | "June"     | :june        | :counter         | [:drinks]
  sam            | "Sam"      | :sam         | :counter         | [:salads]
}

// `check` is the check that vouches for an item. One with no check is a reserve in the storeroom.
pub table Stock   | label: Str        | check: Check? {
  cut_potatoes    | "cut potatoes"    | :freezer
  sweet_potatoes  | "sweet potatoes"  | :freezer
  battered_onions | "battered onions" | :freezer
  veggie_patties  | "veggie patties"  | :freezer
  pastry          | "pastry"          | :freezer
  chicken         | "chicken breast"  | :delivery
  wings           | "chicken wings"   | :delivery
  beef            | "beef patties"    | :delivery
  buns            | "buns"            | :delivery
  lettuce         | "lettuce"         | :delivery
  syrup           | "drink syrup"     | :delivery
  cheese          | "cheese"          | :prep
  macaroni        | "cooked macaroni" | :prep
  slaw_mix        | "slaw mix"        | :prep
  shake_mix       | "shake mix"       | :prep
  oil             | "spare fryer oil" | none
  ice             | "bagged ice"      | none
  chips           | "kettle chips"    | none
  bottles         | "bottled tea"     | none
}

// `rating` is the most portions that a machine may be given in an hour. One with no check is a
// spare in the storeroom, which may need a `supply` before it can run.
pub table Machine | label: Str         | station: Station | rating: Int | check: Check?  | supply: Stock? {
  fryer_1         | "Fryer 1"          | :fry             | 110         | :fryer_1       | none
  fryer_2         | "Fryer 2"          | :fry             | 80          | :fryer_2       | none
  spare_fryer     | "Countertop fryer" | :fry             | 60          | none           | :oil
  flat_top        | "Flat-top"         | :grill           | 70          | :flat_top      | none
  oven            | "Oven"             | :grill           | 40          | :oven          | none
  press           | "Panini press"     | :grill           | 35          | none           | none
  cold_table      | "Cold table"       | :salads          | 45          | :cold_table    | none
  ice_well        | "Ice well"         | :salads          | 25          | none           | :ice
  fountain        | "Soda fountain"    | :drinks          | 140         | :fountain      | none
  shake_machine   | "Shake machine"    | :drinks          | 35          | :shake_machine | none
  blender         | "Blender"          | :drinks          | 15          | none           | none
}

pub fn Machine.is_spare(self) -> Bool { @check is none }

// Calling the roll for one person never marks another absent.
claim every person: Person { person.check.name == person.name }

// Each equipment check stops the machine that it names, and no other.
claim every check: Check {
  every machine: Machine { (machine.check == check) == (machine.name == check.name) }
}

// No check can fail and be ignored: it shuts the doors, or takes away what it vouched for.
claim every check: Check {
  match check.area {
    :safety => check.is_essential
    :equipment => any machine: Machine { machine.check == check }
    :stock => any item: Stock { item.check == check }
    :crew => any person: Person { person.check == check }
  }
}
