// What the sample franchise does about each failed check, and how long that usually takes.
import ./checks { Check }

pub const most_minutes = 720

pub type Minutes = Int where 1 <= it <= most_minutes
pub data Fix { job: Text, minutes: Minutes }

pub fn fix_for(check: Check) -> Fix {
  (job, minutes) = job_and_minutes(check)
  Fix { job, minutes }
}

table job_and_minutes(check: Check) -> (Str, Minutes) {
  :hot_water     => ("Get the water heater running", 45)
  :walk_in       => ("Repair the walk-in and replace what spoiled", 180)
  :hood          => ("Have the hood and fire system serviced", 120)
  :pests         => ("Have pest control clear the kitchen", 240)
  :drains        => ("Have the drain cleared", 90)
  :hazards       => ("Leave the building until it's made safe", 120)
  :fryer_1       => ("Repair Fryer 1", 60)
  :fryer_2       => ("Repair Fryer 2", 60)
  :flat_top      => ("Repair the flat-top", 35)
  :oven          => ("Repair the oven", 75)
  :cold_table    => ("Chill the cold table", 45)
  :fountain      => ("Get the soda fountain pouring", 15)
  :shake_machine => ("Restart the shake machine", 90)
  :freezer       => ("Replace the frozen stock", 120)
  :delivery      => ("Make up the delivery from another store", 35)
  :prep          => ("Replace the dairy and prep", 30)
  :marco         => ("Call Marco in", 50)
  :dana          => ("Call Dana in", 50)
  :priya         => ("Call Priya in", 50)
  :theo          => ("Call Theo in", 50)
  :june          => ("Call June in", 50)
  :sam           => ("Call Sam in", 50)
}
