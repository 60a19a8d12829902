// The sample franchise's rules for a day when something is missing.
import ./kitchen { Stock }
import ./menu { Course }

// The doors stay shut unless the menu can earn this much of the usual sales.
pub const least_percent = 50

// A meal costs this many dollars less for each part that's replaced.
pub const swap_discount = 1

// The packaged item that may take the place of a meal's lost part. Nothing replaces a main.
pub table stand_in(course: Course) -> Stock? {
  :side           => :chips
  :drink          => :bottles
  :main or :sweet => none
}
