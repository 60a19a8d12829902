import random
import test_tabs { BrowserTab, css, open_tab, wait }
import ./views/helpers {
  clicking, essentials, failures, heater, set_minutes, store_text, stored_text, unchecked,
}

with test_tabs

// None of these can shut the doors except by being essential, so the sign is easy to predict.
table Mark  | title: Str      | label: Str {
  hot_water | "Hot water"     | "Hot water failed"
  drains    | "Drains"        | "Drains failed"
  shakes    | "Shake machine" | "Shake machine failed"
  oven      | "Oven"          | "Oven failed"
  sam       | "Sam"           | "Sam absent"
}

type Move =
  | toggle(Mark)
  | toggle_drains_pass
  | pass_the_rest
  | repair_heater(is_confirmed: Bool)
  | begin_again(is_undone: Bool)
  | try_sample(is_undone: Bool)
  | carry_over
  | answer
  | hurry_repair
  | delay
  | look_around
  | reload
  | damage
  | erase

const moves: List<Move> = [
  :toggle(:hot_water), :toggle(:drains), :toggle(:shakes), :toggle(:sam),
  :repair_heater(true), :repair_heater(false), :begin_again(true), :begin_again(false),
  :toggle_drains_pass, :pass_the_rest, :pass_the_rest, :answer, :delay, :look_around, :reload,
  :damage, :erase, :try_sample(true), :try_sample(false), :hurry_repair, :carry_over, :carry_over,
]

data Model {
  marks: Set<Mark> = Set(),
  passes: Set<Text> = Set(),
  is_lost: Bool = false,
  is_sample: Bool = false,
}

fn Model.unchecked(self) -> List<Text> {
  essentials.filter(name => not @passes.has(name) and not @marks.any(mark => mark.title == name))
}

fn Model.sign(self) -> Text {
  if @marks.has(:hot_water) or @marks.has(:drains) { return "Wait an essential check failed" }
  if @is_lost { return "Wait the checks need redoing" }
  if @passes.size < 6 { return "Wait the checks aren't finished" }
  if @marks.has(:shakes) or @marks.has(:oven) {
    "Open with a shorter menu"
  } else {
    "Open with the full menu"
  }
}

fn Model.follow(edit self, move: Move) {
  match move {
    :toggle(mark) => {
      if @marks.has(mark) { @marks.swap_remove(mark) } else { @marks.add(mark) }
      @passes.swap_remove(mark.title)
    }
    :toggle_drains_pass => {
      if @passes.has("Drains") { @passes.swap_remove("Drains") } else { @passes.add("Drains") }
      @marks.swap_remove(:drains)
    }
    :pass_the_rest => for name in @unchecked() { @passes.add(name) }
    :repair_heater(true) => {
      @marks.swap_remove(:hot_water)
      @passes.add("Hot water")
    }
    :repair_heater(false) => {
      @marks.add(:hot_water)
      @passes.swap_remove("Hot water")
    }
    :begin_again(false) => self = Model {}
    :try_sample(true) => @marks.add(:sam)
    :try_sample(false) => self = Model {
      marks: Set.of([Mark.hot_water, :oven]),
      passes: Set.of(essentials[1..]),
      is_sample: true,
    }
    :carry_over => if not @is_lost { @passes = Set() }
    :damage | :erase => self = Model { is_lost: true }
    else => {}
  }
}

// Each move starts and ends on the checklist.
fn make(tab: BrowserTab, move: Move) {
  match move {
    :toggle(mark) => tab.click(mark.label)
    :toggle_drains_pass => tab.click("Drains passed")
    :pass_the_rest => for name in unchecked(tab) { tab.click("{name} passed") }
    :repair_heater(is_confirmed) => {
      if not tab.is_checked("Hot water failed") { tab.click("Hot water failed") }
      tab.click("Decision")
      tab.click("Mark done: {heater}")
      tab.click(if is_confirmed { "It passes" } else { "Not yet" })
    }
    :begin_again(is_undone) => {
      tab.click("Start over")
      if is_undone and tab.is_visible("Undo") { tab.click("Undo") }
      wait(12s)  // The offer to undo runs out.
    }
    :try_sample(is_undone) => {
      // Now there's a report to replace.
      if not tab.is_checked("Sam absent") { tab.click("Sam absent") }
      clicking(tab, ["No hot water", "Replace it"])
      if is_undone { tab.click("Undo") }
      wait(12s)
    }
    :carry_over => {
      tab.click("Open 5 minutes later")  // Now there's a report to make a year old.
      text = stored_text(tab) else panic("the time was saved")
      store_text(tab, text.replace(`"began_at":"2027`, `"began_at":"2026`))
      if tab.is_visible("Same as last time") { tab.click("Same as last time") }
      wait(12s)
    }
    :answer => {
      tab.click("Next: Follow-ups")
      if tab.is_visible(css(".current")) { tab.click(css(".current .primary")) }
    }
    :hurry_repair => {
      tab.click("Decision")
      if tab.texts(css(".job h3")).first() is some(job) {
        set_minutes(tab, job, "1")
        tab.click("Under way: {job}")
        wait(1m)  // Now it's due.
      }
    }
    :delay => tab.click("Open 5 minutes later")
    :look_around => clicking(tab, ["Rules", "Decision", "Copy a summary"])
    :reload => tab.reload()
    :damage => store_text(tab, "oops")
    :erase => {
      tab.click("Open 5 minutes later")  // Now there's a report to erase.
      store_text(tab, none)
    }
  }

  if tab.count(css(".checklist")) == 0 { tab.click("Checks") }
}

// Loading a page is slow, so this has a few long sessions in place of many generated ones.
test "after each random move in two tabs, both signs agree with a plain list of marks" {
  set_time_limit(120s)
  var rng = random.new(each(0..6))
  (first, second) = (open_tab("/"), open_tab("/"))
  var model = Model {}
  for _ in 0..60 {
    move = moves[rng.below(moves.size)]
    make(if rng.below(2) == 0 { first } else { second }, move)
    model.follow(move)
    marked = Set.of(model.marks.keys().map(mark => "{mark.title}"))
    for tab in [first, second] {
      expect tab.texts(css(".sign")) == [model.sign()]
      expect Set.of(failures(tab)) == marked
      expect unchecked(tab) == model.unchecked()
      expect tab.is_visible(css(".hanger .sample", text: "Sample")) == model.is_sample
    }
  }
}
