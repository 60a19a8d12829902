// The first step, where the shift lead marks what failed.
import icons { Icon }
import widgets/dialog
import ../franchise/checks { Area, Check }
import ../franchise/kitchen { Person }
import ../morning

table Sample   | label: Str                | failed: List<Check> {
  cold_fryer   | "Cold fryer, absent cook" | [:fryer_1, :marco]
  rough_start  | "A rough Monday"          | [:flat_top, :shake_machine, :delivery, :theo]
  no_hot_water | "No hot water"            | [:hot_water, :oven]
}

pub view Checklist() {
  <div class="checklist">
    <hgroup>
      <h2>"How did this morning's checks go?"</h2>
      <p>
        "Mark each essential check passed or failed. The rest count as passed unless you mark them."
      </p>
    </hgroup>
    <Samples/>
    for area in Area.all {
      <fieldset>
        <legend>
          <span class="eyebrow">{area.title}</span>
          if Check.all.all(check => check.area != area or check.is_essential) {
            " "<span class="badge danger">"Essential: each has to pass before you open"</span>
          }
        </legend>
        <div class="tiles">
          for check in Check.all if check.area == area { <Tile check={check}/> }
        </div>
      </fieldset>
    }
  </div>
}

view Samples() {
  <div class="row samples">
    <span class="muted">"Or try a sample:"</span>
    for sample in Sample.all {
      <button class="small" on.click={try_sample(sample)}>{sample.label}</button>
    }
  </div>
}

action try_sample(sample: Sample) {
  skip if running

  if morning.is_blank() or await may_replace_report() { morning.start_over(sample.failed) }
}

fn may_replace_report() -> Bool {
  await dialog.confirm(
    "Replace this report with a sample?",
    detail: "The checks that you've marked and your answers will be erased.",
    accept: "Replace it",
    decline: "Keep it",
    is_destructive: true,
  )
}

view Tile(check: Check) {
  live has_failed = morning.report.failed.has(check)
  live is_unchecked = morning.report.unchecked().has(check)

  (good, bad) = if check.area == :crew { ("Here", "Absent") } else { ("Passed", "Failed") }

  <div class="tile" class.failed={@has_failed} class.unchecked={@is_unchecked}>
    <div class="subject">
      <span class="picture"><Icon name={picture(check)}/></span>
      <span class="words">
        <b>{check.label}</b>
        <small>
          if @has_failed { "Marked {bad.lower_ascii()}" } else { {standard(check)} }
        </small>
        if @is_unchecked { <small class="to-do">"Not checked"</small> }
      </span>
    </div>
    if check.is_essential {
      <PassedBox check={check}/>
    } else if not @has_failed {
      <span class="mark pass"><Icon name={icons.check}/>{good}</span>
    }
    <FailedBox check={check} word={bad}/>
  </div>
}

view PassedBox(check: Check) {
  <label class="mark pass">
    <input
      type="checkbox"
      aria-label="{check.label} passed"
      checked={morning.report.passed.has(check)}
      on.change={morning.set_passed(check, checked)}
    />
    "Passed"
  </label>
}

view FailedBox(check: Check, word: Str) {
  <label class="mark fail">
    <input
      type="checkbox"
      aria-label="{check.label} {word.lower_ascii()}"
      checked={morning.report.failed.has(check)}
      on.change={morning.set_failed(check, checked)}
    />
    {word}
  </label>
}

// What it takes to pass a check.
table standard(check: Check) -> Text {
  :hot_water                  => "100°F at the sinks"
  :walk_in or :cold_table     => "41°F or colder"
  :hood                       => "Running and armed"
  :pests                      => "No signs"
  :drains                     => "Running clear"
  :hazards                    => "No gas or smoke"
  :fryer_1 or :fryer_2        => "Reaches 350°F"
  :flat_top or :oven          => "Reaches 400°F"
  :fountain or :shake_machine => "Pours cold"
  :freezer                    => "Enough, at 0°F"
  :delivery                   => "Complete and fresh"
  :prep                       => "Enough, in date"
  :marco or :dana or :priya or :theo or :june or :sam => usual_station(check)
}

fn usual_station(check: Check) -> Text {
  person = Person.all.first_where(each => each.check == check) else panic("that isn't a roll call")
  "Works {person.station.label}"
}

table picture(check: Check) -> icons.Drawing {
  :hot_water                => icons.droplets
  :walk_in                  => icons.refrigerator
  :hood                     => icons.fire_extinguisher
  :pests                    => icons.rat
  :drains                   => icons.waves
  :hazards                  => icons.triangle_alert
  :fryer_1 or :fryer_2      => icons.cooking_pot
  :flat_top                 => icons.flame
  :oven                     => icons.microwave
  :cold_table               => icons.salad
  :fountain                 => icons.cup_soda
  :shake_machine            => icons.milk
  :freezer                  => icons.snowflake
  :delivery                 => icons.truck
  :prep                     => icons.tags
  :marco or :dana or :priya => icons.chef_hat
  :theo or :june or :sam    => icons.user_round
}
