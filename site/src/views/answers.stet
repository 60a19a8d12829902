// A form for each kind of follow-up. Nothing reaches the report until its form is sent.
import ../franchise/checks { Check }
import ../franchise/kitchen { Machine, Person, Station, Stock }
import ../morning
import ../rules/questions { Question, absent_candidates, candidates, stock_behind }
import ../rules/report { Portions }
import ../words { capitalized }

pub view AnswerForm(question: Question, on.answer) {
  match question {
    :stock(check) => <StockForm check={check} on.answer={on.answer()}/>
    :training(station) => <TrainingForm
      station={station}
      people={candidates(morning.report, station)}
      on.answer={on.answer()}
    />
    :call_in(station) => <TrainingForm
      station={station}
      people={absent_candidates(morning.report, station)}
      on.answer={on.answer()}
    />
    :spare(machine) => <SpareForm machine={machine} on.answer={on.answer()}/>
    :reserve(item) => <ReserveForm item={item} on.answer={on.answer()}/>
  }
}

view StockForm(check: Check, on.answer) {
  var ticks = Map.of(stock_behind(check), item => (item, morning.report.has(item)))

  <form
    on.submit={
      morning.record(:stock(@ticks))
      on.answer()
    }
  >
    <div class="choices">
      for item in stock_behind(check) {
        <label><input type="checkbox" checked={edit @ticks[item]}/>{capitalized(item.label)}</label>
      }
    </div>
    <div class="row">
      <button class="primary">
        if @ticks.values().has(true) { "We have these" } else { "We have none of these" }
      </button>
      <button
        type="button"
        class="ghost"
        on.click={@ticks = Map.of(stock_behind(check), item => (item, true))}
      >
        "Tick all"
      </button>
    </div>
  </form>
}

view TrainingForm(station: Station, people: [Person], on.answer) {
  var ticks = Map.of(
    Person.all,
    person => (
      person,
      morning.report.training.get((person, station)) else person.on_file.has(station),
    ),
  )
  live answers = Map.of(people, person => (person, @ticks[person]))

  <form
    on.submit={
      morning.record(:training(station, @answers))
      on.answer()
    }
  >
    <div class="choices">
      for person in people {
        <label>
          <input
            type="checkbox"
            aria-label="{person.label} is trained"
            checked={edit @ticks[person]}
          />
          <span>
            {person.label}
            <small>
              if person.on_file.has(station) {
                "Training is on file"
              } else {
                "Works {person.station.label}"
              }
            </small>
          </span>
        </label>
      }
    </div>
    <div class="row">
      <button class="primary">
        if @answers.values().has(true) { "Confirm training" } else { "Nobody is trained" }
      </button>
    </div>
  </form>
}

view SpareForm(machine: Machine, on.answer) {
  var typed: Portions? = if morning.report.spares.get(machine) is some(stated) and stated > 0 {
    stated
  } else {
    machine.rating
  }

  live is_valid = @typed is some(portions) and 1 <= portions <= machine.rating

  fn answer(portions: Portions) {
    morning.record(:spare(machine, portions))
    on.answer()
  }

  <form on.submit={if @is_valid and @typed is some(portions) { answer(portions) }}>
    <label class="capacity">
      "Portions an hour that it can take today"
      <input inputmode="numeric" aria-describedby="rating" value={edit @typed}/>
    </label>
    <small id="rating" class={if @is_valid { "muted" } else { "danger" }}>
      if @is_valid {
        "It's rated for {machine.rating}. Enter less if it's running slow."
      } else {
        "Enter a whole number from 1 to {machine.rating}."
      }
    </small>
    <div class="row">
      <button class="primary" disabled={not @is_valid}>"Yes, it works"</button>
      <button type="button" on.click={answer(0)}>"No, we can't"</button>
    </div>
  </form>
}

view ReserveForm(item: Stock, on.answer) {
  fn answer(is_in_stock: Bool) {
    morning.record(:stock(Map.of_pairs([(item, is_in_stock)])))
    on.answer()
  }

  <div class="row">
    <button class="primary" on.click={answer(true)}>"Yes, we do"</button>
    <button on.click={answer(false)}>"No, we're out"</button>
  </div>
}
