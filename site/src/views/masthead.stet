// The page's title, the opening time, and word of a report that's carried over, isn't saved or
// can't be trusted.
import icons { Icon }
import ../explanations { old_warning }
import ../local_time { time_of_day }
import ../morning
import ../saving
import ../timings { begun_text }

pub view Masthead(on.restart) {
  <header>
    <span class="logo"><Icon name={icons.drumstick}/></span>
    <hgroup><h1>"Can We Open Today?"</h1><p>"Copper Hen, a made-up franchise"</p></hgroup>
    <label class="opening-time">
      "Opening time"
      <input
        type="time"
        value={time_of_day(morning.schedule.opens_at)}
        on.change={morning.open_at(value)}
      />
    </label>
    <Countdown/>
    <StartButton class="ghost" on.restart={on.restart()}>"Start over"</StartButton>
  </header>
  if not saving.is_saved {
    <div class="notice unsaved" role="alert">
      <p>
        <strong>"This report isn't saved."</strong>
        " The browser's storage is full or turned off. Carry on in this tab, and don't close or "
        "reload it."
      </p>
    </div>
  }
  if morning.carried_from is not none {
    <p class="carried">
      {begun_text(morning.began_at, morning.carried_from)}
      if morning.report.is_current() {
        " Stock has to be confirmed again. Change any mark or answer that's different today."
      }
    </p>
  }
  if not morning.report.is_current() {
    <div class="notice" role="alert">
      if morning.report.is_lost {
        <div>
          <p>"The saved report couldn't be read."</p>
          <small>"It was damaged or erased, or the browser refused a change to it."</small>
        </div>
      } else {
        <p>{old_warning}</p>
      }
      <div class="row">
        <StartButton on.restart={on.restart()}>"Start today's checks"</StartButton>
        if morning.can_carry_over { <CarryButton on.restart={on.restart()}/> }
      </div>
    </div>
  }
}

view StartButton(children: view(), on.restart, ...button) {
  <button
    on.click={
      morning.start_over([])
      on.restart()
    }
    ...
  >
    children()
  </button>
}

view CarryButton(on.restart) {
  <button
    on.click={
      morning.carry_over()
      on.restart()
    }
  >
    "Same as last time"
  </button>
}

view Countdown() {
  <div class="countdown">
    <button
      class="ghost icon"
      aria-label="Open 5 minutes earlier"
      data-tip="Open 5 minutes earlier"
      on.click={morning.record(:delay(-5m))}
    >
      <Icon name={icons.minus}/>
    </button>
    <span role="timer" class.late={morning.minutes_left <= 0}>
      {time_left(morning.minutes_left)}
    </span>
    <button
      class="ghost icon"
      aria-label="Open 5 minutes later"
      data-tip="Open 5 minutes later"
      on.click={morning.record(:delay(5m))}
    >
      <Icon name={icons.plus}/>
    </button>
  </div>
}

fn time_left(minutes: Int) -> Text {
  if minutes > 0 { "{minutes} min to opening" } else { "Past opening time" }
}
