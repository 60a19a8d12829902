// The last step, which gives the decision and all that goes with it.
import ../morning
import ../timings { has_timeline }
import ./floor { Floor }
import ./forecast { Forecast }
import ./huddle { Huddle }
import ./menu_board { MenuBoard }
import ./repair_list { RepairList }
import ./verdict { Verdict }

pub view DecisionStep(on.resume) {
  <div class="decision-step">
    if not morning.unanswered.is_empty() {
      <div class="notice">
        <p>
          "With {morning.unanswered.size.with_noun("follow-up", "follow-ups")} still to answer, "
          "this counts only on what you've confirmed."
        </p>
        <button on.click={on.resume()}>"Answer now"</button>
      </div>
    }
    <Verdict plan={morning.plan}/>
    if has_timeline(morning.report) { <Forecast/> }
    <div class="work">
      <div class="jobs">
        if not morning.report.failed.is_empty() { <RepairList report={morning.report}/> }
        <Huddle/>
      </div>
      <div class="kitchen"><Floor lineup={morning.plan.lineup}/></div>
    </div>
    <MenuBoard plan={morning.plan}/>
  </div>
}
