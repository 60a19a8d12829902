// The last step, which gives the decision and all that goes with it.
import ../morning
import ./floor { Floor }
import ./menu_board { MenuBoard }
import ./verdict { Verdict }

pub view Outcome(on.resume) {
  <div class="outcome">
    if not morning.unanswered.is_empty() {
      <div class="notice">
        <p>
          "With {morning.unanswered.size.with_noun("follow-up", "follow-ups")} still to answer, "
          "this counts only on what you've confirmed."
        </p>
        <button on.click={on.resume()}>"Answer now"</button>
      </div>
    }
    <Verdict plan={morning.plan}/>
    <Floor lineup={morning.plan.lineup}/>
    <MenuBoard plan={morning.plan}/>
  </div>
}
