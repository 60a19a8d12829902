// The decision, its grounds and the figures behind it.
import ../explanations { grounds, headline }
import ../franchise/menu { Dish, Meal }
import ../franchise/policy { least_percent }
import ../rules/plan { Plan }
import ../rules/sales { meal_price, percent_of_usual, usual_sales }
import ./opening_note { OpeningNote }
import ./sign { Sign }

pub view Verdict(plan: Plan) {
  <section class="verdict">
    <Sign plan={plan}/>
    <div class="stack">
      <hgroup><h2>{headline(plan.decision)}</h2><p id="grounds">{grounds(plan)}</p></hgroup>
      <OpeningNote/>
      // While anything but the sales keeps the doors shut, a full bar would look like leave to
      // open.
      if plan.is_open() or plan.decision == :wait(:thin_menu) { <Figures plan={plan}/> }
    </div>
  </section>
}

view Figures(plan: Plan) {
  percent = percent_of_usual(plan.sales)
  meals = Meal.all.count(meal => meal_price(plan.lineup, meal) is not none)

  <ul class="bare figures">
    <li><b>"{plan.lineup.machines.size}"</b>" of {Dish.all.size} dishes"</li>
    <li><b>"{meals}"</b>" of {Meal.all.size} meals"</li>
    <li><b>"${plan.sales.with_commas()}"</b>" of ${usual_sales.with_commas()} an hour"</li>
    <li><b>"{percent}%"</b>" of usual sales"</li>
  </ul>
  <div class="meter" class.shut={not plan.is_open()}>
    <div class="earned" style.width="{percent}%"></div>
    <small style.left="{least_percent}%">"{least_percent}% needed to open"</small>
  </div>
}
