// The sample franchise's rules, so that a shift lead can check any answer by hand.
import ../franchise/checks { essential_checks }
import ../franchise/policy { least_percent, swap_discount }
import ../words { listed }
import ./rule_tables { DishTable, MachineTable, MealTable }

pub view Rulebook() {
  <div class="rulebook">
    <hgroup>
      <h2>"Copper Hen's rules"</h2>
      <p>
        "The franchise and its figures are made up. Orders and portions are for an hour of the lunch rush."
      </p>
    </hgroup>
    <Policies/>
    <section id="dish-rules"><h3>"Dishes"</h3><DishTable/></section>
    <section id="meal-rules"><h3>"Meals"</h3><MealTable/></section>
    <section id="machine-rules"><h3>"Equipment"</h3><MachineTable/></section>
  </div>
}

view Policies() {
  essentials = essential_checks.map(check => check.label.lower_ascii())

  <dl>
    <Policy title="Safety comes first">
      "The doors stay closed until you have passed every essential check. Those are {listed(essentials)}."
    </Policy>
    <Policy title="A dish needs three things">
      "It needs its ingredients, a working machine, and a trained person at that machine's station. Nobody covers two stations."
    </Policy>
    <Policy title="Backups have limits">
      "A dish moves to a backup only if all its portions fit. The room goes to whatever sells the most, even if a machine has to give up its own dishes."
    </Policy>
    <Policy title="Meals can bend">
      "Kettle chips can replace a side, and bottled tea a drink, for ${swap_discount} less each. A meal that loses its main is off."
    </Policy>
    <Policy title="Opening has to be worth it">
      "It takes someone at the counter, and a menu that can earn {least_percent}% of usual sales."
    </Policy>
    <Policy title="Estimates are cautious">
      "A question that's unanswered counts as a no. A guest whose order is off the menu is counted as buying nothing."
    </Policy>
  </dl>
}

view Policy(title: Str, children: view()) {
  <div><dt>{title}</dt><dd>children()</dd></div>
}
