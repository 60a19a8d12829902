// Today's menu, with whatever is off it struck through.
import ../explanations { dish_note, meal_note }
import ../franchise/menu { Course, Dish, Meal }
import ../rules/lineup { Lineup }
import ../rules/plan { Plan }
import ../rules/sales { lost_parts, meal_price }

pub view MenuBoard(plan: Plan) {
  <section class="board">
    <h2>
      if plan.is_open() { "Today's menu" } else { "Not on sale: what the kitchen could make" }
    </h2>
    <div class="courses">
      <Meals lineup={plan.lineup}/>
      for course in Course.all { <Dishes lineup={plan.lineup} course={course}/> }
    </div>
  </section>
}

view Meals(lineup: Lineup) {
  <section id="meals">
    <h3>"Meals"</h3>
    <ul class="bare">
      for meal in Meal.all {
        <Item
          name={meal.label}
          price={meal_price(lineup, meal)}
          note={meal_note(lineup, meal)}
          is_changed={not lost_parts(lineup, meal).is_empty()}
        />
      }
    </ul>
  </section>
}

view Dishes(lineup: Lineup, course: Course) {
  <section id="course-{course.name}">
    <h3>{course.title}</h3>
    <ul class="bare">
      for dish in Dish.all if dish.course == course {
        note = dish_note(lineup, dish)
        <Item
          name={dish.label}
          price={if lineup.serves(dish) { dish.price } else { none }}
          note={note}
          is_changed={note is not none}
        />
      }
    </ul>
  </section>
}

view Item(name: Str, price: Int?, note: Text?, is_changed: Bool) {
  <li class.off={price is none} class.changed={is_changed and price is not none}>
    <span class="name">{name}</span>
    <span class="price">
      if price is some(dollars) { "${dollars}" } else { "Off" }
    </span>
    if note is some(text) { <small>{text}</small> }
  </li>
}
