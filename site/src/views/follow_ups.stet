// The second step, which asks one question at a time and keeps the answers in view.
import icons { Icon }
import ../morning
import ../rules/questions { Question }
import ./answers { AnswerForm }
import ./prompts { answer_text, prompt, reason }

pub view FollowUps() {
  var reopened: Question? = none
  live current: Question? = if @reopened is some(chosen) and morning.questions.has(chosen) {
    chosen
  } else {
    morning.unanswered.first()
  }

  fn move_on() {
    @reopened = none
    Window.focus(if morning.unanswered.is_empty() { "next" } else { "question" })
  }

  <div class="stack">
    <hgroup>
      <h2>"What do you have to work with?"</h2>
      <p>
        if morning.questions.is_empty() {
          "There's nothing to ask. No spare, stock or training would change this morning."
        } else {
          "The plan counts on a spare, stock in doubt or a trained person only once you confirm it."
        }
      </p>
    </hgroup>
    <ol class="bare">
      for question in morning.questions key prompt(question) {
        if @current == question {
          <li class="current">
            <hgroup>
              <h3 id="question" tabindex="-1">{prompt(question)}</h3>
              <p class="reason">{reason(question, morning.report)}</p>
            </hgroup>
            // If another tab begins a new report, the old one's ticks go with it.
            <AnswerForm key={morning.began_at} question={question} on.answer={move_on()}/>
          </li>
        } else {
          <Folded
            question={question}
            on.open={
              @reopened = question
              Window.focus("question")
            }
          />
        }
      }
    </ol>
  </div>
}

view Folded(question: Question, on.open) {
  is_answered = question.is_answered(morning.report)
  verb = if is_answered { "Change" } else { "Answer" }

  <li class="folded" class.answered={is_answered}>
    <span class="mark">
      <Icon name={if is_answered { icons.circle_check } else { icons.circle_dashed }}/>
    </span>
    <div>
      <span>{prompt(question)}</span>
      if is_answered {
        <b class="answer">{answer_text(question, morning.report)}</b>
      }
    </div>
    <button class="ghost small" aria-label="{verb}: {prompt(question)}" on.click={on.open()}>
      {verb}
    </button>
  </li>
}
