// Growers' questions about their turns, and the rider's answers.
import ../../src/questions { ShownQuestion }
import ./layout { Field }
import ./wording

// A list whose rows lead to the turns that they're about.
pub view QuestionLinks(title: Str, questions: [ShownQuestion]) {
  if not questions.is_empty() {
    <section class="card stack questions">
      <h2>{title}</h2>
      <ul class="list">
        for question in questions {
          <li>
            <div>
              <a href="/turns/{question.turn_id}">{question.text}</a>
              <small>
                "{question.asker}, {question.farm}, {wording.date_and_time(question.at)}"
              </small>
            </div>
            if question.answer is none {
              <span class="badge warning">"Waiting"</span>
            } else {
              <span class="badge success">"Answered"</span>
            }
          </li>
        }
      </ul>
    </section>
  }
}

// All that has been said about one turn, oldest first, and a form to say more.
pub view Conversation(turn_id: Str, questions: [ShownQuestion], may_ask: Bool, may_answer: Bool) {
  if may_ask or not questions.is_empty() {
    <section class="card stack questions">
      <hgroup>
        <h2>"Questions for the rider"</h2>
        <p>"Only the grower who asks and the rider see these."</p>
      </hgroup>
      for question in questions.reversed() {
        <Exchange question={question} may_answer={may_answer}/>
      }
      if may_ask and questions.all(question => question.answer is not none) {
        <form on.submit={await Server.questions.ask(turn_id, form)}>
          <Field
            label="Is something wrong with this turn?"
            name="text"
            required
            autocomplete="off"
          />
          <button>"Ask the rider"</button>
        </form>
      }
    </section>
  }
}

view Exchange(question: ShownQuestion, may_answer: Bool) {
  <div class="said">
    <small>"{question.asker}, {wording.date_and_time(question.at)}"</small>
    <p>{question.text}</p>
  </div>
  if question.answer is some(answer) {
    <div class="said answer"><small>"The rider's answer"</small><p>{answer}</p></div>
  } else if may_answer {
    <form on.submit={await Server.questions.answer(question.id, form)}>
      <Field label="Your answer" name="text" required autocomplete="off"/>
      <button class="primary">"Answer"</button>
    </form>
  } else {
    <p class="muted">"The rider hasn't answered yet."</p>
  }
}
