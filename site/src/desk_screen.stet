// The rider's morning: the flow, the supply and the season.
import widgets/toasts
import ../../src/questions
import ../../src/seasons { Desk }
import ./layout { Field, Shell }
import ./question_views { QuestionLinks }
import ./season_forms { FirstSeason, SeasonCard }
import ./supply_card { SupplyCard }
import ./wording

view DeskScreen() at "/desk" in Shell {
  live desk = await Server.seasons.desk()
  live questions = await Server.questions.list()

  <title>"Rider's desk"</title>
  <main class="flow">
    <header><h1>"Rider's desk"</h1></header>
    if @desk is some(desk) {
      <QuestionLinks
        title="Growers are asking"
        questions={@questions.filter(it => it.answer is none)}
      />
      <div class="columns">
        <FlowCard desk={desk}/>
        <SupplyCard desk={desk}/>
        <SeasonCard desk={desk}/>
      </div>
    } else {
      <FirstSeason/>
    }
  </main>
}

view FlowCard(desk: Desk) {
  <section class="card stack">
    <hgroup>
      <h2>"Flow at the headgate"</h2><p>"A reading holds from now until your next."</p>
    </hgroup>
    <form
      on.submit={
        await Server.seasons.post_flow(form)
        form.reset()
        toasts.show("The reading is posted.", kind: :success)
      }
    >
      <Field label="Flow, in cfs" name="flow" inputmode="decimal" required autocomplete="off"/>
      <button class="primary">"Post the reading"</button>
    </form>
    if desk.latest_readings.is_empty() {
      <p class="alert warning">"No gate can open until you've posted a flow."</p>
    } else {
      <ul class="list readings" aria-label="Latest readings">
        for reading in desk.latest_readings {
          <li>
            <div>{wording.date_and_time(reading.at)}<small>{reading.posted_by}</small></div>
            <b>"{reading.flow} cfs"</b>
          </li>
        }
      </ul>
    }
  </section>
}
