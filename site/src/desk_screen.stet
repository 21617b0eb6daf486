// The rider's morning: the flow, the supply and the season.
import calls
import widgets/toasts
import ../../src/seasons { Desk }
import ./layout { Field, Shell }
import ./question_views { QuestionLinks }
import ./season_forms { FirstSeason, SeasonCard }
import ./wording
import ../../src/questions

view DeskScreen() at "/desk" in Shell {
  live desk = await Server.seasons.desk()
  live questions = await Server.questions.list()

  <title>"Rider's desk"</title>
  <main class="flow">
    <header><h1>"Rider's desk"</h1></header>
    if @desk is some(desk) {
      <QuestionLinks
        title="Growers are asking"
        questions={@questions.filter(it => it.answer is none)}
      />
      <div class="columns">
        <FlowCard desk={desk}/>
        <SupplyCard supply={desk.supply}/>
        <SeasonCard desk={desk}/>
      </div>
    } else {
      <FirstSeason/>
    }
  </main>
}

view FlowCard(desk: Desk) {
  <section class="card stack">
    <hgroup>
      <h2>"Flow at the headgate"</h2><p>"A reading holds from now until your next."</p>
    </hgroup>
    <form
      on.submit={
        await Server.seasons.post_flow(form)
        form.reset()
        toasts.show("The reading is posted.", kind: :success)
      }
    >
      <Field label="Flow, in cfs" name="flow" inputmode="decimal" required autocomplete="off"/>
      <button class="primary">"Post the reading"</button>
    </form>
    if desk.latest_readings.is_empty() {
      <p class="alert warning">"No gate can open until you've posted a flow."</p>
    } else {
      <ul class="list readings" aria-label="Latest readings">
        for reading in desk.latest_readings {
          <li>
            <div>{wording.date_and_time(reading.at)}<small>{reading.posted_by}</small></div>
            <b>"{reading.flow} cfs"</b>
          </li>
        }
      </ul>
    }
  </section>
}

view SupplyCard(supply: Int) {
  live decision = calls.deciding_on(supply)

  <section class="card stack">
    <hgroup>
      <h2>"Supply: {supply.with_commas()} acre-feet"</h2>
      <p>"A change moves only what's still unshared. Past deliveries stay as they are."</p>
    </hgroup>
    <form
      on.submit={
        await Server.seasons.set_supply(@decision.seen, form)
        form.reset()
        toasts.show("The new supply is on the board.", kind: :success)
      }
    >
      <Field
        label="New supply, in acre-feet"
        name="supply"
        inputmode="numeric"
        required
        autocomplete="off"
      />
      <Field
        label="Why it has changed"
        name="reason"
        hint="Everyone sees this on the board."
        required
        autocomplete="off"
      />
      <button>"Change the supply"</button>
    </form>
  </section>
}
