// The rider's morning: the flow, the supply and the season.
import calls
import calls { CallError, Seen }
import widgets/toasts
import ../../src/seasons { Desk }
import ./layout { Field, Shell }
import ./question_views { QuestionLinks }
import ./season_forms { FirstSeason, SeasonCard }
import ./wording
import ../../src/questions

view DeskScreen() at "/desk" in Shell {
  live desk = await Server.seasons.desk()
  live questions = await Server.questions.list()

  <title>"Rider's desk"</title>
  <main class="flow">
    <header><h1>"Rider's desk"</h1></header>
    if @desk is some(desk) {
      <QuestionLinks
        title="Growers are asking"
        questions={@questions.filter(it => it.answer is none)}
      />
      <div class="columns">
        <FlowCard desk={desk}/>
        <SupplyCard desk={desk}/>
        <SeasonCard desk={desk}/>
      </div>
    } else {
      <FirstSeason/>
    }
  </main>
}

view FlowCard(desk: Desk) {
  <section class="card stack">
    <hgroup>
      <h2>"Flow at the headgate"</h2><p>"A reading holds from now until your next."</p>
    </hgroup>
    <form
      on.submit={
        await Server.seasons.post_flow(form)
        form.reset()
        toasts.show("The reading is posted.", kind: :success)
      }
    >
      <Field label="Flow, in cfs" name="flow" inputmode="decimal" required autocomplete="off"/>
      <button class="primary">"Post the reading"</button>
    </form>
    if desk.latest_readings.is_empty() {
      <p class="alert warning">"No gate can open until you've posted a flow."</p>
    } else {
      <ul class="list readings" aria-label="Latest readings">
        for reading in desk.latest_readings {
          <li>
            <div>{wording.date_and_time(reading.at)}<small>{reading.posted_by}</small></div>
            <b>"{reading.flow} cfs"</b>
          </li>
        }
      </ul>
    }
  </section>
}

view SupplyCard(desk: Desk) {
  var begun_in: Int? = none
  live season = @begun_in else desk.season_number

  <section class="card stack">
    <hgroup>
      <h2>"Supply: {desk.supply.with_commas()} acre-feet"</h2>
      <p>"A change moves only what's still unshared. Past deliveries stay as they are."</p>
    </hgroup>
    // The form starts over in a new season, unless he has begun to type in it.
    <SupplyForm
      key={@season}
      season={@season}
      desk={desk}
      on.begin={@begun_in = @season}
      on.done={@begun_in = none}
    />
  </section>
}

// A change is meant for `season`, until the rider is told of a newer one.
view SupplyForm(season: Int, desk: Desk, on.begin, on.done) {
  live decision = calls.deciding_on(desk.supply)
  var told_of: Desk? = none

  fn note_what_he_is_told(refusal: CallError, meant_for: Int) {
    if refusal.code is not some("new_season" | "changed_elsewhere") { return }
    latest = await Server.seasons.desk()
    if refusal.code == "new_season" or latest?.season_number == meant_for { @told_of = latest }
  }

  // The key stops the page from putting his typing back in another season, as after a reload.
  <form
    key={season}
    on.input={on.begin()}
    on.submit={
      meant_for = @told_of?.season_number else season
      seen = if season == desk.season_number {
        @decision.seen
      } else {
        // allow(unchecked-edit): the decision would stop the call, and not say that the season is new
        Seen.of(@told_of?.supply else desk.supply)
      }

      await Server.seasons.set_supply(meant_for, seen, form) catch refusal {
        await note_what_he_is_told(refusal, meant_for)
        fail refusal
      }

      form.reset()
      @told_of = none
      toasts.show("The new supply is on the board.", kind: :success)
      await on.done()
    }
  >
    <Field
      label="New supply, in acre-feet"
      name="supply"
      inputmode="numeric"
      required
      autocomplete="off"
    />
    <Field
      label="Why it has changed"
      name="reason"
      hint="Everyone sees this on the board."
      required
      autocomplete="off"
    />
    <button>"Change the supply"</button>
  </form>
}
