// One finished turn: what became of its water, and each correction that's been made to it.
import ../../share/units
import ../../share/units { Miles }
import ../../share/water
import ../../src/turns { LoggedCorrection, TurnPage, Version }
import ./correction_forms { CorrectTurn }
import ./late_report { LateReport }
import ./layout { Shell }
import ./question_views { Conversation }
import ./sums { Sum }
import ./wording
import ../../src/questions

view TurnScreen(id: Text) at "/turns/{id}" in Shell {
  live shown = await Server.turns.one(id)
  live questions = await Server.questions.list()
  live turn = @shown.turn
  live opened = units.minute_of(@turn.version.details.opened)
  var is_correcting = false

  <title>"A turn at {@turn.farm}"</title>
  <main class="flow narrow">
    <header>
      <hgroup>
        <h1>{@turn.farm}</h1>
        <p>{times(@turn.version)}</p>
        <LateReport what="opening" reported={@shown.opening_reported} seen_from={@opened}/>
        <LateReport what="closing" reported={@shown.closing_reported} seen_from={@opened}/>
      </hgroup>
      if @shown.may_correct {
        <button on.click={@is_correcting = true}>"Correct it"</button>
      }
    </header>
    if @turn.remark is :struck {
      <p class="alert warning">"This turn was struck out, and counts for nothing."</p>
    } else {
      <TurnWater page={@shown}/>
    }
    <Conversation
      turn_id={id}
      questions={@questions.filter(it => it.turn_id == id)}
      may_ask={@shown.may_ask}
      may_answer={@shown.may_correct}
    />
    if not @shown.corrections.is_empty() {
      <section class="card stack">
        <h2>"Corrections"</h2>
        <ul class="list corrections">
          for i, correction in @shown.corrections key i {
            next = if i == 0 { none } else { @shown.corrections[i - 1].was }
            <CorrectionRow
              correction={correction}
              miles_after={next?.miles else @turn.version.miles}
            />
          }
        </ul>
      </section>
    }
  </main>
  if @is_correcting {
    <CorrectTurn turn={@turn} farm_miles={@shown.farm_miles} on.close={@is_correcting = false}/>
  }
}

fn times(version: Version) -> Text {
  (opened, closed) =
    (units.minute_of(version.details.opened), units.minute_of(version.details.closed))
  "{wording.date_and_time(opened)} to {wording.when(closed, opened)} ({wording.length(closed - opened)})"
}

view TurnWater(page: TurnPage) {
  live version = page.turn.version
  live had = @version.water
  live passed_on = page.turn.passed_on
  live figures = @had.in_acre_feet(@passed_on)
  live whole = @had.drawn() + @had.caught

  <section class="card stack turn-water">
    <h2>"Where the water went"</h2>
    <div class="meter thick">
      <span class="delivered" style.width="{wording.percent_of(@had.delivered, @whole)}%"></span>
      <span class="lost" style.width="{wording.percent_of(@had.seeped, @whole)}%"></span>
      <span
        class="travel"
        style.width="{wording.percent_of(@had.in_ditch - @passed_on, @whole)}%"
      ></span>
      if @passed_on > 0 {
        <span class="caught" style.width="{wording.percent_of(@passed_on, @whole)}%"></span>
      }
    </div>
    <dl class="sums">
      <Sum label="Reached the gate" swatch="delivered" figure={wording.figure(@figures.delivered)}/>
      <Sum
        label="Seeped away over {@version.miles} miles"
        swatch="lost"
        figure={wording.figure(@figures.seeped)}
      />
      <Sum
        label="Lost to {wording.length(water.travel_minutes(@version.miles))} of travel"
        swatch="travel"
        figure={wording.figure(@figures.left_in_ditch)}
      />
      if page.caught_by is some(farm) {
        <Sum
          label="Caught by {farm}, in the next turn"
          swatch="caught"
          figure={wording.figure(@figures.passed_on)}
        />
      }
      if page.caught_from is some(farm) {
        <Sum
          class="total"
          label="In all, in acre-feet"
          figure={wording.figure(@figures.drawn + @figures.caught)}
        />
        <Sum class="source" label="Left the headgate" figure={wording.figure(@figures.drawn)}/>
        <Sum
          class="source"
          label="Caught from {farm}, before seepage"
          figure={wording.figure(@figures.caught)}
        />
      } else {
        <Sum
          class="total"
          label="Left the headgate, in acre-feet"
          figure={wording.figure(@figures.drawn)}
        />
      }
    </dl>
    <p class="notice">
      "Opened by {page.opened_by}, and closed by {page.closed_by}. "
      if @version.details.flow is some(flow) {
        "Measured at the rider's figure of {flow} cfs."
      } else {
        "Measured by the posted readings."
      }
      if page.has_run_dry {
        " The supply ran out during this turn, so it can hold no more."
      }
    </p>
  </section>
}

view CorrectionRow(correction: LoggedCorrection, miles_after: Miles) {
  <li>
    <div>
      {correction.reason}
      <small>"{correction.by}, {wording.date_and_time(correction.at)}"</small>
      if correction.knock_on_from is some(farm) {
        <small>"A change to a turn at {farm} changed what this one caught."</small>
      }
      <small>"Before: {as_it_was(correction, miles_after)}."</small>
    </div>
  </li>
}

// It gives the distance only if the correction changed that.
fn as_it_was(correction: LoggedCorrection, miles_after: Miles) -> Text {
  was = correction.was else return "it wasn't in the log"
  distance = if was.miles == miles_after { "" } else { ", at {was.miles} miles" }
  if was.details.is_struck { return "it was struck out{distance}" }
  "{times(was)}{distance}, with {wording.volume(was.water.delivered)} delivered"
}
