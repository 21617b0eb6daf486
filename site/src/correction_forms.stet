// The rider's forms for correcting a turn, and for adding one that nobody reported.
import editing { Draft }
import router
import widgets/dialog
import ../../share/units { Miles }
import ../../src/corrections { Correctable, TurnDetails }
import ../../src/farms
import ../../src/turns { LoggedTurn }
import ./layout { Field }

pub view CorrectTurn(turn: LoggedTurn, farm_miles: Miles, on.close) {
  var draft = Draft.of(Correctable { details: turn.version.details, miles: turn.version.miles })

  <dialog.Dialog aria-label="Correct the turn" on.close={on.close()}>
    <form
      edits={edit @draft}
      key={turn.id}
      on.submit={
        await Server.corrections.correct(turn.id, form)
        await on.close()
      }
    >
      <h2>"Correct the turn at {turn.farm}"</h2>
      <TurnFields details={edit @draft.details}/>
      <Field
        label="Miles below the headgate"
        hint={
          if farm_miles == turn.version.miles {
            ""
          } else {
            "The farm is now at {farm_miles} miles."
          }
        }
        inputmode="decimal"
        value={edit @draft.miles}
        required
      />
      <label>
        <input type="checkbox" checked={edit @draft.details.is_struck}/>
        "Strike it out: it never ran"
      </label>
      <ReasonField/>
      <footer>
        <button type="button" on.click={on.close()}>"Cancel"</button>
        <button class="primary">"Save the correction"</button>
      </footer>
    </form>
  </dialog.Dialog>
}

pub view AddMissedTurn(season: Int, on.close) {
  live listed = Server.farms.list()
  var draft = Draft<TurnDetails>.blank()

  <dialog.Dialog aria-label="A missed turn" on.close={on.close()}>
    <form
      edits={edit @draft}
      key={season}
      on.submit={
        id = await Server.corrections.add_missed(season, form)
        router.push("/turns/{id}")
      }
    >
      <h2>"A turn that nobody reported"</h2>
      <label>
        "Whose turn it was"
        <select name="farm_id" required>
          <option value="">"Choose a farm"</option>
          for farm in @listed else [] { <option value={farm.id}>{farm.details.name}</option> }
        </select>
      </label>
      <TurnFields details={edit @draft}/>
      <ReasonField/>
      <footer>
        <button type="button" on.click={on.close()}>"Cancel"</button>
        <button class="primary">"Add it to the log"</button>
      </footer>
    </form>
  </dialog.Dialog>
}

view TurnFields(edit details: Draft<TurnDetails>) {
  <Field label="Gate opened" type="datetime-local" value={edit @details.opened} required/>
  <Field label="Gate closed" type="datetime-local" value={edit @details.closed} required/>
  <Field
    label="Flow, in cfs"
    hint="Leave this blank to go by the posted readings."
    inputmode="decimal"
    value={edit @details.flow}
  />
}

view ReasonField() {
  <Field
    label="Why"
    name="reason"
    hint="Every grower can read this in the log."
    required
    autocomplete="off"
  />
}
