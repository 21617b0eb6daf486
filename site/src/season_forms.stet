// Starting a season, and changing how it's run.
import editing { Draft }
import router
import widgets/dialog
import widgets/toasts
import ../../src/sample
import ../../src/seasons { Desk, SeasonDetails }
import ./layout { Field }
import ./wording

pub view FirstSeason() {
  <div class="columns">
    <section class="card stack">
      <hgroup>
        <h2>"Start your first season"</h2>
        <p>"Then post a flow, and add the farms on your ditch."</p>
      </hgroup>
      <NewSeasonForm ending={0} on.done={}/>
    </section>
    <section class="card stack">
      <hgroup>
        <h2>"Or look around first"</h2>
        <p>
          "The sample is a dry summer on a ditch of nine farms, twelve days in. To go on to your own "
          "ditch, close the open gate, start a new season, and replace the farms."
        </p>
      </hgroup>
      <button
        on.click={
          await Server.sample.load()
          router.push("/")
        }
      >
        "Load the sample season"
      </button>
    </section>
  </div>
}

pub view SeasonCard(desk: Desk) {
  var draft = Draft.of(desk.details)

  // It's fixed as the dialog opens, so that a season that another rider starts meanwhile is safe.
  var ending: Int? = none

  <section class="card stack">
    <hgroup>
      <h2>"This season"</h2>
      if desk.is_catching { <p>"{wording.catching}."</p> }
    </hgroup>
    <form
      edits={edit @draft}
      key={desk.season_number}
      on.submit={
        await Server.seasons.update(desk.season_number, form)
        toasts.show("Saved.", kind: :success)
      }
    >
      <SeasonFields details={edit @draft} name_label="Name"/>
      <button>"Save"</button>
    </form>
    <button class="link" on.click={@ending = desk.season_number}>
      "End it and start another…"
    </button>
  </section>
  if @ending is some(number) {
    <dialog.Dialog class="stack" aria-label="New season" on.close={@ending = none}>
      <hgroup>
        <h2>"Start a new season"</h2>
        <p>
          "Every farm goes back to 0%. The old season stays in the log, but can no longer be corrected."
        </p>
      </hgroup>
      <NewSeasonForm ending={number} on.done={@ending = none}>
        <button type="button" on.click={@ending = none}>"Cancel"</button>
      </NewSeasonForm>
    </dialog.Dialog>
  }
}

view NewSeasonForm(ending: Int, on.done, children: view()) {
  var draft = Draft<SeasonDetails>.blank()

  <form
    edits={edit @draft}
    key={ending}
    on.submit={
      await Server.seasons.start(ending, form)
      await on.done()
    }
  >
    <SeasonFields details={edit @draft} name_label="The new season's name"/>
    <Field label="Supply, in acre-feet" name="supply" inputmode="numeric" required/>
    <label><input type="checkbox" name="is_catching"/>{wording.catching}</label>
    <footer>children() <button class="primary">"Start the season"</button></footer>
  </form>
}

view SeasonFields(edit details: Draft<SeasonDetails>, name_label: Str) {
  <Field label={name_label} value={edit @details.name} required autocomplete="off"/>
  <Field
    label="Acre-feet a share, in each turn"
    hint="Longer turns lose less to travel, but come round less often."
    inputmode="decimal"
    value={edit @details.turn_size}
    required
  />
}
