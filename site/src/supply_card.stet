// The rider changes the supply. The desk is live, so while he types, another rider may change the
// supply or start a season. A change therefore names the season and the supply that he saw, and the
// server refuses it if either is out of date. Four things keep track of what he saw:
// - `begun_in` is the season in which he began to type. It holds the form to that season until his
//   change is made. An untouched form starts over in each new season.
// - `decision` is the supply that he saw in the form's season. If someone else changes that, it
//   stops his next press and says so.
// - `told_of` is the desk as it was when he was last refused. He knows of that season and supply
//   now, so once the form's own season is over, his next press goes by them.
// - The form's key files his unsent typing under its season, so that a reload doesn't put it back
//   in another.
import calls
import calls { CallError, Seen }
import widgets/toasts
import ../../src/seasons { Desk }
import ./layout { Field }

pub view SupplyCard(desk: Desk) {
  var begun_in: Int? = none
  live season = @begun_in else desk.season_number

  <section class="card stack">
    <hgroup>
      <h2>"Supply: {desk.supply.with_commas()} acre-feet"</h2>
      <p>"A change moves only what's still unshared. Past deliveries stay as they are."</p>
    </hgroup>
    <SupplyForm
      key={@season}
      season={@season}
      desk={desk}
      on.begin={@begun_in = @season}
      on.done={@begun_in = none}
    />
  </section>
}

// A change is meant for `season`, until the rider is told of a newer one.
view SupplyForm(season: Int, desk: Desk, on.begin, on.done) {
  live decision = calls.deciding_on(desk.supply)
  var told_of: Desk? = none

  // Being told that the supply has changed doesn't tell him of a season that has started since.
  fn note_what_he_is_told(refusal: CallError, meant_for: Int) {
    if refusal.code is not some("new_season" | "changed_elsewhere") { return }
    latest = await Server.seasons.desk()
    if refusal.code == "new_season" or latest?.season_number == meant_for { @told_of = latest }
  }

  <form
    key={season}
    on.input={on.begin()}
    on.submit={
      meant_for = @told_of?.season_number else season
      seen = if season == desk.season_number {
        @decision.seen
      } else {
        // allow(unchecked-edit): the decision would stop the call, and not say that the season is new
        Seen.of(@told_of?.supply else desk.supply)
      }

      await Server.seasons.set_supply(meant_for, seen, form) catch refusal {
        await note_what_he_is_told(refusal, meant_for)
        fail refusal
      }

      form.reset()
      @told_of = none
      toasts.show("The new supply is on the board.", kind: :success)
      await on.done()
    }
  >
    <Field
      label="New supply, in acre-feet"
      name="supply"
      inputmode="numeric"
      required
      autocomplete="off"
    />
    <Field
      label="Why it has changed"
      name="reason"
      hint="Everyone sees this on the board."
      required
      autocomplete="off"
    />
    <button>"Change the supply"</button>
  </form>
}
