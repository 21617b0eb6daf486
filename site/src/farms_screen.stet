// The rider's list of farms, and the form that adds or edits one.
import calls
import editing { Draft }
import fields
import extra/data_table
import widgets/dialog
import ../../share/units { Tenths }
import ../../src/farms { FarmDetails, ListedFarm }
import ../../src/people
import ./layout { Field, Shell }

data FarmRow { id: Text, name: Text, miles: Tenths, shares: Int, grower: Text }

FarmRow is fields.Fields

fn FarmRow.new(farm: ListedFarm) -> FarmRow {
  FarmDetails { name, miles, shares, .. } = farm.details
  FarmRow { id: farm.id, name, miles, shares, grower: farm.grower_name else "Nobody yet" }
}

view FarmsScreen() at "/farms" in Shell {
  live listed = await Server.farms.list()
  live columns = [
    data_table.column("name", "Farm"),
    data_table.column("grower", "Grower"),
    data_table.column("miles", "Miles down", numeric: true),
    data_table.column("shares", "Shares", numeric: true),
    data_table.actions_column("Edit", width: 96),
  ]
  live table =
    data_table.table(@listed.map(farm => FarmRow(farm)), row => row.id, @columns, is_paged: false)
  var is_adding = false
  var edited_id: Text? = none

  <title>"Farms"</title>
  <main class="flow">
    <header>
      <hgroup>
        <h1>"Farms"</h1>
        <p>"{@listed.sum(farm => farm.details.shares).with_noun("share", "shares")} in all"</p>
      </hgroup>
      <button class="primary" on.click={@is_adding = true}>"Add a farm"</button>
    </header>
    <data_table.Table table={@table} label="Farms" empty="There are no farms on the ditch yet.">
      view cell(row, field) {
        if field == "actions" {
          <button class="ghost small" aria-label="Edit {row.name}" on.click={@edited_id = row.id}>
            "Edit"
          </button>
        } else {
          "{@table.cell_text(row, field)}"
        }
      }
    </data_table.Table>
  </main>
  if @is_adding { <NewFarm on.close={@is_adding = false}/> }
  if @listed.first_where(farm => farm.id == @edited_id) is some(farm) {
    <FarmEditor farm={farm} on.close={@edited_id = none}/>
  }
}

view NewFarm(on.close) {
  var draft = Draft<FarmDetails>.blank()

  <dialog.Dialog aria-label="New farm" on.close={on.close()}>
    <form
      edits={edit @draft}
      key={1}
      on.submit={
        _ = await Server.farms.add(form)
        await on.close()
      }
    >
      <h2>"New farm"</h2>
      <FarmFields farm={edit @draft}/>
      <footer>
        <button type="button" on.click={on.close()}>"Cancel"</button>
        <button class="primary">"Add"</button>
      </footer>
    </form>
  </dialog.Dialog>
}

view FarmEditor(farm: ListedFarm, on.close) {
  var draft = Draft.of(farm.details)
  live decision = calls.deciding_on(farm.details)

  fn remove() {
    question = "Take {farm.details.name} off the ditch?"
    if await dialog.confirm(question, accept: "Take it off", is_destructive: true) {
      await Server.farms.remove(farm.id, @decision.seen)
    }
  }

  <dialog.Dialog aria-label="Edit the farm" on.close={on.close()}>
    <form
      edits={edit @draft}
      key={farm.id}
      on.submit={
        await Server.farms.update(farm.id, form)
        await on.close()
      }
    >
      <h2>{farm.details.name}</h2>
      <FarmFields farm={edit @draft}/>
      <footer>
        <button type="button" class="ghost danger" on.click={await remove()}>"Remove"</button>
        <button type="button" class="end" on.click={on.close()}>"Cancel"</button>
        <button class="primary">"Save"</button>
      </footer>
    </form>
  </dialog.Dialog>
}

view FarmFields(edit farm: Draft<FarmDetails>) {
  live everyone = Server.people.list()

  <Field label="Name" value={edit @farm.name} required autocomplete="off"/>
  <div class="pair">
    <Field label="Miles below the headgate" inputmode="decimal" value={edit @farm.miles} required/>
    <Field label="Shares" inputmode="numeric" value={edit @farm.shares} required/>
  </div>
  if @everyone is some(everyone) {
    <label>
      "Grower"
      <select value={edit @farm.grower_id}>
        <option value="">"Nobody yet"</option>
        for person in everyone {
          <option value={person.id}>"{person.name} ({person.email})"</option>
        }
      </select>
    </label>
  }
}
