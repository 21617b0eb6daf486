// The log of a season's finished turns.
import fields
import router
import extra/data_table
import extra/data_table { DataTable }
import ../../share/units
import ../../share/units { AcreFeet, Minute }
import ../../src/turns { Log, LoggedTurn, Remark }
import ./correction_forms { AddMissedTurn }
import ./layout { Shell }
import ./question_views { QuestionLinks }
import ./wording
import ../../src/questions

data TurnRow {
  id: Text,
  farm: Text,
  opened: Minute,
  minutes: Int,
  delivered: AcreFeet,
  lost: AcreFeet,
  remark: Text,
}

TurnRow is fields.Fields

fn TurnRow.new(turn: LoggedTurn) -> TurnRow {
  (details, figures) = (turn.version.details, turn.version.water.in_acre_feet(turn.passed_on))
  opened = units.minute_of(details.opened)
  TurnRow {
    id: turn.id,
    farm: turn.farm,
    opened,
    minutes: units.minute_of(details.closed) - opened,
    delivered: figures.delivered,
    lost: figures.seeped + figures.left_in_ditch,
    remark: turn.remark.label,
  }
}

view LogScreen(season: Int? = none) at "/turns" in Shell {
  live log = await Server.turns.log(season)
  live questions = await Server.questions.list()

  <title>"Log of turns"</title>
  <main class="flow">
    if @log is some(log) {
      <LogHeader log={log}/>
      <QuestionLinks title="Latest questions" questions={@questions[..min(3, @questions.size)]}/>
      <TurnTable turns={log.turns} key={log.shown}/>
    } else {
      <p class="empty">"That season hasn't started yet."</p>
    }
  </main>
}

view LogHeader(log: Log) {
  live figures = log.books.in_acre_feet()

  // It's fixed as the form opens, since the log moves on if another rider starts a season.
  var adding_to: Int? = none

  <header>
    <hgroup>
      <h1>"Log of turns"</h1>
      <p>
        "{log.turns.size.with_noun("finished turn", "finished turns")}: "
        "{wording.figure(@figures.0)} ac-ft delivered, and {wording.figure(@figures.1)} lost"
      </p>
    </hgroup>
    if log.seasons.size > 1 {
      <select
        aria-label="Season"
        value={log.shown}
        on.change={router.push("/turns?season={value}")}
      >
        for season in log.seasons { <option value={season.number}>{season.name}</option> }
      </select>
    }
    if log.may_correct {
      <button on.click={@adding_to = log.shown}>"Add a missed turn"</button>
    }
  </header>
  if @adding_to is some(season) {
    <AddMissedTurn season={season} on.close={@adding_to = none}/>
  }
}

view TurnTable(turns: [LoggedTurn]) {
  live columns = [
    data_table.column("farm", "Farm", filter: true),
    data_table.column("opened", "Opened", searchable: false),
    data_table.column("minutes", "Ran for", numeric: true, searchable: false),
    data_table.column("delivered", "Delivered, ac-ft", numeric: true),
    data_table.column("lost", "Lost, ac-ft", numeric: true),
    data_table.column("remark", "Record", filter: true),
  ]
  live table = data_table.table(turns.map(turn => TurnRow(turn)), row => row.id, @columns)

  <DataTable table={@table} label="Turns" empty="No turn has finished yet.">
    view cell(row, field) {
      match field {
        "farm" => <a class="row-link" href="/turns/{row.id}">{row.farm}</a>
        "opened" => "{wording.date_and_time(row.opened)}"
        "minutes" => "{wording.length(row.minutes)}"
        "delivered" => "{wording.figure(row.delivered)}"
        "lost" => "{wording.figure(row.lost)}"
        _ if row.remark == Remark.as_reported.label => <span class="muted">{row.remark}</span>
        else => <span class="badge warning">{row.remark}</span>
      }
    }
  </DataTable>
}
