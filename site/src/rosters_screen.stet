// A manager's board of who is in camp on each night of a month.
import fields
import time { Date, YearMonth }
import extra/data_table { DataTable }
import ../../share/roster { Roster }
import ../../share/stretch { Stretch }
import ../../share/words
import ../../src/camp
import ../../src/rosters { Worker }
import ../../src/spreadsheet
import ./calendar { Legend, MonthStepper, MonthStrip }
import ./layout { Shell }

data Row { id: Text, name: Text, rotation: Text, tonight: Text, nights: Int }

Row is fields.Fields

const no_roster = "No roster"

view RostersScreen() at "/rosters" in Shell {
  live everyone = await Server.rosters.everyone()
  live today = await Server.camp.today()
  live in_camp = @everyone.count(worker => worker.roster.night(@today.day_number()).is_in_camp)
  live without_roster = @everyone.count(worker => worker.roster.is_blank())

  action download() {
    skip if running

    text = await Server.spreadsheet.download()
    Files.download(Files.from_bytes("rosters-{@today}.csv", "text/csv", text))
  }

  <title>"Rosters"</title>
  <header>
    <hgroup><h1>"Rosters"</h1><p>"Choose a name to record or change a roster."</p></hgroup>
    <div class="row">
      <a class="button" href="/rosters/import">"Import a sheet"</a>
      <button on.click={download()}>"Download the sheet"</button>
      <a class="button" href="/people">"Invite a worker"</a>
    </div>
  </header>
  <dl class="stats">
    <div><dt>"In camp tonight"</dt><dd>"{@in_camp}"</dd></div>
    <div><dt>"With a roster"</dt><dd>"{@everyone.size - @without_roster}"</dd></div>
    <div><dt>"Without one"</dt><dd>"{@without_roster}"</dd></div>
  </dl>
  <Board everyone={@everyone} today={@today}/>
}

view Board(everyone: List<Worker>, today: Date) {
  var month = today.year_month()
  live rosters_by_id = Map.of(everyone, worker => (worker.id, worker.roster))
  live rows = everyone.map(worker => row_for(worker, @month, today))
  live columns = [
    data_table.column("name", "Name", cell_class: "wrap"),
    data_table.column("rotation", "Rotation", cell_class: "wrap"),
    data_table.column("tonight", "Tonight", filter: true),
    data_table.column("strip", words.month(@month), cell_class: "strip-cell", has_data: false),
    data_table.column("nights", "Nights"),
  ]
  live table = data_table.table(@rows, row => row.id, @columns, default_sort: "name")

  <div class="row">
    <MonthStepper month={edit @month}/>
    <h2 class="board-month">{words.month(@month)}</h2>
    <div class="end"><Legend/></div>
  </div>
  <DataTable table={@table} label="Rosters" class="in-pane">
    view cell(row, field) {
      match field {
        "name" => <a class="row-link" href="/rosters/{row.id}">{row.name}</a>
        "strip" => <MonthStrip
          roster={@rosters_by_id.get(row.id) else Roster {}}
          month={@month}
          today={today}
        />
        "tonight" if row.tonight == no_roster => <span class="badge warning">{no_roster}</span>
        else => "{@table.cell_text(row, field)}"
      }
    }
  </DataTable>
}

fn row_for(worker: Worker, month: YearMonth, today: Date) -> Row {
  roster = worker.roster
  rotation = roster.rotation_on(month.last_day().day_number())
  Row {
    id: worker.id,
    name: worker.name,
    rotation: rotation.map(it => words.swings(it)) else "",
    tonight: if roster.is_blank() { no_roster } else { roster.night(today.day_number()).label },
    nights: roster.nights_within(Stretch.of_month(month)),
  }
}
