// Where a manager brings in a sheet: they choose or paste it, check its preview, and confirm.
import router
import time { Date }
import uploads
import widgets/toasts
import ../../share/sheet_layout { Column, Mistake, example, max_people }
import ../../src/account
import ../../src/camp
import ../../src/import_plan { Plan, Verdict }
import ../../src/spreadsheet
import ./import_preview { ImportPreview }
import ./layout { Shell }

view ImportScreen() at "/rosters/import" in Shell {
  live is_manager = await Server.account.is_manager()
  live today = await Server.camp.today()

  <title>"Import a sheet"</title>
  <hgroup>
    <h1>"Import a sheet"</h1>
    <p>"Nothing is saved or mailed until you confirm. Open questions aren't affected."</p>
  </hgroup>
  if @is_manager {
    <Importer today={@today}/>
  } else {
    <p class="alert danger">"Only a manager can import a sheet."</p>
  }
}

view Importer(today: Date) {
  var pasted = ""
  var sheet = ""
  var is_from_file = false
  var refusal = ""

  // This doesn't follow other people's changes, so that it can't change as it's being confirmed.
  var verdict: Verdict? = none

  action check(text: Text, is_file: Bool = false) {
    restart if running

    @verdict = none
    @refusal = ""
    found = await Server.spreadsheet.preview(text, is_file: is_file)
    @sheet = text
    @is_from_file = is_file
    @verdict = found
  }

  action check_file(file: File) {
    restart if running

    if await Files.read_text(file) is some(text) { return check(text, is_file: true) }
    @verdict = none
    @refusal = "That file couldn't be read. Save the sheet as “CSV UTF-8”, or paste its cells."
  }

  action confirm(plan: Plan) {
    skip if running

    await Server.spreadsheet.confirm(plan) catch error {
      if error.code != "out-of-date" { fail error }
      @verdict = await Server.spreadsheet.preview(@sheet, is_file: @is_from_file)
      @refusal = "{error.message} Check this fresh preview."
      await sleep(1s)  // so that a double click can't confirm it unread
      return
    }

    toasts.show("The sheet has been imported", kind: :success)
    router.push("/rosters")
  }

  if @verdict is some(:ready(preview)) {
    <ImportPreview preview={preview} today={today}/>
    <Refusal reason={@refusal}/>
    <div class="row">
      <button class="primary" disabled={confirm.running} on.click={confirm(preview.plan)}>
        "Confirm the import"
      </button>
      <button disabled={confirm.running} on.click={(@verdict, @refusal) = (none, "")}>
        "Use another sheet"
      </button>
      if preview.plan.any(line => line.step is :invite(_)) {
        <span class="muted">"Each new person is invited by email, as a worker."</span>
      }
    </div>
  } else {
    <Refusal reason={@refusal}/>
    if @verdict is some(:stopped(mistakes, more)) { <Mistakes mistakes={mistakes} more={more}/> }

    // A sheet says when everyone's house is empty, so it isn't kept on the device.
    <form class="card" data-never-store="" on.submit={check(@pasted)}>
      <div class="row">
        <uploads.FileButton
          accept=".csv,text/csv"
          multiple={false}
          on.files={for file in value { check_file(file) }}
        >
          "Choose a CSV file"
        </uploads.FileButton>
        if check.running { <span class="muted" role="status">"Checking it…"</span> }
      </div>
      <label>
        "Or paste cells from a spreadsheet"
        <textarea class="pasted" value={edit @pasted} wrap="off" spellcheck="false"></textarea>
      </label>
      <footer><button class="primary">"Preview"</button></footer>
    </form>
    <Example/>
  }
}

view Refusal(reason: Str) {
  if not reason.is_empty() { <p class="alert danger" role="alert">{reason}</p> }
}

view Mistakes(mistakes: List<Mistake>, more: Int) {
  <div class="alert danger mistakes" role="alert">
    <div>
      <b>"This sheet can't be imported yet."</b>
      <ul>
        for i, mistake in mistakes key i {
          <li>
            if mistake.row is some(row) {
              <b>"Row {row}{mistake.column.map(column => ", {column.label}") else ""}:"</b>
              " "
            }
            {mistake.reason}
          </li>
        }
      </ul>
      if more > 0 {
        <p>"And {more.with_noun("more mistake", "more mistakes")}."</p>
      }
    </div>
  </div>
}

view Example() {
  <h2>"What a sheet looks like"</h2>
  <div class="example" role="region" aria-label="An example" tabindex="0">
    <table>
      <thead>
        <tr>
          for column in Column.all key column { <th>{column.label}</th> }
        </tr>
      </thead>
      <tbody>
        for i, cells in example key i {
          <tr>
            for j, cell in cells key j { <td>{cell}</td> }
          </tr>
        }
      </tbody>
    </table>
  </div>
  <ul class="long-form">
    <li>
      "The first row names the columns, in any order, and up to {max_people.with_commas()} people follow. Only Email is required, and Rotation and Fly-in come together."
    </li>
    <li>"Dates have the day first. Semicolons separate several entries in a cell."</li>
    <li>
      "A rotation is in nights, never weeks, so 2/1 is two nights in and one away. It can also be written 14/7 or 5/2/4/3, if your spreadsheet doesn't take that for a date."
    </li>
    <li>
      "A new address needs a name, and is invited as a worker. For anyone else, only the roster changes."
    </li>
    <li>
      "A cell replaces that part of the roster, and an empty one clears it. To leave a part alone, leave out its column."
    </li>
  </ul>
}
