// What an import would do to each person in its sheet.
import fields
import time { Date }
import extra/data_table { DataTable }
import ../../share/roster { Roster }
import ../../share/stretch { Stretch }
import ../../share/words
import ../../src/import_plan { PlanLine, Preview }
import ./calendar { MonthStepper }
import ./roster_summary { RosterLines }

table Outcome | label: Str  | tone: Literal {
  new         | "New"       | "success"
  changed     | "Changed"   | "warning"
  unchanged   | "Unchanged" | "same"
  skipped     | "Skipped"   | "same"
}

// Someone who is new has no roster before, and someone who is skipped has neither.
data Person { name: Text, email: Text, outcome: Outcome, before: Roster?, after: Roster? }

data Row { name: Text, email: Text, outcome: Text }

Row is fields.Fields

pub view ImportPreview(preview: Preview, today: Date) {
  var month = today.year_month()
  live people = preview.plan.map(line => person_on(line)).sorted_by(person => Int(person.outcome))
  live by_email = Map.of(@people, person => (person.email, person))
  live rows = @people.map(it => Row { name: it.name, email: it.email, outcome: it.outcome.label })
  live columns = [
    data_table.column("name", "Name", also_shows: ["email"]),
    data_table.column("outcome", "Status", filter: true),
    data_table.column("before", "Roster before", cell_class: "wrap", has_data: false),
    data_table.column("after", "Roster after", cell_class: "wrap", has_data: false),
    data_table.column("nights", "Nights", numeric: true, has_data: false),
  ]
  live table = data_table.table(@rows, row => row.email, @columns)

  <dl class="stats outcomes">
    for outcome in Outcome.all key outcome {
      <div><dt>{outcome.label}</dt><dd>"{@people.count(it => it.outcome == outcome)}"</dd></div>
    }
  </dl>
  <Remarks preview={preview}/>
  <div class="row">
    <MonthStepper month={edit @month}/>
    <h2 class="board-month">"Nights in {words.month(@month)}"</h2>
  </div>
  <DataTable table={@table} label="People in the sheet" class="in-pane">
    view cell(row, field) {
      if @by_email.get(row.email) is some(person) {
        match field {
          "name" => <div class="person">{row.name}<small class="muted">{row.email}</small></div>
          "outcome" => <span class="badge {person.outcome.tone}">{row.outcome}</span>
          "before" if person.outcome is :skipped => <span class="muted">
            "Their account is disabled"
          </span>
          "before" => <RosterCell roster={person.before}/>
          "after" if person.outcome is :unchanged => <span class="muted">"The same"</span>
          "after" => <RosterCell roster={person.after}/>
          else => "{nights(person, Stretch.of_month(@month))}"
        }
      }
    }
  </DataTable>
}

fn person_on(line: PlanLine) -> Person {
  person = Person {
    name: line.name,
    email: line.email,
    outcome: :skipped,
    before: none,
    after: none,
  }

  match line.step {
    :invite(after) => Person { ..person, outcome: :new, after }
    :change(_, before, after) => Person { ..person, outcome: :changed, before, after }
    :keep(_, before) => Person { ..person, outcome: :unchanged, before }
    :skip(_) => person
  }
}

// Such as "21 → 18" for someone who changes.
fn nights(person: Person, dates: Stretch) -> Text {
  [person.before, person.after]
    .filter_map(roster => roster.map(it => "{it.nights_within(dates)}"))
    .join(" → ")
}

view RosterCell(roster: Roster?) {
  match roster {
    some(it) if it.is_blank() => <span class="muted">"No roster"</span>
    some(it) => <RosterLines roster={it}/>
    none => {}
  }
}

view Remarks(preview: Preview) {
  <Remark
    tone="warning"
    lead="Would lose their whole roster, and their vote on later questions"
    items={preview.losing_roster}
  />
  <Remark
    tone="warning"
    lead="New, with a name that's already in use. A second address would give one person two votes"
    items={preview.namesakes}
  />
  <Remark
    lead="A sheet doesn't rename anyone"
    items={preview.kept_names.map(it => "“{it.name}” keeps that name, and not “{it.in_sheet}”")}
  />
  <Remark lead="Missing from the sheet, so their rosters stay as they are" items={preview.missing}/>
  <Remark lead="Columns that are ignored" items={preview.ignored_columns}/>
}

// A name may have a comma in it, so semicolons go between them.
view Remark(lead: Str, items: List<Text>, tone: Literal = "note") {
  if not items.is_empty() {
    <div class="alert remark {tone}"><p><b>"{lead}:"</b>" {items.join("; ")}"</p></div>
  }
}
