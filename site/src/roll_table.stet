// Who may vote on a question, and how much each of their ballots weighs.
import fields
import extra/data_table
import ./question_parts { Bar }

// `note` is anything that may have stopped this person from voting.
pub data Line { id: Text, name: Text, nights: Int, note: Text = "" }

pub Line is fields.Fields

// `most` is the number of nights in the question's dates, which fills a bar.
pub view RollTable(lines: List<Line>, most: Int) {
  live columns = [
    data_table.column("name", "Name", also_shows: ["note"]),
    data_table.column("nights", "Nights", cell_class: "weight-cell"),
  ]
  live by_name = lines.sorted_by(line => line.name)
  live table = data_table.table(@by_name, line => line.id, @columns, default_sort: "-nights")

  <data_table.Search table={@table}/>
  <data_table.Table table={@table} label="The roll" empty="Nobody has a roster yet." cards={false}>
    view cell(line, field) {
      if field == "name" {
        <div class="voter">
          {line.name}
          if not line.note.is_empty() { " " <span class="badge warning">{line.note}</span> }
        </div>
      } else {
        <div class="weight">
          <Bar part={line.nights} whole={most}/>
          <span>"{line.nights}"</span>
        </div>
      }
    }
  </data_table.Table>
  <data_table.Footer table={@table}/>
}
