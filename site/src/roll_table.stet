// Who may vote on a question, and how much each of their ballots weighs.
import fields
import extra/data_table
import ./question_parts { Bar }

// `note` is anything that may have stopped this person from voting.
pub data VoterRow { id: Text, name: Text, nights: Int, note: Text = "" }

pub VoterRow is fields.Fields

// `most` is the number of nights in the question's dates, which fills a bar.
pub view RollTable(rows: List<VoterRow>, most: Int) {
  live columns = [
    data_table.column("name", "Name", also_shows: ["note"]),
    data_table.column("nights", "Nights", cell_class: "weight-cell"),
  ]
  live by_name = rows.sorted_by(row => row.name)
  live table = data_table.table(@by_name, row => row.id, @columns, default_sort: "-nights")

  <data_table.Search table={@table}/>
  <data_table.Table table={@table} label="The roll" empty="Nobody has a roster yet." cards={false}>
    view cell(row, field) {
      if field == "name" {
        <div class="voter">
          {row.name}
          if not row.note.is_empty() { " " <span class="badge warning">{row.note}</span> }
        </div>
      } else {
        <div class="weight">
          <Bar part={row.nights} whole={most}/>
          <span>"{row.nights}"</span>
        </div>
      }
    }
  </data_table.Table>
  <data_table.Footer table={@table}/>
}
