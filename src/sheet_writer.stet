// Writes the sheet that a manager downloads.
import csv
import unicode
import ../share/roster { ChangeKind, Roster }
import ../share/sheet_layout { Column, byte_order_mark }
import ../share/words
import ./sheet_cells

pub data Listing { name: Text, email: Text, roster: Roster }

pub fn write(people: [Listing]) -> Text {
  var writer = csv.Writer.for_people(',', [:words])
  writer.write_row(Column.all.map(column => Text(column.label)))
  for person in people {
    writer.write_row(Column.all.map(column => person.cell(column)))
  }

  "{byte_order_mark}{writer.take_text()}"
}

fn Listing.cell(self, column: Column) -> Text {
  match column {
    // The writer wouldn't see a formula behind a space, but a spreadsheet that trims cells would.
    :full_name => unicode.trim(@name)
    :email => @email
    :rotation => @roster.rotations.map(it => words.swings(it)).join("; ")
    :fly_in => @roster.rotations.map(it => "{it.fly_in}").join("; ")
    :leave => @changes_cell(:leave)
    :extra => @changes_cell(:extra)
    :last_night => @roster.last_night.map(last => "{last}") else ""
  }
}

fn Listing.changes_cell(self, kind: ChangeKind) -> Text {
  @roster.stretches(kind).map(dates => sheet_cells.write_stretch(dates)).join("; ")
}
