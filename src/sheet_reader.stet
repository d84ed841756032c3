// Reads a sheet's cells into a `Sheet`, and finds the mistakes that don't depend on who is listed.
import time { Date }
import unicode
import ../share/roster { ChangeKind, Rotation, Rotations, max_rotations }
import ../share/sheet_layout { Column, Mistake }
import ../share/stretch { Stretch }
import ./address { as_at_sign_in }
import ./entry_ids { unnumbered }
import ./sheet_cells { BadCell, entries_in, quoted, read_date, read_stretch, read_swings }
import ./sheet_grid { CellRow, Source }

// A part is empty if its cell is, if it has a mistake, or if there's no such column.
pub data Row {
  number: Int,
  name: Text,
  email: Text,
  rotations: Rotations,
  leave: List<Stretch>,
  extra: List<Stretch>,
  last_night: Date?,
}

pub fn Row.stretches(self, kind: ChangeKind) -> [Stretch] {
  if kind is :leave { @leave } else { @extra }
}

// `columns` has the position of each that the sheet has. No two of `rows` have the same address.
pub data Sheet {
  columns: Map<Column, Int> = Map(),
  ignored: List<Text> = [],
  rows: List<Row> = [],
  mistakes: List<Mistake> = [],
}

pub fn read_sheet(text: Str, source: Source = :pasted) -> Sheet {
  grid = sheet_grid.split(text, source)
  var sheet = Sheet { mistakes: grid.mistakes }
  header = grid.header else return sheet
  sheet.read_header(header, grid.below)

  var row_numbers = Map<Text, Int>()  // by address
  for typed in grid.below {
    if typed.cells.size > header.width {
      reason =
        "This has more cells than the first row. If a cell has a comma in it, put quotes around it."
      sheet.mistakes.push(Mistake { row: typed.number, reason })
    }

    row = sheet.read_row(typed)
    if not sheet.columns.has(:email) { continue }
    address = address_key(row.email)
    if row.email.is_empty() {
      sheet.note(typed, :email, "Each row needs an email address.")
    } else if row_numbers.get(address) is some(earlier) {
      sheet.note(typed, :email, "{quoted(row.email)} is on row {earlier} too.")
    } else {
      row_numbers[address] = typed.number
      sheet.rows.push(row)
    }
  }

  sheet
}

// Two addresses have the same key if they would sign in to the same account.
fn address_key(email: Str) -> Text {
  unicode.nfc(unicode.fold_simple(unicode.nfc(as_at_sign_in(email))))
}

fn Sheet.note(edit self, typed: CellRow, column: Column, reason: Str) {
  @mistakes.push(Mistake { row: typed.number, column, reason })
}

fn Sheet.read_header(edit self, header: CellRow, below: [CellRow]) {
  for position in 0..header.width {
    heading = header.cell(position)
    if Column.called(heading) is some(column) {
      if @columns.has(column) {
        @note(header, column, "This column is repeated. Keep just one.")
      }

      _ = @columns.get_or_insert(column, position)
    } else if not heading.is_empty() {
      @ignored.push(heading)
    } else if below.any(typed => not typed.cell(position).is_empty()) {
      @ignored.push("column {position + 1}, which has no name")
    }
  }

  if not @columns.has(:email) {
    @note(header, :email, "The sheet has no Email column. Its first row has to name the columns.")
  }

  for (one, other) in [(Column.rotation, Column.fly_in), (Column.fly_in, Column.rotation)] {
    if @columns.has(one) and not @columns.has(other) {
      @note(header, one, "This needs a {other.label} column too.")
    }
  }
}

fn Sheet.cell(self, typed: CellRow, column: Column) -> Text {
  position = @columns.get(column) else return ""
  typed.cell(position)
}

fn Sheet.read_row(edit self, typed: CellRow) -> Row {
  rotations = @read_rotations(typed)
  leave = @read_entries(typed, :leave, entry => read_stretch(entry))
  extra = @read_entries(typed, :extra, entry => read_stretch(entry))
  last_nights = @read_entries(typed, :last_night, entry => read_date(entry)) else []
  if last_nights.size > 1 {
    @note(typed, :last_night, "A roster has only one last night.")
  }

  Row {
    number: typed.number,
    name: @cell(typed, :full_name),
    email: @cell(typed, :email),
    rotations: rotations else [],
    leave: leave else [],
    extra: extra else [],
    last_night: last_nights.first(),
  }
}

// Notes the cell's first mistake and returns none, if it has one.
fn Sheet.read_entries<T: Owned>(
  edit self,
  typed: CellRow,
  column: Column,
  read_entry: fn(Str) -> T fails BadCell,
) -> List<T>? {
  cell = @cell(typed, column)
  entries_in(cell).map(entry => read_entry(entry)) catch e {
    @note(typed, column, e.reason)
    none
  }
}

fn Sheet.read_rotations(edit self, typed: CellRow) -> Rotations? {
  found_swings = @read_entries(typed, :rotation, entry => read_swings(entry))
  found_fly_ins = @read_entries(typed, :fly_in, entry => read_date(entry))
  (swings, fly_ins) = (try found_swings, try found_fly_ins)
  if not @columns.has(:rotation) or not @columns.has(:fly_in) { return none }
  if swings.size != fly_ins.size {
    (has, dates) =
      (swings.size.with_noun("rotation", "rotations"), fly_ins.size.with_noun("date", "dates"))
    @note(
      typed,
      :fly_in,
      "Each rotation needs one fly-in date, but this row has {has} and {dates}.",
    )
    return none
  }

  if swings.size > max_rotations {
    @note(typed, :rotation, "A roster holds up to {max_rotations} rotations.")
    return none
  }

  rotations = Rotations.of(List.filled_by(swings.size, i => {
    Rotation { id: unnumbered, fly_in: fly_ins[i], swings: swings[i] }
  }))

  if rotations is none {
    @note(typed, :fly_in, "Each date has to be after the one before it.")
  }

  rotations
}
