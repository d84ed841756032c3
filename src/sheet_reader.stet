// Reads a sheet, and finds the mistakes that don't depend on who is listed.
import csv { Separator }
import time { Date }
import unicode
import ../share/roster { ChangeKind, Rotation, Rotations, max_rotations }
import ../share/sheet_layout { Column, max_people }
import ../share/stretch { Stretch }
import ./address { as_at_sign_in }
import ./sheet_writer { byte_order_mark }
import ./sheet_cells { BadCell, entries_in, quoted, read_date, read_stretch, read_swings }

// `row` is the number that a spreadsheet shows, or none if the mistake is in the whole sheet.
pub data Mistake { row: Int? = none, column: Column? = none, reason: Text }

// A part is empty if its cell is, if it has a mistake, or if there's no such column.
pub data Row {
  number: Int,
  name: Text,
  email: Text,
  rotations: Rotations,
  leave: List<Stretch>,
  extra: List<Stretch>,
  last_night: Date?,
}

pub fn Row.stretches(self, kind: ChangeKind) -> [Stretch] {
  if kind is :leave { @leave } else { @extra }
}

// `columns` has the position of each that the sheet has. No two of `rows` have the same address.
pub data Sheet {
  columns: Map<Column, Int> = Map(),
  ignored: List<Text> = [],
  rows: List<Row> = [],
  mistakes: List<Mistake> = [],
}

pub fn read_sheet(text: Str, is_file: Bool = false) -> Sheet {
  var sheet = Sheet {}
  unmarked = text.strip_prefix(byte_order_mark) else text
  lines = lines_in(unmarked, is_file, edit sheet.mistakes) catch mistake {
    sheet.mistakes.push(mistake)
    return sheet
  }

  [header, ..] = lines else return Sheet { mistakes: [Mistake { reason: "The sheet is empty." }] }
  if header.is_garbled { return sheet }
  sheet.read_header(header, lines[1..])
  var row_numbers = Map<Text, Int>()  // by address
  for line in lines[1..] {
    if line.is_garbled { continue }
    if line.cells.size > header.width {
      reason =
        "This has more cells than the first row. If a cell has a comma in it, put quotes around it."
      sheet.mistakes.push(Mistake { row: line.number, reason })
    }

    row = sheet.read_row(line)
    if not sheet.columns.has(:email) { continue }
    address = address_key(row.email)
    if row.email.is_empty() {
      sheet.note(line, :email, "Each row needs an email address.")
    } else if row_numbers.get(address) is some(earlier) {
      sheet.note(line, :email, "{quoted(row.email)} is on row {earlier} too.")
    } else {
      row_numbers[address] = line.number
      sheet.rows.push(row)
    }
  }

  if lines.size == 1 {
    sheet.mistakes.push(Mistake { reason: "The sheet has nobody in it, below its first row." })
  }

  sheet
}

// Two addresses have the same key if they would sign in to the same account.
fn address_key(email: Str) -> Text {
  unicode.nfc(unicode.fold_simple(unicode.nfc(as_at_sign_in(email))))
}

// ## From text to cells

// A row that isn't blank, with its cells trimmed. A spreadsheet can pad each row with thousands of
// empty cells, so only `width` counts those at the end. A garbled row has a mistake and no cells.
data Line { number: Int, cells: List<Text> = [], width: Int = 0, is_garbled: Bool = false }

fn Line.cell(self, position: Int) -> Text { @cells.get(position) else "" }

// Pasted cells have tabs between them, and a file's have commas. A cell can hold either, so this
// goes by which of them finds the columns' names.
fn lines_in(text: Str, is_file: Bool, edit mistakes: List<Mistake>) -> List<Line> {
  has_tabs = text.has('\t') and columns_named(text, '\t') >= columns_named(text, ',')
  separator: Separator = if has_tabs { '\t' } else { ',' }
  lines = first_lines(text, separator, max_people + 2, has_tabs and not is_file, edit mistakes)
  if lines.size > max_people + 1 {
    fail Mistake {
      reason: "A sheet holds up to {max_people.with_commas()} people, and this has more. Split it up, and import each part.",
    }
  }

  lines
}

fn columns_named(text: Str, separator: Separator) -> Int {
  var unused = List<Mistake>()
  lines = first_lines(text, separator, 1, false, edit unused) catch _ { return 0 }
  lines.sum(header => header.cells.count(cell => column_called(cell) is not none))
}

fn first_lines(
  text: Str,
  separator: Separator,
  most: Int,
  are_pasted_cells: Bool,
  edit mistakes: List<Mistake>,
) -> List<Line> {
  // A spreadsheet doesn't quote a pasted cell such as Robert "Bob" Lee.
  leniency = csv.Leniency { quotes: :allow_stray, trim_around_quotes: true }
  strict = csv.repair(text, separator, leniency)
  var reader = csv.reader_with_blank_lines(strict, separator)
  var lines = List<Line>(), number = 0
  while lines.size < most {
    number += 1
    has_row = reader.next() catch e {
      reason = if e.kind is :bare_cr { "line break" } else { "quotation mark" }
      fail Mistake { row: number, reason: "A stray {reason} keeps the rest from being read." }
    }

    if not has_row { break }

    // Two pasted ditto marks read as quotes around all that's between them, tabs and all.
    if are_pasted_cells and reader.row.any(cell => cell.has('\t')) {
      reason = "A cell that starts here has a tab in it, so it may have swallowed other cells or rows. Check the quotation marks, or choose a CSV file."
      mistakes.push(Mistake { row: number, reason })
      lines.push(Line { number, is_garbled: true })

      // The rows that were swallowed count toward the numbers of those below.
      number += reader.row
        .filter(cell => cell.has('\t'))
        .sum(cell => cell.bytes.count(byte => byte == '\n'))
      continue
    }

    cells = reader.row.map(cell => Text(unicode.trim(csv.unescape_formula(unicode.trim(cell)))))
    last = cells.find_last_where(cell => not cell.is_empty()) else continue
    lines.push(Line { number, cells: cells[..last + 1].list(), width: cells.size })
  }

  lines
}

// ## From cells to rows

fn column_called(heading: Str) -> Column? {
  Column.all.first_where(column => column.label.equals_no_case_ascii(heading))
}

fn Sheet.note(edit self, line: Line, column: Column, reason: Str) {
  @mistakes.push(Mistake { row: line.number, column, reason })
}

fn Sheet.read_header(edit self, header: Line, below: [Line]) {
  for position in 0..header.width {
    heading = header.cell(position)
    if column_called(heading) is some(column) {
      if @columns.has(column) {
        @note(header, column, "This column is repeated. Keep just one.")
      }

      _ = @columns.get_or_insert(column, position)
    } else if not heading.is_empty() {
      @ignored.push(heading)
    } else if below.any(line => not line.cell(position).is_empty()) {
      @ignored.push("column {position + 1}, which has no name")
    }
  }

  if not @columns.has(:email) {
    @note(header, :email, "The sheet has no Email column. Its first row has to name the columns.")
  }

  for (one, other) in [(Column.rotation, Column.fly_in), (Column.fly_in, Column.rotation)] {
    if @columns.has(one) and not @columns.has(other) {
      @note(header, one, "This needs a {other.label} column too.")
    }
  }
}

fn Sheet.cell(self, line: Line, column: Column) -> Text {
  position = @columns.get(column) else return ""
  line.cell(position)
}

fn Sheet.read_row(edit self, line: Line) -> Row {
  rotations = @read_rotations(line)
  leave = @read_entries(line, :leave, entry => read_stretch(entry))
  extra = @read_entries(line, :extra, entry => read_stretch(entry))
  last_nights = @read_entries(line, :last_night, entry => read_date(entry)) else []
  if last_nights.size > 1 {
    @note(line, :last_night, "A roster has only one last night.")
  }

  Row {
    number: line.number,
    name: @cell(line, :full_name),
    email: @cell(line, :email),
    rotations: rotations else [],
    leave: leave else [],
    extra: extra else [],
    last_night: last_nights.first(),
  }
}

// Notes the cell's first mistake and returns none, if it has one.
fn Sheet.read_entries<T: Owned>(
  edit self,
  line: Line,
  column: Column,
  read_entry: fn(Str) -> T fails BadCell,
) -> List<T>? {
  cell = @cell(line, column)
  entries_in(cell).map(entry => read_entry(entry)) catch e {
    @note(line, column, e.reason)
    none
  }
}

fn Sheet.read_rotations(edit self, line: Line) -> Rotations? {
  typed_swings = @read_entries(line, :rotation, entry => read_swings(entry))
  typed_fly_ins = @read_entries(line, :fly_in, entry => read_date(entry))
  (swings, fly_ins) = (try typed_swings, try typed_fly_ins)
  if not @columns.has(:rotation) or not @columns.has(:fly_in) { return none }
  if swings.size != fly_ins.size {
    (has, dates) =
      (swings.size.with_noun("rotation", "rotations"), fly_ins.size.with_noun("date", "dates"))
    @note(line, :fly_in, "Each rotation needs one fly-in date, but this row has {has} and {dates}.")
    return none
  }

  if swings.size > max_rotations {
    @note(line, :rotation, "A roster holds up to {max_rotations} rotations.")
    return none
  }

  rotations = Rotations.of(List.filled_by(swings.size, i => {
    Rotation { id: fly_ins[i].day_number(), fly_in: fly_ins[i], swings: swings[i] }
  }))

  if rotations is none {
    @note(line, :fly_in, "Each date has to be after the one before it.")
  }

  rotations
}
