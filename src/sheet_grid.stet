// Splits a sheet's text into numbered rows of cells. sheet_reader.stet works out what those say.
import csv { Separator }
import unicode
import ../share/sheet_layout { Column, Mistake, byte_order_mark, max_people }

pub type Source = file | pasted

// `number` is the one that a spreadsheet shows. A spreadsheet can pad each row with thousands of
// empty cells, so only `width` counts those at the end.
pub data CellRow { number: Int, cells: List<Text>, width: Int }

pub fn CellRow.cell(self, position: Int) -> Text { @cells.get(position) else "" }

// Blank rows are left out. So is one that can't be split, which has a mistake in its place. There's
// no `header` if that was the first row, or if a mistake keeps the whole sheet from being read.
pub data Grid { header: CellRow? = none, below: List<CellRow> = [], mistakes: List<Mistake> = [] }

// A spreadsheet pastes a ditto mark (") just as it is, so two of them read as quotes around all
// that's between them. A tab inside a pasted cell is the sign of that.
table Format   | separator: Separator | allows_tab_in_cell: Bool {
  commas       | ','                  | true
  tabbed_file  | '\t'                 | true
  pasted_cells | '\t'                 | false
}

pub fn split(text: Str, source: Source) -> Grid {
  unmarked = text.strip_prefix(byte_order_mark) else text
  format = format_of(unmarked, source)
  strict = repaired(unmarked, format.separator)
  var reader = csv.reader_with_blank_lines(strict, format.separator)
  var grid = Grid {}, number = 1
  while grid.row_count() <= 1 + max_people {
    has_row = reader.next() catch e { return grid.stopped_by(stray_mark(number, e)) }
    if not has_row { return grid.finished() }

    if not format.allows_tab_in_cell and reader.row.any(cell => cell.has('\t')) {
      grid.mistakes.push(Mistake { row: number, reason: holds_a_tab })
      number += rows_swallowed(reader.row)
    } else {
      grid.add(CellRow { number, cells: trimmed(reader.row), width: reader.row.size })
    }

    number += 1
  }

  grid.stopped_by(Mistake {
    reason: "A sheet holds up to {max_people.with_commas()} people, and this has more. Split it up, and import each part.",
  })
}

// ## Filling a grid

// How many rows have been read that aren't blank, including those that were left out.
fn Grid.row_count(self) -> Int {
  (if @header is none { 0 } else { 1 }) + @below.size + @mistakes.size
}

fn Grid.add(edit self, take row: CellRow) {
  if row.cells.is_empty() { return }
  if @row_count() == 0 { @header = row } else { @below.push(row) }
}

fn Grid.stopped_by(self, mistake: Mistake) -> Grid { Grid { mistakes: @mistakes + [mistake] } }

fn Grid.finished(take self) -> Grid {
  if @row_count() == 0 {
    @mistakes.push(Mistake { reason: "The sheet is empty." })
  } else if @row_count() == 1 and @header is not none {
    @mistakes.push(Mistake { reason: "The sheet has nobody in it, below its first row." })
  }

  self
}

// ## Choosing the format

// Pasted cells have tabs between them, and a file's usually have commas. A cell can hold either, so
// this goes by which of them finds the columns' names.
fn format_of(text: Str, source: Source) -> Format {
  has_tabs = text.has('\t') and columns_named(text, '\t') >= columns_named(text, ',')
  if not has_tabs { :commas } else if source is :file { :tabbed_file } else { :pasted_cells }
}

// How many columns the first row that isn't blank names. That's 0 if it can't be read.
fn columns_named(text: Str, separator: Separator) -> Int {
  strict = repaired(text, separator)
  var reader = csv.reader_with_blank_lines(strict, separator)
  while reader.next() catch _ { false } {
    cells = trimmed(reader.row)
    if not cells.is_empty() { return cells.count(cell => Column.called(cell) is not none) }
  }

  0
}

// ## Reading a row

// A spreadsheet doesn't quote a pasted cell such as Robert "Bob" Lee.
fn repaired(text: Str, separator: Separator) -> Text {
  csv.repair(text, separator, csv.Leniency { quotes: :allow_stray, trim_around_quotes: true })
}

// This leaves off the empty cells at the end, so a blank row has none.
fn trimmed(cells: [Text]) -> List<Text> {
  texts = cells.map(cell => Text(unicode.trim(csv.unescape_formula(unicode.trim(cell)))))
  last = texts.find_last_where(text => not text.is_empty()) else return []
  texts[..last + 1].list()
}

const holds_a_tab = "A cell that starts here has a tab in it, so it may have swallowed other cells or rows. Check the quotation marks, or choose a CSV file."

// These still count toward the numbers of the rows below, as they do in the spreadsheet.
fn rows_swallowed(cells: [Text]) -> Int {
  cells.filter(cell => cell.has('\t')).sum(cell => cell.bytes.count(byte => byte == '\n'))
}

fn stray_mark(number: Int, error: csv.ParseError) -> Mistake {
  mark = if error.kind is :bare_cr { "line break" } else { "quotation mark" }
  Mistake { row: number, reason: "A stray {mark} keeps the rest from being read." }
}
