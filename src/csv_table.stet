// Reads a CSV table a row at a time, and finds its cells by their columns' headings.
import csv
import unicode
import ./names
import ./stray_quotes

pub data BadInput { line: Int, reason: Text }

// The columns that are read. Any others are ignored.
pub data Columns { required: List<Text>, optional: List<Text> = [] }

// A table, at one of its rows. csv.named_reader won't do, since it refuses any repeated heading.
pub type Reader {
  csv: csv.Reader,
  width: Size,                 // how many columns the header has
  positions: Map<Text, Size>,  // of the columns that are read
}

// How many rows follow the header. A blank line isn't a row.
pub spec fn row_count(text: Str) -> Int { csv.table_of(csv.without_bom(text, true), ',').size - 1 }

pub spec fn Reader.rows_left(self) -> Int { csv.table_of(@csv.remaining(), ',').size }

// Reads and checks the header.
pub fn open(text: Str, columns: Columns) -> Reader {
  claim if succeeds {
    not result.csv.is_exact() and result.csv.separator_byte() == ','
  }

  claim if succeeds and columns.required.size > 0 { result.rows_left() == row_count(text) }

  var source = csv.reader(text, ',')
  _ = source.next() catch e { fail malformed(e) }
  width = source.row.size
  source.max_cells = width

  var reader = Reader { csv: source, width, positions: Map() }
  reader.positions = reader.find_columns(columns.required + columns.optional)
  missing = columns.required.filter(column => not reader.positions.has(column))
  if not missing.is_empty() { fail reader.problem("the header lacks {missing.join(", ")}") }

  for column in columns.optional {
    if not reader.positions.has(column) { reader.refuse_near_miss(column) }
  }

  reader.refuse_hidden_rows()
  reader
}

fn Reader.find_columns(self, wanted: [Text]) -> Map<Text, Size> {
  claim if succeeds {
    every _, at in result { at < @csv.row.size }
  }

  var positions = Map<Text, Size>()
  for at, heading in @csv.row {
    name = column_name(heading)
    if not wanted.has(name) { continue }
    if positions.has(name) { fail @problem("more than one column is called {name}") }
    positions[name] = at
  }

  positions
}

// Nothing else would notice that an optional column is there under a longer heading.
fn Reader.refuse_near_miss(self, column: Str) {
  heading = @csv.row.first_where(each => column_name(each).contains(column)) else return
  (shown, hint) = stray_quotes.describe_heading(seen_heading(heading))
  fail @problem("the header lacks {column} but has \"{shown}\", so rename or remove it{hint}")
}

fn column_name(heading: Str) -> Text { seen_heading(heading).lower_ascii() }

fn seen_heading(heading: Str) -> Text { stray_quotes.trim_heading(names.visible(heading)) }

// Returns false if there are no more rows.
pub fn Reader.next_row(edit self) -> Bool {
  has_row = @csv.next() catch e { fail malformed(e) }
  if not has_row { return false }
  if @csv.row.size != @width {
    fail malformed(csv.ParseError { line: @csv.line, kind: :wrong_cell_count })
  }

  @refuse_hidden_rows()
  true
}

// An ignored column goes by its number, since its heading may be empty or repeated.
fn Reader.refuse_hidden_rows(self) {
  for at, written in @csv.row {
    if stray_quotes.are_in_ignored_cell(written, @width) and not @positions.values().has(at) {
      fail @problem(stray_quotes.reason("column {at + 1}"))
    }
  }
}

// The only limit on a row's cells is the header's width.
fn malformed(error: csv.ParseError) -> BadInput {
  kind = if error.kind is :too_many_cells { csv.ErrorKind.wrong_cell_count } else { error.kind }
  BadInput { line: error.line, reason: "{kind.message()}" }
}

// This row's cell in a required column, without the spaces around it.
pub fn Reader.cell(self, column: Str) -> Text {
  @optional_cell(column) else panic("the header was checked for each required column")
}

// It's none if the table lacks the column, or the column isn't read.
pub fn Reader.optional_cell(self, column: Str) -> Text? {
  written = @csv.row[try @positions.get(column)]
  if stray_quotes.are_in_read_cell(written) { fail @problem(stray_quotes.reason(column)) }
  unicode.trim(written)
}

// The line that this row starts on.
pub fn Reader.line(self) -> Int { @csv.line }

pub fn Reader.problem(self, reason: Str) -> BadInput { BadInput { line: @line(), reason } }
