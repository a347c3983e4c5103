// Reads the CSV files of a GTFS export, with errors that name the file and the line.
import csv
import system
import time { Date }
import /src/times

// An export's files, by name.
pub type Files = Map<Text, List<u8>>

pub data Invalid { file: Text, line: Size?, reason: Text }

pub Invalid is Shown {
  fn text(self) -> LogLine {
    place = if @line is some(line) { "{@file}, line {line}" } else { @file }
    system.unquoted_line("{place}: {@reason}")
  }
}

pub type Table { file: Text, reader: csv.Reader }

// `position` is none if the file doesn't have the column.
pub data Column { name: Str, position: Size? }

pub fn open(files: Files, file: Str) -> Table {
  from files

  if not files.has(file) {
    fail Invalid { file, line: none, reason: "the file is missing" }
  }

  open_optional(files, file)
}

// A file that's missing has no rows.
pub fn open_optional(files: Files, file: Str) -> Table {
  from files

  contents: [u8] = files.get(file) else []
  text = contents.utf8() else fail Invalid { file, line: none, reason: "the file isn't UTF-8" }
  var reader = csv.named_reader(text, ',') catch e { fail malformed(file, e) }
  reader.rename_columns(name => name.trim()) catch e { fail malformed(file, e) }
  Table { file, reader }
}

fn malformed(file: Str, e: csv.ParseError) -> Invalid {
  Invalid { file, line: e.line, reason: "{e.kind.message()}" }
}

// Moves to the next row, and returns false if there's none.
pub fn Table.next(edit self) -> Bool {
  @reader.next() catch e { fail malformed(@file, e) }
}

// The line on which the current row starts.
pub fn Table.line(self) -> Size { @reader.line }

pub fn Table.invalid(self, reason: Str) -> Invalid {
  Invalid { file: @file, line: @line(), reason }
}

pub fn Table.has_header(self) -> Bool { @reader.names.any(name => not name.is_empty()) }

pub fn Table.column(self, name: Str) -> Column {
  from name

  Column { name, position: @reader.names.find_where(each => each == name) }
}

// A column that's missing is blank in every row.
pub fn Table.cell(self, column: Column) -> Str {
  from self

  if column.position is some(position) { @reader.row[position].trim() } else { "" }
}

pub fn Table.required(self, column: Column) -> Str {
  from self

  cell = @cell(column)
  if cell.is_empty() { fail @invalid("{column.name} is missing") }
  cell
}

pub fn Table.number(self, column: Column) -> Int {
  @required(column).parse_digits(10) else fail @misread(column, "a whole number")
}

pub fn Table.time(self, column: Column) -> Int {
  times.parse(@required(column)) else fail @misread(column, "a time, as HH:MM:SS")
}

pub fn Table.date(self, column: Column) -> Date {
  parse_date(@required(column)) else fail @misread(column, "a date, as YYYYMMDD")
}

pub fn Table.misread(self, column: Column, expected: Str) -> Invalid {
  @invalid("{column.name} is \"{@cell(column)}\", but has to be {expected}")
}

fn parse_date(text: Str) -> Date? {
  if text.size != 8 { return none }
  number = try text.parse_digits(10)
  Date.of(number / 10_000, number / 100 % 100, number % 100)
}
