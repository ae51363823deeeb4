// What the input files have in common: CSV with a header, and mistakes that name their line.
import csv
import system

pub data Mistake { line: Int, message: Text }

Mistake is Shown {
  fn text(self) -> LogLine { "line {@line}: {system.unquoted_line(@message)}" }
}

pub type Table { reader: csv.Reader }

pub fn Table.new(text: Str) -> Table {
  var reader = csv.named_reader(text, ',') catch e { fail not_csv(e) }
  reader.rename_columns(name => name.trim().lower_ascii()) catch e { fail not_csv(e) }
  Table { reader }
}

fn not_csv(problem: csv.ParseError) -> Mistake {
  Mistake { line: problem.line, message: "{problem.kind.message()}" }
}

pub fn Table.has_column(self, name: Str) -> Bool { @reader.names.any(column => column == name) }

// Moves to the next row, or returns false if there is none.
pub fn Table.next(edit self) -> Bool {
  @reader.next() catch e { fail not_csv(e) }
}

pub fn Table.cell(self, column: Str) -> Str {
  (@reader.get(column) else panic("the header was checked for this column")).trim()
}

pub fn Table.line(self) -> Int { @reader.line }

// A mistake in the current row.
pub fn Table.mistake(self, message: Str) -> Mistake { Mistake { line: @line(), message } }
