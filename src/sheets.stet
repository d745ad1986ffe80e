// Reads the CSV files that the command is given, and says which line is at fault.
import csv
import unicode

pub data BadLine { line: Int, problem: Text }

// The failure of a row's handler, which `each_row` adds the line to.
pub data BadRow { problem: Text }

pub fn each_row<T: csv.Csv + Owned>(text: Str, handle: fn(T) fails BadRow) {
  each_numbered_row<T>(text, (_, row) => handle(row))
}

// Every column has to be there, even if its cells may be blank. Otherwise a misspelled heading
// could mean that nobody has left, or that nothing is personal.
pub fn each_numbered_row<T: csv.Csv + Owned>(text: Str, handle: fn(Int, T) fails BadRow) {
  var reader = csv.named_reader(text, ',') catch e { fail unparsed(e) }
  for column in csv.column_names<T>() {
    if not reader.names.has(column) {
      fail BadLine { line: 1, problem: "the column {column} is missing" }
    }
  }

  while (reader.next() catch e { fail unparsed(e) }) {
    row = reader.decode<T>() catch e {
      fail BadLine { line: reader.line, problem: "{e.column} {e.message}" }
    }

    handle(reader.line, row) catch e { fail BadLine { line: reader.line, problem: e.problem } }
  }
}

fn unparsed(error: csv.ParseError) -> BadLine {
  BadLine { line: error.line, problem: "{error.kind.message()}" }
}

// The files come from different offices, so a name's case and the spaces around it don't count.
pub fn normalized(name: Str) -> Text { unicode.lower(unicode.trim(name)) }
