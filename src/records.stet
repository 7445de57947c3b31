// Reads a CSV file a record at a time, and says where any mistake is.
import cli
import csv
import io

// The message names the file, and the line if there is one.
pub data BadInput { message: Text }

// How a handler refuses a record.
pub data BadRecord { message: Text }

// This doesn't wait for a record, or a file with one hit and no header would pass as empty.
fn check_header<T: csv.Csv>(names: [Text]) {
  for column in csv.column_names<T>() {
    count = names.count(name => name.trim() == column)
    if count == 0 {
      fail BadRecord { message: "the header has no column {column}" }
    }

    if count > 1 {
      fail BadRecord { message: "the header has more than one column {column}" }
    }
  }
}

pub fn each_record<T: csv.Csv + Owned>(file: cli.FileOrDash, handle: fn(T) fails BadRecord) {
  // Only the columns that are read need names of their own, and check_header sees to those.
  header_rules = csv.HeaderRules { duplicate_names: :first }
  var rows = csv.named_line_reader_with(csv.Options { header_rules })
  {
    io.reader_or_stdin(file.path()).each_line(line => {
      had_header = not rows.names.is_empty()
      match rows.add_line(line) {
        :row => handle(rows.decode<T>(csv.RecordOptions { trim_cells: true }))
        :invalid(kind) => fail csv.ParseError { line: rows.error_line(), kind }
        :need_input => if not had_header and not rows.names.is_empty() {
          check_header<T>(rows.names)
        }
      }
    })

    if rows.end() is :invalid(kind) { fail csv.ParseError { line: rows.error_line(), kind } }
  } catch e {
    fail BadInput {
      message: match e {
        io.Error(error) => "{error.unquoted()}"
        csv.ParseError(bad) => "{file.text()}:{bad.line}: {bad.kind.message()}"
        BadRecord(bad) => "{file.text()}:{rows.line}: {bad.message}"
        csv.RecordError(bad) => "{file.text()}:{rows.line}: {bad.column}: {bad.message}"
      },
    }
  }

  if rows.names.is_empty() {
    fail BadInput { message: "{file.text()}: there's no header" }
  }
}
