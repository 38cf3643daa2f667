// Reads the cells of a CSV file by their column's name, and says where a bad one is.
import csv
import time { Date }
import unicode
import ./cash { Cash }
import ./fraction { Fraction }

pub data BadInput { line: Int?, message: Text }

pub type Row { pub readonly line: Int, cells: Map<Text, Text> }

// Returns the rows that aren't blank. Every one of `columns` has to be in the header, so that a
// misspelled heading can't pass for an empty column. Other columns are ignored.
pub fn read_rows(text: Str, columns: [Str]) -> List<Row> {
  parse_rows(text, columns) catch csv.ParseError(e) {
    fail BadInput { line: e.line, message: "{e.kind.message()}" }
  }
}

// Reads each row into a value, in the file's order, and refuses one with the same key as an earlier
// one. `key_name` is what the message calls that key. Then `check` may refuse the value too.
pub fn read_distinct<T: Owned, K: Key + Copy + Owned>(
  rows: [Row],
  read_row: fn(Row) -> T fails BadInput,
  key_name: Str,
  key: fn(T) -> K,
  check: fn(T, Row) fails BadInput = accept_any,
) -> List<T> {
  var values = List<T>(), lines = Map<K, Int>()
  for row in rows {
    value = read_row(row)
    if lines.put(key(value), row.line) is some(earlier) {
      fail row.problem("this repeats the {key_name} on line {earlier}")
    }

    check(value, row)
    values.push(value)
  }

  values
}

pub fn accept_any<T>(_value: T, _row: Row) {}

fn parse_rows(text: Str, columns: [Str]) -> List<Row> {
  var reader = csv.named_reader(text, ',')
  reader.rename_columns(name => unicode.trim(name).lower_ascii())
  for column in columns {
    if not reader.names.any(name => name == column) {
      fail BadInput { line: none, message: "the header has no column named {column}" }
    }
  }

  var rows = List<Row>()
  while reader.next() {
    if reader.row.all(cell => cell.is_blank()) { continue }
    var cells = Map<Text, Text>()
    for column in columns {
      cells[column] = unicode.trim(reader.get(column) else panic("the header has every column"))
    }

    rows.push(Row { line: reader.line, cells })
  }

  rows
}

pub fn Row.problem(self, message: Str) -> BadInput { BadInput { line: @line, message } }

pub fn Row.cell(self, column: Str) -> Str {
  @cells.get(column) else panic("only the columns that were asked for are read")
}

pub fn Row.has(self, column: Str) -> Bool { not @cell(column).is_empty() }

pub fn Row.bad_cell(self, column: Str, expected: Str) -> BadInput {
  found = if @has(column) { "\"{@cell(column)}\"" } else { "empty" }
  @problem("{column} should be {expected}, but is {found}")
}

// Names are printed in the report, where a line break or an escape code could forge a line.
pub fn Row.name(self, column: Str) -> Text {
  name = @cell(column)
  if name.is_empty() or name.chars.any(char => char < ' ' or char.is_unsafe_to_print()) {
    fail @bad_cell(column, "a name with no control characters")
  }

  name
}

pub fn Row.number(self, column: Str) -> Fraction {
  Fraction.read(@cell(column)) else fail @bad_cell(column, "a number such as 100, 12.5 or 33 1/3")
}

pub fn Row.cash(self, column: Str) -> Cash {
  Cash.read(@cell(column)) else fail @bad_cell(column, "an amount in whole cents, such as 1250.50")
}

pub fn Row.positive_number(self, column: Str) -> Fraction {
  number = @number(column)
  if number.sign() <= 0 { fail @bad_cell(column, "above zero") }
  number
}

pub fn Row.price(self, column: Str) -> Fraction {
  price = @number(column)
  if price.sign() < 0 { fail @bad_cell(column, "zero or more") }
  price
}

pub fn Row.date(self, column: Str) -> Date {
  Date.parse(@cell(column)) else fail @bad_cell(column, "a date such as 2027-01-31")
}

// Refuses a cell that would be ignored, since whoever filled it in expects it to count.
pub fn Row.require_empty(self, columns: [Str], reason: Str) {
  for column in columns {
    if @has(column) { fail @bad_cell(column, "empty {reason}") }
  }
}
