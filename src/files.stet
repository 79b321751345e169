// Reads the CSV files that assistants upload. One bad row refuses the whole file, with its line.
import csv { Csv, DecimalMark }
import decimal
import error
import sql { Row }
import unicode
import ./norms { FourPlaces, Frequency, max_frequency }
import ./spelling

// A study's counts have to fit these limits together.
pub const max_bytes = 100_000_000
pub const max_associations = 2_000_000

pub const max_words = 1_000_000

pub data WordFrequency is Row { word: Text, frequency: Frequency }

// The csv library would refuse a Frequency that's written as 1e+05.
data WordCells is Csv { word: Text, frequency: Text }

pub fn read_words(file: [u8]) -> List<WordFrequency> {
  var seen = Set<Text>()
  read_rows<WordCells, WordFrequency>(file, max_words, (row, line, mark) => {
    frequency = read_frequency(row.frequency, line, mark)
    word = read_word(row.word, line)
    if not seen.add(word) {
      fail error.bad_request("line {line} repeats an earlier word")
    }

    WordFrequency { word, frequency }
  })
}

fn read_frequency(cell: Str, line: Int, mark: DecimalMark) -> Frequency {
  if cell.is_empty() {
    fail bad_frequency(line, "is empty, but must be a number with at most 4 decimal places")
  }

  if mark is :comma and cell.has('.') {
    fail bad_frequency(line, "has a point, but its decimal mark should be a comma")
  }

  number = decimal.Unbounded.read(if mark is :comma { cell.replace(",", ".") } else { copy cell })
  if number is some(value) and value.size().1 <= FourPlaces.places {
    return frequency_of(value) else fail bad_frequency(line, "must be 0 to {max_frequency}")
  }

  fail bad_frequency(line, "must be a number with at most 4 decimal places")
}

fn frequency_of(number: decimal.Unbounded) -> Frequency? {
  Frequency.of(try number.to<FourPlaces>())
}

fn bad_frequency(line: Int, take message: error.Sentence) -> error.Error {
  csv.RecordError { column: "frequency", line, message }.error()
}

type People = Int where 0 <= it <= 1_000_000_000

// `count` people thought of `response` when they saw `cue`.
pub data Association is Csv, Row { cue: Text, response: Text, count: People }

pub fn read_counts(file: [u8]) -> List<Association> {
  read_rows<Association, Association>(file, max_associations, (row, line, _) => Association {
    cue: read_word(row.cue, line),
    response: read_word(row.response, line),
    count: row.count,
  })
}

fn read_word(cell: Str, line: Int) -> Text {
  if has_line_break(cell) {
    fail error.bad_request("a word runs past the end of line {line}, so look for a stray quote")
  }

  // Statistics software writes this for a missing value, and it would be spelled as a Dutch word.
  if unicode.trim(cell) == "NA" {
    fail error.bad_request(
      "line {line} has NA, so remove missing values, or write the word as \"na\""
    )
  }

  spelling.normalize(cell) else fail error.bad_request(
    "a word must have 1 to {spelling.max_word_bytes} bytes and no control characters, on line {line}"
  )
}

fn has_line_break(cell: Str) -> Bool { cell.has('\n') or cell.has('\r') }

// Two stray quotes, such as ditto marks, make one cell of all the rows between them. It has their
// separators, which tells it from most notes of several lines.
fn check_quotes(cells: [Text], separator: csv.Separator, line: Int) {
  if cells.any(cell => has_line_break(cell) and cell.has(separator)) {
    fail error.bad_request(
      "a cell on line {line} seems to hold several rows, so look for a stray quote"
    )
  }
}

const max_columns = 1_000

// A csv reader refuses any name that's in the header twice, unless it's empty. So this gives the
// file a new header, with the names that are read in lower case, and the others empty.
fn with_plain_header(text: Str, separator: csv.Separator, names_to_read: [Text]) -> Text {
  var header = csv.reader(text, separator)
  header.max_cells = max_columns
  if not header.next() { return "" }
  check_quotes(header.row, separator, header.line)

  names = header.row.map(cell => {
    name = cell.trim().lower_ascii()
    if names_to_read.has(name) { name } else { "" }
  })

  // A refusal names its row's line, so no row may move. The old header may come after blank lines,
  // and may take several lines if a quoted name has a line break. The new one takes just the first
  // of those, and leaves the others blank, since a reader skips blank lines.
  first_line = header.line
  last_line = first_line + header.row.sum(cell => cell.count("\n"))

  var new_header = "\n".repeat(first_line - 1)
  csv.add_exact_row(edit new_header, names, separator)
  new_header + "\n".repeat(last_line - first_line) + after_line(text, last_line)
}

// Returns what follows this line of the text, counting from 1.
fn after_line(text: Str, line: Int) -> Str {
  var rest = text
  for _ in 0..line { rest = rest.cut('\n').1 else "" }
  rest
}

// `convert` is given each row, its line and the file's decimal mark.
fn read_rows<T: Csv + Owned, R: Owned>(
  file: [u8],
  max_rows: Int,
  convert: fn(T, Int, DecimalMark) -> R fails error.Error,
) -> List<R> {
  text = file.utf8() else fail error.bad_request("the file must be UTF-8")
  separator = csv.guess_separator(text)

  // A Dutch spreadsheet writes semicolons and decimal commas.
  mark: DecimalMark = if separator == ';' { :comma } else { :point }
  options = csv.RecordOptions { trim_cells: true, decimal_mark: mark }

  var rows = List<R>()
  {
    plain_text = with_plain_header(text, separator, csv.column_names<T>())
    var reader = csv.named_reader(plain_text, separator, max_cells: max_columns)
    while reader.next() {
      if rows.size == max_rows { fail error.new(413, "the file has over {max_rows} rows") }
      check_quotes(reader.row, separator, reader.line)
      rows.push(convert(reader.decode<T>(options) catch e { fail e.error() }, reader.line, mark))
    }
  } catch csv.ParseError(e) {
    fail e.error()
  }

  if rows.is_empty() {
    fail error.bad_request("the file must have a header and at least one row")
  }

  rows
}
