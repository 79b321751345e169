import tasks

test "a word list may come from a program or from a Dutch spreadsheet" {
  file = each(
    "word,frequency\nleeuw,1.500\n",
    "\u{feff}Frequency;Word;Note\r\n1,5; Leeuw ;dier\r\n",
    "word\tfrequency\nleeuw\t1.5",
  )
  expect read_words(file) == [WordFrequency { word: "leeuw", frequency: 1.5 }]
}

test "a bad row is refused with its line" {
  row = each("KAT,2", ",2", "hond,-1", "hond,veel", "hond,", "hond", "hond,1,5", "\"hond,2")
  _ = read_words("word,frequency\nkat,1\n{row}\n") catch e {
    expect e.status == 400 and e.reason.contains("line 3")
    return
  }

  expect false
}

expect read_words("") fails error.Error { status: 400, .. }
expect read_words("word,frequency\n") fails error.Error { status: 400, .. }
expect read_words("kat,1\nhond,2\n") fails error.Error { status: 400, .. }
expect read_words("word;frequency\nkat;1.500\n") fails error.Error { status: 400, .. }

expect read_words(concat(["word,frequency\nzee", [0xeb], "n,1"])) fails error.Error {
  status: 400,
  ..,
}

// Returns the frequency, or else why it's refused.
fn frequency_in(cell: Str, separator: Str) -> Text {
  rows = read_words("word{separator}frequency\nzon{separator}{cell}") catch e {
    expect e.status == 400
    return e.reason.trim_suffix(", on line 2")
  }

  rows[0].frequency.text()
}

const out_of_range: Str = "must be 0 to 1000000000000"
const not_a_frequency: Str = "must be a number with at most 4 decimal places"

type Power = Int where -14 <= it <= 14

// Writes `digits` times ten to this power, without an exponent.
fn written_out(digits: Int, power: Int) -> Text {
  if power >= 0 { return "{digits}" + "0".repeat(power) }
  padded = digits.zero_pad(1 - power)
  "{padded[..padded.size + power]}.{padded[padded.size + power..]}"
}

test "a frequency is judged by its value, however it's written" (
  digits: u16,
  power: Power,
  exponent: Power,
) {
  units = i128(digits) * i128(Int(10).pow(max(power + 4, 0)))
  divisor = i128(Int(10).pow(max(-power - 4, 0)))
  expected = if units % divisor != 0 {
    copy not_a_frequency
  } else if units / divisor > i128(Int(10).pow(16)) {
    copy out_of_range
  } else {
    Frequency.units(Int(units / divisor)).text()
  }

  mantissa = written_out(digits, power - exponent)
  as_r_writes_it = "{if exponent < 0 { "-" } else { "+" }}{exponent.abs().zero_pad(2)}"
  for cell in [written_out(digits, power), "{mantissa}E{exponent}", "{mantissa}e{as_r_writes_it}"] {
    expect frequency_in(cell, ",") == expected
    expect frequency_in(cell.replace(".", ","), ";") == expected
  }
}

test frequency_in {
  "1e+12", ","                     => "1000000000000.0000"
  "1000000000000.0001", ","        => out_of_range
  "-1e3", ","                      => out_of_range
  "1e99999999999999999999999", "," => out_of_range
  "1e-9999", ","                   => not_a_frequency
  "0e+9999", ","                   => "0.0000"
  "1e+", ","                       => not_a_frequency
  "inf", ","                       => not_a_frequency
  "\"1,5e+05\"", ","               => not_a_frequency
  " ", ","                         => "is empty, but {not_a_frequency}"
  "1.2e+05", ";"                   => "has a point, but its decimal mark should be a comma"
}

test "a file may have as many rows as the limit, and no more" {
  file = "word,frequency\nkat,1\nhond,2\n"
  expect read_rows<WordCells, WordCells>(file, 2, (row, _, _) => row).size == 2
  expect read_rows<WordCells, WordCells>(file, 1, (row, _, _) => row) fails error.Error {
    status: 413,
    ..,
  }
}

expect read_counts("cue,response,count\nKat,Hond,12")
  == [Association { cue: "kat", response: "hond", count: 12 }]

test "a count is a whole number of people" {
  count = each("-1", "1.5", "", "1000000001")
  expect read_counts("cue,response,count\nkat,hond,{count}") fails error.Error { status: 400, .. }
}

table Heading | typed: Str {
  note        | "note"
  loud_note   | " NOTE"
  long_note   | "\"no\r\nte\""
  blank       | ""
  space       | " "
  cue         | "\"Cue\""
  count       | "count "
  word        | "word"
  frequency   | "FREQUENCY"
}

type Extras = List<(Heading, u8)> where it.size <= 5

// Adds the extra columns to a header and one row, each at some position.
fn with_columns(header: Str, row: Str, extras: Extras, separator: Str) -> Text {
  var names = header.words().map(name => copy name), cells = row.words().map(cell => copy cell)
  for (heading, position) in extras {
    at = Int(position) % (names.size + 1)
    names.insert(at, heading.typed)
    cells.insert(at, "7")
  }

  "{names.join(separator)}\r\n{cells.join(separator)}"
}

fn refusal_of(counts: Text) -> Text? {
  _ = read_counts(counts) catch e { return "{e.reason}" }
  none
}

test "other columns make no difference, whatever their names, unless one is a column that's read" (
  extras: Extras,
) {
  (start, separator) = (each("", "\u{feff}", "\n\r\n"), each(",", ";"))

  words = start + with_columns("word frequency", "zon 10", extras, separator)
  if extras.any(((heading, _)) => heading is :word | :frequency) {
    expect read_words(words) fails error.Error { status: 400, .. }
  } else {
    expect read_words(words) == [WordFrequency { word: "zon", frequency: 10 }]
  }

  counts = start + with_columns("cue response count", "zon maan 3", extras, separator)
  if extras.any(((heading, _)) => heading is :cue | :count) {
    line = 1 + start.count("\n")
    expect refusal_of(counts) == "two columns have the same name, on line {line}"
  } else {
    expect read_counts(counts) == [Association { cue: "zon", response: "maan", count: 3 }]

    // A later row still needs a cell for each column, and is refused with its own line.
    line = counts.count("\n") + 2
    expect refusal_of("{counts}\nkat")
      == "a row has a different number of cells than the header, on line {line}"
  }
}

test "two stray quotes don't swallow the rows between them" {
  rows = each("kat,\"hond,1\nmuis,kaas\",2", "\",muis,2\n\",kaas,3")
  file = "cue,response,count\nzon,maan,3\n{rows}".replace(",", each(",", "\t"))
  _ = read_counts(file) catch e {
    expect e.status == 400 and e.reason.contains("line 3")
    return
  }

  expect false
}

expect read_words("word,frequency\n\"kat,1\nhond\",2") fails error.Error { status: 400, .. }
expect read_words("word,frequency,note\nkat,1,\"two\nlines\"\nhond,2,").size == 2

test "ditto marks in a column of notes don't swallow a row" {
  _ = read_counts(
    "cue,response,count,note\nzon,maan,3,klas 2\nkat,hond,5,\"\nmuis,kaas,4,\""
  ) catch e {
    expect e.status == 400 and e.reason.contains("line 3")
    return
  }

  expect false
}

// Puts a quote at the start of one cell, and at the end of the same or a later one. Cells are
// numbered across the rows, from the header's first.
fn with_stray_quotes(take rows: List<List<Text>>, first: Size, last: Size) -> List<List<Text>> {
  width = rows[0].size
  rows[first / width][first % width].insert(0, "\"")
  rows[last / width][last % width].add("\"")
  rows
}

test "wherever two stray quotes fall, a file is read in full or refused" {
  lines = ["id cue response count note", "1 zon maan 3 a", "2 kat hond 5 b", "3 muis kaas 4 c"]
  rows = lines.map(line => line.words().map(cell => copy cell))
  (separator, middle_break) = (each(",", ";", "\t", "|"), each("\n", "\r\n", "\r"))
  whole = read_counts(rows.map(row => row.join(separator)).join("\n"))

  for first in 0..20 {
    for last in first..20 {
      typed = with_stray_quotes(rows, first, last).map(row => row.join(separator))
      file = "{typed[0]}\n{typed[1]}{middle_break}{typed[2]}\n{typed[3]}"
      if first == last and middle_break != "\r" {
        expect read_counts(file) == whole
      } else {
        expect read_counts(file) fails error.Error { status: 400, .. }
      }
    }
  }
}

// NFKC makes U+FDFA eleven times as long, and has to sort a run of accents.
test "an enormous cell is refused without using much more memory than its file" {
  var cells: List<Text> = ["kat", "hond", "1"]
  cells[each(0..3)] = each("\u{fdfa}", "\u{301}\u{316}", "a ", "İ", "9").repeat(300_000)
  file = "cue,response,count\n{cells.join(",")}"
  limits = tasks.Limits { memory: 8 * file.size }
  expect tasks.isolated(limits, () => read_counts(file)) fails error.Error { status: 400, .. }
}

test "an enormous word or frequency in a word list is refused without using much more memory" {
  row = each("{"\u{fdfa}".repeat(300_000)},1", "kat,{"9".repeat(300_000)}")
  file = "word,frequency\n{row}"
  limits = tasks.Limits { memory: 8 * file.size }
  expect tasks.isolated(limits, () => read_words(file)) fails error.Error { status: 400, .. }
}

// Puts `cell` in one column of line 3, in a file that's both a word list and a file of counts, and
// returns the words that the reader of that column finds.
fn words_with(cell: Str, column: Str, separator: Str) -> List<Text> {
  header = ["word", "frequency", "cue", "response", "count", "note"]
  first = ["kat", "1", "kat", "hond", "1", "NA"]
  second = header.map(name => if name == column { copy cell } else { "2" })
  file = [header.join(separator), first.join(separator), second.join(separator)].join("\r\n")
  match column {
    "word" => read_words(file).map(row => row.word)
    "cue" => read_counts(file).map(row => row.cue)
    else => read_counts(file).map(row => row.response)
  }
}

test "a missing value is refused wherever a word is read, however it's padded or quoted" {
  cell = each("NA", " NA  ", "\u{a0}NA", `"NA"`, `" NA "`)
  _ = words_with(cell, each("word", "cue", "response"), each(",", ";", "\t", "|")) catch e {
    expect e.status == 400 and e.reason.contains("line 3")
    expect e.reason.contains(`remove missing values, or write the word as "na"`)
    return
  }

  expect false
}

test "a word that only resembles a missing value is read, and other columns may have one" {
  word = each("na", "Na", "nA", "DNA", "NAAM", "NA NA")
  cell = each("{word}", "\" {word} \"")
  expect words_with(cell, each("word", "cue", "response"), ",")[1] == word.lower_ascii()
}
