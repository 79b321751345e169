// A study's files, kept in plain lists, to compare the server's SQL with.
import random { Rng }
import ./model { Few, Model, Sample, Word, names, word_count }

pub data Answer { cue: Word, response: Word, count: Few }

// A word that isn't listed has no frequency.
pub type WordList = [Few?; word_count]

pub data StudyModel {
  words: WordList = [none; word_count],
  uploads: Map<Int, List<Answer>> = Map(),
  revision: Int = 0,
}

// The criteria are those of `new_study` in scenes/setups.tests. Frequencies this small are only
// within 10% of each other if they're equal.
pub fn StudyModel.rules(self) -> Model {
  answers = @uploads.values().join([])

  var links = List<(Word, Word)>(), unusable = List<Word>()
  var frequencies: [Few; word_count] = [0; word_count], has_rare_responses = [false; word_count]
  for word in 0..word_count {
    frequencies[word] = @words[word] else 0
    is_measured = answers.any(answer => answer.cue == word or answer.response == word)
    if @words[word] is none or not is_measured { unusable.push(word) }

    for response in 0..word_count {
      given = answers.filter(answer => answer.cue == word and answer.response == response)
      if given.sum(answer => answer.count) >= 3 { links.push((word, response)) }
      if given.sum(answer => answer.count) is 1 | 2 { has_rare_responses[word] = true }
    }
  }

  Model(
    Sample {
      links,
      has_rare_responses,
      frequencies,
      depth: 2,
      length_tolerance: 0,
      frequency_tolerance_in_halves: 0,
    },
    unusable,
  )
}

// Few pairs are possible, so that their counts often have to be added up.
pub fn random_answers(edit rng: Rng) -> List<Answer> {
  List.filled_by(10, _ => {
    cue = rng.below(word_count)
    Answer { cue, response: (cue + [1, 1, 3, 11][rng.below(4)]) % word_count, count: rng.below(4) }
  })
}

pub fn random_words(edit rng: Rng) -> WordList {
  var words: WordList = [none; word_count]
  for edit frequency in words {
    if rng.chance(0.9) {
      frequency = if rng.chance(0.8) { 1 } else { 2 }
    }
  }

  words
}

pub fn answer_rows(answers: [Answer]) -> Text {
  answers.map(answer => "{names[answer.cue]},{names[answer.response]},{answer.count}").join(" ")
}

// Writes the rows in some order, as one of many spreadsheets might.
pub fn saved_somehow(take answers: List<Answer>, edit rng: Rng) -> Text {
  var rows: List<List<Text>> = [["cue", "response", "count", "note"]], columns = [0, 1, 2, 3]
  rng.shuffle(edit answers)
  rng.shuffle(edit columns)
  for Answer { cue, response, count } in answers {
    rows.push([names[cue], names[response], count.zero_pad(rng.between(1, 2)), "{rng.below(9)}"])
  }

  separator = [",", ";", "\t", "|"][rng.below(4)]
  lines = rows.map(row => columns.map(at => typed_somehow(row[at], edit rng)).join(separator))
  lines.join(if rng.chance(0.5) { "\n" } else { "\r\n" })
}

fn typed_somehow(cell: Str, edit rng: Rng) -> Text {
  match rng.below(4) {
    0 => "\"{cell}\""
    1 => " {cell} "
    2 => cell.upper_ascii()
    else => cell
  }
}

pub fn have_same_rows(one: [Answer], other: [Answer]) -> Bool {
  (one + other).all(answer => {
    one.count(each => each == answer) == other.count(each => each == answer)
  })
}

pub fn word_rows(words: WordList) -> Text {
  var rows = List<Text>()
  for word, listed in words {
    if listed is some(frequency) { rows.push("{names[word]},{frequency}") }
  }

  rows.join(" ")
}
