// Reads all of a study's data, as it is at one revision.
import error
import sql { Row }
import server/db { Tx }
import server/http { SignedIn }
import server/slots
import ./access
import ./files { WordFrequency }
import ./lexicon { Lexicon }
import ./norms { Frequency, Norms }
import ./studies { Study }

data Link is Row { cue: Text, response: Text }

pub type StudyData {
  pub readonly study: Study,
  usable_words: List<WordFrequency>,
  links: List<Link>,
  cues: List<Text>,
}

// A large study takes a database connection for seconds, and most of a gigabyte while it's used. So
// only a few are in use at once, and one account can't take every turn.
const max_in_use = 4

pub inline fn in_turn<R>(work: fn() -> R fails error.Error) -> R {
  slots.run_when_free("study data", () => max_in_use, 4m, max_per_tenant: max_in_use - 1, work)
    else fail error.new(503, "too many studies are in use")
}

// The rows are sorted, so that a seed's list doesn't depend on how the data was split into files.
pub fn load(caller: SignedIn<Text>, edit tx: Tx, study: Study) -> StudyData {
  claim if succeeds { result.study == study }

  counts = access.associations_of(caller, study.id)

  // A word may be shown if it's both in the word list and in an upload.
  // This is a union and not a join, because Postgres takes a new study to have almost no words, and
  // would scan all of its counts for each one.
  usable_words = tx.all<WordFrequency>("""
    select word, max(frequency) as frequency
    from (
      select word, frequency from {access.words(caller)} where study_id = {study.id}
      union all
      select distinct unnest(array[cue, response]), null::numeric from {counts}
    ) as listed_or_measured
    group by word having count(*) = 2
    order by word
    """)

  links = tx.all<Link>("""
    select cue, response from {counts}
    group by cue, response having sum(count) >= {study.criteria.min_count}
    order by cue, response
    """)

  // Postgres's parallel `distinct` can take minutes if there are far more cues than it expects.
  cues = tx.all<Text>("select cue from {counts} where count >= 1 group by cue")

  StudyData { study, usable_words, links, cues }
}

// For a handler's claims: this is what `load` returned, and it was asked for this study.
pub spec fn StudyData.was_loaded(self) -> Bool {
  any load(_, _, study) returned loaded { loaded == self and study == @study }
}

spec fn has_link(links: [Link], cue: Str, response: Str) -> Bool {
  any link in links { link.cue == cue and link.response == response }
}

pub fn StudyData.norms(self) -> Norms {
  // The network has every link that was loaded, and no other.
  claim every cue: Text {
    every response: Text {
      result.lexicon.has_link(cue, response) == has_link(@links, cue, response)
    }
  }

  // Just the loaded words may be shown, and each has its own frequency.
  claim every each in @usable_words { result.frequencies.has(each.word) }
  claim every word, frequency in result.frequencies {
    any each in @usable_words { each.word == word and each.frequency == frequency }
  }

  claim every word: Text { result.cues.has(word) == @cues.has(word) }

  var lexicon = Lexicon.new(), frequencies = Map<Text, Frequency>()
  for each in @usable_words {
    // Adding a word adds no link.
    invariant every cue: Text {
      every response: Text { not lexicon.has_link(cue, response) }
    }

    _ = lexicon.add_word(each.word)
    frequencies[each.word] = each.frequency
  }

  for i, link in @links {
    // It has just the links that came before this one.
    invariant every cue: Text {
      every response: Text {
        lexicon.has_link(cue, response) == has_link(@links[..i], cue, response)
      }
    }

    lexicon.add_link(link.cue, link.response)
  }

  Norms.new(lexicon, frequencies, Set.of(@cues))
}
