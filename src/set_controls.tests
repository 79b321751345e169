import ./model { Sample, Word, word_count }
import ./norms { is_match }

test "the controls are the cues that match some prime of each condition" (
  sample: Sample,
  direct: List<Word>,
  indirect: List<Word>,
) {
  norms = sample.norms()
  pool = Pool.new(norms, sample.criteria())
  primes = [direct.map(word => Node(word)), indirect.map(word => Node(word))]
  expected = List.filled_by(word_count, word => Node(word)).filter(word => {
    pool.cues.has(word) and primes.all(choices => choices.any(prime => {
      is_match(pool.measures_of(word), pool.measures_of(prime), pool.criteria)
    }))
  })

  controls = Controls.new(pool)
  expect controls.matching_each(primes).iter().map(at => controls.word_at(at)).sorted() == expected
}
