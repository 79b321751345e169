// A slow, plain reading of the rules for sets, to compare the search and the audit with. Its
// studies are larger than those of model.tests, since an item takes up to five words.
import random { Rng }
import ./criteria { Criteria, Distance }
import ./design { Design }
import ./norms { Frequency, Norms }
import ./samples { norms_from }
import ./set_audit
import ./set_plan { SetPlan }
import ./set_search

const word_count = 36
const no_path = 99

// Words 10 and up are a letter longer than the rest.
fn name(word: Int) -> Text { "w{word}" }
fn number(word: Str) -> Int { word[1..].to_int() else panic("the study has no such word") }

data Study {
  criteria: Criteria,
  frequencies: List<Int>,  // A word that can't be shown has 0.
  cues: List<Int>,
  links: List<(Int, Int)> = [],
  distances: List<List<Int>>,
}

fn Study.add_random_link(edit self, edit rng: Rng) {
  (cue, response) = (rng.below(word_count), rng.below(word_count))
  @links.push((cue, response))
  @cues.push(cue)
  for from in 0..word_count {
    for to in 0..word_count {
      through_link = @distances[from][cue] + 1 + @distances[response][to]
      @distances[from][to] = min(@distances[from][to], through_link)
    }
  }
}

fn random_study(edit rng: Rng) -> Study {
  var study = Study {
    criteria: Criteria {
      depth: rng.between(1, 3),
      length_tolerance: rng.below(2),
      frequency_tolerance_percent: 50 * rng.below(4),
    },
    frequencies: List.filled_by(word_count, _ => [0, 1, 2, 2, 2, 2, 3, 3][rng.below(8)]),
    cues: List.filled_by(2 * word_count, _ => rng.below(word_count)),
    distances: List.filled_by(word_count, from => {
      List.filled_by(word_count, to => if from == to { 0 } else { no_path })
    }),
  }

  for _ in 0..rng.between(15, 70) { study.add_random_link(edit rng) }
  study
}

fn random_plan(depth: Int, edit rng: Rng) -> SetPlan {
  allowed = List.filled_by(depth, i => Distance(i + 1))
  SetPlan {
    targets: rng.between(1, 10),
    distances: rng.sample(allowed, rng.between(1, depth)),
    max_run: rng.between(1, 3),
    seed: u32(rng.below(1000)),
  }
}

// ## The model

// An unrelated pair has a distance of 0.
data Pair { prime: Int, target: Int, distance: Int }

// An item is its pairs, in the order of the conditions.
data PlainSet { items: List<List<Pair>>, lists: List<List<Pair>>, max_run: Int }

fn conditions(plan: SetPlan) -> List<Int> {
  [1, 2, 3].filter(distance => plan.distances.any(each => each == distance)) + [0]
}

fn Study.are_apart(self, one: Int, other: Int) -> Bool {
  min(@distances[one][other], @distances[other][one]) > @criteria.depth
}

fn Study.allows_pair(self, pair: Pair) -> Bool {
  Pair { prime, target, distance } = pair
  if @frequencies[prime] == 0 or @frequencies[target] == 0 { return false }
  if distance > 0 {
    return @distances[prime][target] == distance <= @distances[target][prime]
  }

  @cues.has(prime) and @cues.has(target) and @are_apart(prime, target)
}

fn Study.allows_item(self, item: [Pair]) -> Bool {
  control = item[item.size - 1].prime
  item.all(pair => {
    @allows_pair(pair)
      and (name(control).size - name(pair.prime).size).abs() <= @criteria.length_tolerance
      and 100 * (@frequencies[control] - @frequencies[pair.prime]).abs()
        <= @frequencies[pair.prime] * @criteria.frequency_tolerance_percent
  })
}

fn Study.allows_order(self, list: [Pair], max_run: Int) -> Bool {
  list.chunks_by(pair => pair.distance).all(run => run.size <= max_run)
    and every i in 1..list.size {
      [list[i - 1].prime, list[i - 1].target].all(word => {
        @are_apart(word, list[i].prime) and @are_apart(word, list[i].target)
      })
    }
}

fn has_no_repeats(items: [List<Pair>]) -> Bool {
  words = items.map(item => item[0].target) + items.join([]).map(pair => pair.prime)
  Set.of(words).size == words.size
}

fn Study.allows(self, set: PlainSet) -> Bool {
  for j, list in set.lists {
    if list.size != set.items.size or not @allows_order(list, set.max_run) { return false }
    for i, item in set.items {
      if not list.has(item[(i + j) % item.size]) { return false }
    }
  }

  has_no_repeats(set.items) and set.items.all(item => @allows_item(item))
}

// Tries every item in every gap.
fn Study.has_room(self, set: PlainSet, conditions: [Int]) -> Bool {
  for target in 0..word_count {
    var items: List<List<Pair>> = [[]]
    for distance in conditions {
      pairs = List
        .filled_by(word_count, prime => Pair { prime, target, distance })
        .filter(pair => @allows_pair(pair))
      items = items.flat_map(item => pairs.map(pair => item + [pair]))
    }

    for item in items {
      if not (@allows_item(item) and has_no_repeats(set.items + [item])) { continue }
      fits = every j in 0..set.lists.size {
        (list, pair) = (set.lists[j], item[(set.items.size + j) % item.size])
        any gap in 0..=list.size {
          @allows_order(list[..gap] + [pair] + list[gap..], set.max_run)
        }
      }

      if fits { return true }
    }
  }

  false
}

// ## To and from the code's types

fn Study.norms(self) -> Norms {
  var words = List<(Text, Frequency)>()
  for word, frequency in @frequencies {
    if frequency > 0 { words.push((name(word), Frequency.units(frequency))) }
  }

  norms_from(words, @links.map(((cue, response)) => (name(cue), name(response))), @cues.map(name))
}

fn plain(design: Design) -> PlainSet {
  distances = conditions(design.plan)
  PlainSet {
    items: design.items.map(item => List.filled_by(distances.size, i => Pair {
      prime: number(item.primes[i]),
      target: number(item.target),
      distance: distances[i],
    })),
    lists: List.filled_by(distances.size, list => design.trials(list).map(trial => Pair {
      prime: number(trial.prime),
      target: number(trial.target),
      distance: trial.distance() else 0,
    })),
    max_run: design.plan.max_run,
  }
}

// ## Tests

// The best of many attempts is seldom one that overlooked an item, so most sets here get just one.
test "a set keeps the rules, and is short only if no further item fits" (seed: u32) {
  var rng = random.new(seed)
  study = random_study(edit rng)
  for attempts in List.filled(10, 1) + [50] {
    plan = random_plan(study.criteria.depth, edit rng)
    set = plain(set_search.propose(plan, study.norms(), study.criteria, attempts))

    expect study.allows(set)
    expect set.items.size == plan.targets or not study.has_room(set, conditions(plan))
  }
}

test "a set's audit agrees with the model as links and frequencies change" (seed: u32) {
  var rng = random.new(seed), study = random_study(edit rng)
  plan = random_plan(study.criteria.depth, edit rng)
  design = set_search.propose(plan, study.norms(), study.criteria)

  for _ in 0..8 {
    problems = set_audit.problems(design, study.norms(), study.criteria)
    expect problems.is_empty() == study.allows(plain(design))
    if rng.chance(0.7) {
      study.add_random_link(edit rng)
    } else {
      word = rng.below(word_count)
      study.frequencies[word] = rng.below(4)
    }
  }
}
