import ./samples { norms_of, to_depth }

const chains: Str = "kat>hond leeuw>tijger>strepen tafel wolk"

const sound: List<Trial> = [
  Trial { prime: "kat", target: "hond", relation: :related(1) },
  Trial { prime: "tafel", target: "wolk", relation: :unrelated("leeuw") },
  Trial { prime: "leeuw", target: "strepen", relation: :related(2) },
]

fn report(trials: [Trial], links: Str, never_asked: Str = "") -> Text {
  problems(trials, norms_of(links, never_asked), to_depth(2))
    .map(problem => "{problem.kind} {problem.words.join(" ")}")
    .join("; ")
}

fn with_trial(at: Size, trial: Trial) -> List<Trial> {
  var trials = copy sound
  trials[at] = trial
  trials
}

expect report(sound, chains) == ""
expect report([], "") == ""

test "a control word is related in either direction, up to the depth and no further" {
  expect report(sound, "{chains} tafel>wit>wolk") == "related_control tafel wit wolk"
  expect report(sound, "{chains} wolk>wit>tafel") == "related_control wolk wit tafel"
  expect report(sound, "{chains} wolk>wit>laken>tafel") == ""
  expect report(sound, "{chains} wolk>wit tafel>wit") == ""
}

test "an indirect pair has no shortcut either way, and no detour" {
  expect report(sound, "{chains} leeuw>strepen") == "path_too_short leeuw strepen"
  expect report(sound, "{chains} strepen>leeuw") == "path_too_short strepen leeuw"
  expect report(sound, "{chains} strepen>tijger>leeuw") == ""
  expect report(sound, chains.replace("tijger", "tijger>zebra"))
    == "no_path_at_distance leeuw strepen"
}

test "any word of a trial may be linked to its neighbor" {
  (one, other) = (each("kat", "hond"), each("tafel", "wolk"))
  expect report(sound, "{chains} {one}>x>{other}") == "related_neighbors {one} x {other}"
  expect report(sound, "{chains} {other}>x>{one}") == "related_neighbors {other} x {one}"
}

test "trials that aren't neighbors may be linked" {
  expect report(sound, "{chains} kat>leeuw") == ""
}

test "a word repeats even if its trials are far apart" {
  again = Trial { prime: "hond", target: "bot", relation: :related(1) }
  expect report(sound + [again], "{chains} hond>bot") == "repeated_word hond"
}

test "a control word matches a related prime of its own list" {
  prime = each("kat", "tafel", "stoel")
  control = Trial { prime: "tafel", target: "wolk", relation: :unrelated(prime) }
  expect report(with_trial(1, control), "{chains} stoel") == "unmatched_control tafel {prime}"
}

test "a word that the study doesn't know isn't taken for an unrelated one" {
  expect report(sound, chains.replace("wolk", "")) == "unusable_word wolk; never_a_cue wolk"
}

test "each word of an unrelated pair has to be a cue, but a related pair's target needn't be" {
  expect report(sound, chains, never_asked: "hond strepen") == ""
  expect report(sound, chains, never_asked: "tafel wolk") == "never_a_cue tafel; never_a_cue wolk"
  expect report(sound, "{chains} tafel>wolk", never_asked: "wolk")
    == "never_a_cue wolk; related_control tafel wolk"
}

fn obstacle(at: Size, links: Str) -> Obstacle? {
  obstacle_to_removal(sound, at, norms_of(links), to_depth(2))
}

test "a trial can't be taken from between two that are related" {
  (one, other) = (each("kat", "hond"), each("leeuw", "strepen"))
  expect obstacle(1, "{chains} {one}>x>{other}") == :related_neighbors
  expect obstacle(1, "{chains} {other}>x>{one}") == :related_neighbors
  expect obstacle(1, "{chains} {one}>x>y>{other}") is none
  expect obstacle(0, "{chains} {one}>{other}") is none
}

test "a prime can't be taken from a control word, unless that no longer matches it" {
  expect obstacle(2, chains) == :matched_control(1)
  expect obstacle(2, chains.replace("leeuw", "zebra")) is none
}
