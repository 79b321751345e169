"""Makes up a study the size of published association norms."""
import collections
import itertools
import random

from .studies import start_study

MIN_COUNT, LETTERS, PERCENT = 3, 1, 20
WORDS, CUES, RESPONSES_PER_CUE = 40_000, 12_000, 300


def generate():
    """Most words are linked from a handful of cues, and the commonest from hundreds."""
    rng = random.Random(1)
    words = [f"w{i}" + "e" * rng.randrange(8) for i in range(WORDS)]
    frequencies = {word: 1 + 1_000_000 // (i + 10) for i, word in enumerate(words)}
    popularity = list(itertools.accumulate(1 / (i + 60) for i in range(WORDS)))
    strength = list(itertools.accumulate(1 / rank for rank in range(1, 121)))
    counts = []
    for cue in words[:CUES]:
        associates = rng.choices(words, cum_weights=popularity, k=len(strength))
        given = rng.choices(associates, cum_weights=strength, k=RESPONSES_PER_CUE)
        counts += [(cue, response, count) for response, count in collections.Counter(given).items()]
    return frequencies, counts


def start_with_norms(depth, frequencies, counts):
    """Starts a study with what `generate` returned, and returns its address."""
    return start_study(
        depth=depth,
        min_count=MIN_COUNT,
        letters=LETTERS,
        percent=PERCENT,
        words=frequencies.items(),
        counts=counts,
    )
