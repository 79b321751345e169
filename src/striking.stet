// The route that strikes one pair out of a draft.
import error
import json { Json }
import server/db { Tx }
import server/http { SignedIn }
import server/verbs { Verbs }
import ./access
import ./audit { Obstacle }
import ./criteria { Criteria }
import ./lists { Contents, ListView, SavedList }
import ./norms { Norms }
import ./spelling
import ./studies
import ./study_data
import ./trials { Trial }

pub fn add_routes(edit router: http.Router<Text>) {
  router.with(studies.long_work, group => {
    group.change_after("POST /lists/:id/strike", prepare, strike)
  })
}

type TypedWord = Text
  where spelling.normalize(it) is not none, "must be a word, as it could be written in a file"

data Order is Json { word: TypedWord }

// A strike, with its study's data at one revision.
data Prepared { id: Int, word: Text, revision: Int, norms: Frozen<Norms> }

// The data may take seconds to load, so that's done before the transaction. The strike is judged
// inside it, because other strikes may give its pair new neighbors in the meantime.
fn prepare(
  caller: SignedIn<Text>,
  take _key: http.CallKey,
  request: http.Request,
  id: Int,
  order: Order,
) -> Prepared {
  study_data.in_turn(() => {
    loaded = db.snapshot(tx => {
      list = lists.find(caller, edit tx, id)
      _ = position_to_strike(list, order.word)  // These refusals needn't wait for the data.
      study_data.load(caller, edit tx, studies.find(caller, edit tx, list.study_id))
    })

    norms = request.compute(() => Frozen.of(loaded.norms()))
    Prepared { id, word: order.word, revision: loaded.study.revision, norms }
  })
}

fn strike(caller: SignedIn<Text>, edit tx: Tx, prepared: Prepared) -> ListView {
  Prepared { id, word, revision, norms } = prepared
  lists.lock(caller, edit tx, id)
  list = lists.find(caller, edit tx, id)
  at = position_to_strike(list, word)

  // The study isn't locked, or strikes would pile up behind a large upload, each with its norms. A
  // change that commits later comes after the strike, and may spoil this draft as it may any other.
  study = studies.find(caller, edit tx, list.study_id)
  study.check_revision(revision)

  Contents { plan, trials } = list.contents.value
  contents = Contents { plan, trials: without(trials, at, norms.value, study.criteria) }
  tx.must_change("""
    update {access.lists(caller)} set contents = {json.AsText(contents)} where id = {id}
    """)

  // A proof can't see what a statement does, so the row is checked before the commit.
  struck = lists.find(caller, edit tx, id)
  if struck.contents.value != contents { panic("a strike wasn't stored as it was checked") }
  struck.view()
}

fn position_to_strike(list: SavedList, word: Str) -> Size {
  if list.is_frozen() {
    fail error.conflict("a frozen list can't change", code: "list_is_frozen")
  }

  find_word(list.contents.value.trials, word)
    else fail error.conflict("no trial of the list shows that word", code: "word_not_in_list")
}

// An earlier version's draft may show a word in an older spelling, or even in two.
fn find_word(trials: [Trial], word: Str) -> Size? {
  spelled = spelling.normalize(word)
  trials.find_where(trial => trial.prime == word or trial.target == word)
    else trials.find_where(trial => {
      spelling.normalize(trial.prime) == spelled or spelling.normalize(trial.target) == spelled
    })
}

fn without(trials: [Trial], at: Size, norms: Norms, criteria: Criteria) -> List<Trial> {
  require at < trials.size

  if audit.obstacle_to_removal(trials, at, norms, criteria) is some(obstacle) {
    fail refusal(obstacle, at)
  }

  trials[..at] + trials[at + 1..]
}

// A message counts the trials from 1.
fn refusal(obstacle: Obstacle, at: Size) -> error.Error {
  match obstacle {
    :matched_control(control) => error.conflict(
      "the control word of trial {control + 1} is matched to this pair's prime, so strike that first",
      code: "unmatched_control",
    )
    :related_neighbors => error.conflict(
      "trials {at} and {at + 2} would become neighbors, and they have related words",
      code: "related_neighbors",
    )
  }
}
