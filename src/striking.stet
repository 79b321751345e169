// The route that strikes one pair out of a draft.
import error
import json { Json }
import server/db { Db, Tx }
import server/http { SignedIn }
import server/verbs { Verbs }
import ./access
import ./audit { Obstacle }
import ./criteria { Criteria }
import ./drafts
import ./lists { Contents, ListView, SavedList }
import ./norms { Norms }
import ./spelling
import ./studies
import ./study_data { StudyData }
import ./trials { Trial }

pub fn add_routes(edit router: http.Router<Text>) {
  router.with(studies.long_work, group => {
    group.change_after("POST /lists/:id/strike", prepare, strike)
  })
}

type TypedWord = Text
  where spelling.normalize(it) is not none, "must be a word, as it could be written in a file"

data StrikeBody is Json { word: TypedWord }

// A strike, with its study's data at one revision.
data Prepared { id: Int, word: Text, revision: Int, norms: Frozen<Norms> }

// The data may take seconds to load, so that's done before the transaction. The strike is judged
// inside it, because other strikes may give its pair new neighbors in the meantime.
fn prepare(
  caller: SignedIn<Text>,
  take _key: http.CallKey,
  request: http.Request,
  id: Int,
  body: StrikeBody,
) -> Prepared {
  claim if succeeds { result.id == id and result.word == body.word }

  // It returns the data of this list's study, with its revision.
  claim before study_data.load(_, _, study) { drafts.is_study_of<SavedList>(id, study) }
  claim if succeeds {
    any StudyData.norms(loaded) returned norms {
      loaded.was_loaded()
        and result.revision == loaded.study.revision
        and identical(norms, result.norms.value)
    }
  }

  study_data.in_turn(() => {
    (_, loaded) =
      drafts.load<SavedList>(caller, id, list => { _ = position_to_strike(list, body.word) })
    norms = request.compute(() => Frozen.of(loaded.norms()))
    Prepared { id, word: body.word, revision: loaded.study.revision, norms }
  })
}

fn strike(caller: SignedIn<Text>, edit tx: Tx, prepared: Prepared) -> ListView {
  claim before drafts.find<SavedList>(_, _, id) {
    id == prepared.id and drafts.lock<SavedList>(_, _, id) returned _
  }

  claim before studies.find(_, _, study_id) {
    last drafts.find<SavedList> returned list and study_id == list.study_id
  }

  // Only a draft is changed, and only if its study is still at the revision that was loaded.
  claim never uses Db.write except [Tx.must_change]
  claim before Tx.must_change {
    last drafts.find<SavedList> returned list
      and list.frozen_at is none
      and last studies.find returned study
      and study.revision == prepared.revision
  }

  // The reply is the saved list. It has lost just a trial that shows the word, and has no new
  // problem.
  claim if succeeds {
    last drafts.find<SavedList> returned struck
      and result.is_view_of(struck)
      and last studies.find returned study
      and any position_to_strike(list, _) returned at {
        drafts.find<SavedList> returned list
          and is_struck(list.contents.value, at, prepared.word, struck.contents.value)
          and audit.may_be_removed(
            list.contents.value.trials, at, prepared.norms.value, study.criteria,
          )
      }
  }

  Prepared { id, word, revision, norms } = prepared
  drafts.lock<SavedList>(caller, edit tx, id)
  list = drafts.find<SavedList>(caller, edit tx, id)
  at = position_to_strike(list, word)

  // The study isn't locked, or strikes would pile up behind a large upload, each with its norms. A
  // change that commits later comes after the strike, and may spoil this draft as it may any other.
  study = studies.find(caller, edit tx, list.study_id)
  study.check_revision(revision)

  Contents { plan, trials } = list.contents.value
  contents = Contents { plan, trials: remove_or_refuse(trials, at, norms.value, study.criteria) }
  tx.must_change("""
    update {access.lists(caller)} set contents = {json.AsText(contents)} where id = {id}
    """)

  // A proof can't see what a statement does, so the row is checked before the commit.
  struck = drafts.find<SavedList>(caller, edit tx, id)
  if struck.contents.value != contents { panic("a strike wasn't stored as it was checked") }
  struck.view()
}

spec fn is_struck(before: Contents, at: Int, word: Str, after: Contents) -> Bool {
  0 <= at < before.trials.size
    and shows(before.trials[at], word)
    and after.trials == before.trials[..at] + before.trials[at + 1..]
    and after.plan == before.plan
}

spec fn shows(trial: Trial, word: Str) -> Bool {
  spelled = spelling.normalize(word)
  spelling.normalize(trial.prime) == spelled or spelling.normalize(trial.target) == spelled
}

fn position_to_strike(list: SavedList, word: Str) -> Size {
  if list.is_frozen() {
    fail error.conflict("a frozen list can't change", code: "list_is_frozen")
  }

  find_word(list.contents.value.trials, word)
    else fail error.conflict("no trial of the list shows that word", code: "word_not_in_list")
}

// An earlier version's draft may show a word in an older spelling, or even in two.
fn find_word(trials: [Trial], word: Str) -> Size? {
  claim match result {
    some(at) => at < trials.size and shows(trials[at], word)
    none => not any trial in trials { shows(trial, word) }
  }

  spelled = spelling.normalize(word)
  trials.find_where(trial => trial.prime == word or trial.target == word)
    else trials.find_where(trial => {
      spelling.normalize(trial.prime) == spelled or spelling.normalize(trial.target) == spelled
    })
}

// Returns the other trials, or fails with 409 if they would have a new problem.
fn remove_or_refuse(trials: [Trial], at: Size, norms: Norms, criteria: Criteria) -> List<Trial> {
  require at < trials.size

  if audit.obstacle_to_removal(trials, at, norms, criteria) is some(obstacle) {
    fail refusal(obstacle, at)
  }

  trials[..at] + trials[at + 1..]
}

// A message counts the trials from 1.
fn refusal(obstacle: Obstacle, at: Size) -> error.Error {
  match obstacle {
    :matched_control(control) => error.conflict(
      "the control word of trial {control + 1} is matched to this pair's prime, so strike that first",
      code: "unmatched_control",
    )
    :related_neighbors => error.conflict(
      "trials {at} and {at + 2} would become neighbors, and they have related words",
      code: "related_neighbors",
    )
  }
}
