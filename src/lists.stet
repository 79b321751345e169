// The routes that draft a single list and show it. src/drafts.stet has what they share with those
// for sets, and says why each has its own handlers.
import error
import json { Json }
import sql { Row }
import server/db { Page, Tx }
import server/http { Created, SignedIn }
import server/row
import server/row_ids { Id }
import server/verbs { Verbs }
import ./access { Lists }
import ./audit
import ./criteria { Criteria, Distance }
import ./drafts { NewDraft, Summary }
import ./norms { Norms }
import ./paths { Paths }
import ./plan { Plan, Shortfall, max_trials }
import ./list_search
import ./studies { Paging }
import ./study_data { StudyData }
import ./trial_views { TrialView, have_no_paths, have_paths, views_of }
import ./trials { Trial }

pub fn add_routes(edit router: http.Router<Text>) {
  router.with(studies.long_work, group => {
    group.change_after("POST /studies/:study_id/lists", draft, save_draft)
  })

  router.query("GET /studies/:study_id/lists", list_summaries)
  router.query("GET /lists/:id", show)
}

// ## Drafting

fn draft(
  caller: SignedIn<Text>,
  take _key: http.CallKey,
  request: http.Request,
  study_id: Int,
  plan: Plan,
) -> NewDraft<Contents> {
  claim if succeeds { result.study_id == study_id and result.contents.plan == plan }

  // The trials keep the rules on this study's data, at the revision that's saved with them.
  claim before study_data.load(_, _, study) { studies.find(_, _, study_id) returned study }
  claim if succeeds {
    any StudyData.norms(loaded) returned norms {
      loaded.was_loaded()
        and result.revision == loaded.study.revision
        and audit.is_sound(result.contents.trials, norms, loaded.study.criteria)
    }
  }

  study_data.in_turn(() => {
    loaded = drafts.load_study(caller, study_id, criteria => check_plan(plan, criteria))
    trials = request.compute(() => build(plan, loaded.norms(), loaded.study.criteria))
    NewDraft { study_id, revision: loaded.study.revision, contents: Contents { plan, trials } }
  })
}

fn check_plan(plan: Plan, criteria: Criteria) {
  if not (1 <= plan.size() <= max_trials) {
    fail error.bad_request("a list must ask for 1 to {max_trials} pairs")
  }

  if plan.unrelated == plan.size() {
    fail error.bad_request("a list needs related pairs, for its control words to be matched to")
  }

  drafts.check_depth(plan.indirect.map(each => Distance(each.distance)), criteria)
}

fn build(plan: Plan, norms: Norms, criteria: Criteria) -> List<Trial> {
  claim audit.is_sound(result, norms, criteria)

  trials = list_search.propose(plan, norms, criteria)
  if not audit.problems(trials, norms, criteria).is_empty() {
    panic("the search proposed a list that breaks a rule")
  }

  trials
}

fn save_draft(caller: SignedIn<Text>, edit tx: Tx, new: NewDraft<Contents>) -> Created<ListView> {
  claim if succeeds { result.value.shows(new.contents) }

  saved = row.required(tx.execute_one<SavedList>("""
    insert into {access.lists(caller).under_parent(new.study_id)} (revision, contents)
    values ({new.revision}, {json.AsText(new.contents)}) returning *
    """))

  // A proof can't see what a statement does, so the row is checked before the commit.
  if saved.contents.value != new.contents { panic("a draft wasn't stored as it was audited") }
  Created(saved.view())
}

// ## Showing

pub data Contents { plan: Plan, trials: List<Trial> }
pub Contents is Json { is_saved = true }

pub data SavedList {
  id: Id<Lists>,
  study_id: Int,
  revision: Int,  // Of the study's data, when the list was frozen or else drafted.
  contents: json.AsText<Contents>,
  frozen_at: Moment?,
  paths: json.AsText<Paths>?,
}

pub SavedList is Row

pub SavedList is drafts.Saved {
  kind = :list
  Table = Lists
  fn rows(caller: SignedIn<Text>) -> sql.Writable<Lists, sql.Children> { access.lists(caller) }

  fn study(self) -> Int {
    claim result == @study_id

    @study_id
  }

  fn is_frozen(self) -> Bool { @frozen_at is not none }
}

pub data ListView {
  id: Id<Lists>,
  study_id: Int,
  revision: Int,
  frozen_at: Moment?,
  plan: Plan,
  shortfalls: List<Shortfall>,
  trials: List<TrialView>,
}

pub ListView is Json
pub ListView is row_ids.Searchable { skip trials }

// It has these trials in this order, with their plan and its shortfalls.
pub spec fn ListView.shows(self, contents: Contents) -> Bool {
  @plan == contents.plan
    and contents.plan.has_shortfalls(contents.trials, @shortfalls)
    and @trials.size == contents.trials.size
    and every i, trial in contents.trials { @trials[i].shows(trial) }
}

pub spec fn ListView.is_view_of(self, list: SavedList) -> Bool {
  @id == list.id
    and @study_id == list.study_id
    and @revision == list.revision
    and @frozen_at == list.frozen_at
    and @shows(list.contents.value)
    and match list.paths {
      some(paths) => have_paths(@trials, paths.value)
      none => have_no_paths(@trials)
    }
}

pub fn SavedList.view(self) -> ListView {
  require if @paths is some(paths) { paths.value.by_trial.size == @contents.value.trials.size }
  claim result.is_view_of(self)

  Contents { plan, trials } = @contents.value
  ListView {
    id: @id,
    study_id: @study_id,
    revision: @revision,
    frozen_at: @frozen_at,
    plan,
    shortfalls: plan.shortfalls(trials),
    trials: views_of(trials, @paths?.value),
  }
}

fn show(caller: SignedIn<Text>, edit tx: Tx, id: Int) -> ListView {
  claim if succeeds {
    any drafts.find<SavedList>(_, _, asked) returned list {
      asked == id and result.is_view_of(list)
    }
  }

  drafts.find<SavedList>(caller, edit tx, id).view()
}

fn list_summaries(
  caller: SignedIn<Text>,
  edit tx: Tx,
  study_id: Int,
  paging: Paging,
) -> Page<Summary> {
  drafts.summaries<SavedList>(caller, edit tx, study_id, paging)
}
