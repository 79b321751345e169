// The routes that draft a counterbalanced set of lists and show it. They take the same steps as
// those in src/lists.stet, and src/drafts.stet says why the claims need both. A set differs in its
// plan's limits, its search and its audit, and it's shown as items and numbered lists.
import error
import json { Json }
import sql { Row }
import server/db { Page, Tx }
import server/http { Created, SignedIn }
import server/row
import server/row_ids { Id }
import server/verbs { Verbs }
import ./access { Sets }
import ./criteria { Criteria }
import ./design { Design, Item }
import ./drafts { NewDraft, Summary }
import ./norms { Norms }
import ./paths { Paths }
import ./plan { max_trials }
import ./set_audit
import ./set_plan { SetPlan, SetShortfall }
import ./set_search
import ./studies { Paging }
import ./study_data { StudyData }
import ./trial_views { TrialView, have_no_paths, have_paths, views_of }

pub fn add_routes(edit router: http.Router<Text>) {
  router.with(studies.long_work, group => {
    group.change_after("POST /studies/:study_id/sets", draft, save_draft)
  })

  router.query("GET /studies/:study_id/sets", list_summaries)
  router.query("GET /sets/:id", show)
}

// ## Drafting

fn draft(
  caller: SignedIn<Text>,
  take _key: http.CallKey,
  request: http.Request,
  study_id: Int,
  plan: SetPlan,
) -> NewDraft<Design> {
  claim if succeeds { result.study_id == study_id and result.contents.plan == plan }

  // The set keeps the rules on this study's data, at the revision that's saved with it.
  claim before study_data.load(_, _, study) { studies.find(_, _, study_id) returned study }
  claim if succeeds {
    any StudyData.norms(loaded) returned norms {
      loaded.was_loaded()
        and result.revision == loaded.study.revision
        and set_audit.is_sound(result.contents, norms, loaded.study.criteria)
    }
  }

  study_data.in_turn(() => {
    loaded = drafts.load_study(caller, study_id, criteria => check_plan(plan, criteria))
    design = request.compute(() => build(plan, loaded.norms(), loaded.study.criteria))
    NewDraft { study_id, revision: loaded.study.revision, contents: design }
  })
}

fn check_plan(plan: SetPlan, criteria: Criteria) {
  if plan.targets * plan.condition_count() > max_trials {
    fail error.bad_request("a set's lists may have at most {max_trials} trials together")
  }

  drafts.check_depth(plan.distances, criteria)
}

fn build(plan: SetPlan, norms: Norms, criteria: Criteria) -> Design {
  claim result.plan == plan and set_audit.is_sound(result, norms, criteria)

  design = set_search.propose(plan, norms, criteria)
  if not set_audit.problems(design, norms, criteria).is_empty() {
    panic("the search proposed a set that breaks a rule")
  }

  design
}

fn save_draft(caller: SignedIn<Text>, edit tx: Tx, new: NewDraft<Design>) -> Created<SetView> {
  claim if succeeds { result.value.shows(new.contents) }

  saved = row.required(tx.execute_one<SavedSet>("""
    insert into {access.sets(caller).under_parent(new.study_id)} (revision, design)
    values ({new.revision}, {json.AsText(new.contents)}) returning *
    """))

  // A proof can't see what a statement does, so the row is checked before the commit.
  if saved.design.value != new.contents { panic("a set wasn't stored as it was audited") }
  Created(saved.view())
}

// ## Showing

pub data SetPaths { by_list: List<Paths> }
pub SetPaths is Json { is_saved = true }

pub data SavedSet {
  id: Id<Sets>,
  study_id: Int,
  revision: Int,  // Of the study's data, when the set was frozen or else drafted.
  design: json.AsText<Design>,
  frozen_at: Moment?,
  paths: json.AsText<SetPaths>?,
}

pub SavedSet is Row

pub SavedSet is drafts.Saved {
  kind = :set
  Table = Sets
  fn rows(caller: SignedIn<Text>) -> sql.Writable<Sets, sql.Children> { access.sets(caller) }

  fn study(self) -> Int {
    claim result == @study_id

    @study_id
  }

  fn is_frozen(self) -> Bool { @frozen_at is not none }
}

pub data SetView {
  id: Id<Sets>,
  study_id: Int,
  revision: Int,
  frozen_at: Moment?,
  plan: SetPlan,
  shortfalls: List<SetShortfall>,
  items: List<Item>,
  lists: List<NumberedList>,
}

pub SetView is Json

pub SetView is row_ids.Searchable {
  skip items
  skip lists
}

pub data NumberedList { number: Int, trials: List<TrialView> }
pub NumberedList is Json

// It has this design's items and lists, with their plan, and says if it has too few.
pub spec fn SetView.shows(self, design: Design) -> Bool {
  (wanted, found) = (design.plan.targets, design.items.size)
  @plan == design.plan
    and @items == design.items
    and @shortfalls.size == (if found == wanted { 0 } else { 1 })
    and (every each in @shortfalls { each.wanted == wanted and each.found == found })
    and @lists.size == design.orders.size
    and every list, shown in @lists { shown.shows(design, list) }
}

spec fn NumberedList.shows(self, design: Design, list: Size) -> Bool {
  require list < design.orders.size

  @number == list + 1
    and @trials.size == design.items.size
    and every at, item in design.orders[list] { @trials[at].shows(design.trial(item, list)) }
}

pub spec fn SetView.has_paths(self, paths: SetPaths) -> Bool {
  @lists.size == paths.by_list.size
    and every list, shown in @lists { have_paths(shown.trials, paths.by_list[list]) }
}

pub spec fn SetView.is_view_of(self, set: SavedSet) -> Bool {
  @id == set.id
    and @study_id == set.study_id
    and @revision == set.revision
    and @frozen_at == set.frozen_at
    and @shows(set.design.value)
    and match set.paths {
      some(paths) => @has_paths(paths.value)
      none => every shown in @lists { have_no_paths(shown.trials) }
    }
}

pub fn SavedSet.view(self) -> SetView {
  require if @paths is some(paths) { paths.value.by_list.size == @design.value.orders.size }
  claim result.is_view_of(self)

  design = @design.value
  SetView {
    id: @id,
    study_id: @study_id,
    revision: @revision,
    frozen_at: @frozen_at,
    plan: design.plan,
    shortfalls: design.plan.shortfalls(design.items.size),
    items: design.items,
    lists: List.filled_by(design.orders.size, list => {
      numbered_list(design, list, @paths.map(paths => paths.value.by_list[list]))
    }),
  }
}

fn numbered_list(design: Design, list: Size, frozen_paths: Paths?) -> NumberedList {
  require list < design.orders.size
  require if frozen_paths is some(paths) { paths.by_trial.size == design.items.size }
  claim result.shows(design, list)
  claim match frozen_paths {
    some(paths) => have_paths(result.trials, paths)
    none => have_no_paths(result.trials)
  }

  NumberedList { number: list + 1, trials: views_of(design.trials(list), frozen_paths) }
}

fn show(caller: SignedIn<Text>, edit tx: Tx, id: Int) -> SetView {
  claim if succeeds {
    any drafts.find<SavedSet>(_, _, asked) returned set { asked == id and result.is_view_of(set) }
  }

  drafts.find<SavedSet>(caller, edit tx, id).view()
}

fn list_summaries(
  caller: SignedIn<Text>,
  edit tx: Tx,
  study_id: Int,
  paging: Paging,
) -> Page<Summary> {
  drafts.summaries<SavedSet>(caller, edit tx, study_id, paging)
}
