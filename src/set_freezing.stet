// The route that audits a set against its study's current data.
import json { Json }
import server/db
import server/http { SignedIn }
import server/verbs { Verbs }
import ./set_audit { SetProblem }
import ./sets
import ./studies
import ./study_data { StudyData }

pub fn add_routes(edit router: http.Router<Text>) {
  router.with(studies.long_work, group => { group.read("GET /sets/:id/problems", show_problems) })
}

data Report is Json { revision: Int, problems: List<SetProblem> }

fn show_problems(caller: SignedIn<Text>, request: http.Request, id: Int) -> Report {
  // It reads this set, its study and that study's data.
  claim before sets.find(_, _, set_id) { set_id == id }
  claim before studies.find(_, _, study_id) {
    last sets.find returned set and study_id == set.study_id
  }

  claim before study_data.load(_, _, study) { last studies.find returned study }

  // It reports what the audit finds in the whole set, on that data.
  claim before set_audit.problems(audited, _, _) {
    last sets.find returned set and audited == set.design.value
  }

  claim before set_audit.problems(_, norms, criteria) {
    any study_data.load(_, _, study) returned loaded {
      criteria == study.criteria
        and any StudyData.norms(source) returned built {
          source == loaded and identical(built, norms)
        }
    }
  }

  claim if succeeds {
    any set_audit.problems returned found { result.problems == found }
  }

  study_data.in_turn(() => {
    (set, loaded) = db.snapshot(tx => {
      found = sets.find(caller, edit tx, id)
      study = studies.find(caller, edit tx, found.study_id)
      (found, study_data.load(caller, edit tx, study))
    })

    (design, criteria) = (set.design.value, loaded.study.criteria)
    problems = request.compute(() => set_audit.problems(design, loaded.norms(), criteria))
    Report { revision: loaded.study.revision, problems }
  })
}
