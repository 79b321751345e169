// Runs generated actions on both the server and a plain model of it.
import json
import keys
import random { Rng }
import server/scenarios { Reply, TestClient }
import ../main { server_keys }
import ../model { Model, Pair, word_named }
import ../study_model { StudyModel, answer_rows, random_answers, random_words, word_rows }
import ./replies { is_conflict, shown_trials }
import ./requests { draft, freeze, put_words, strike, upload }
import ./setups { with_study }

with scenarios
with Keys, keys.KeyChecks = server_keys()

type Action = add_counts | withdraw | replace_words | draft | strike | freeze

type Actions = List<Action> where it.size <= 10

fn shown_pairs(list: Reply) -> List<Pair> {
  shown_trials(list).map(trial => Pair {
    prime: word_named(trial.prime),
    target: word_named(trial.target),
    distance: trial.distance,
    matched_to: trial.matched_to.map(word_named) else 0,
  })
}

const conditions: List<Text> = ["unrelated", "direct", "indirect"]  // By distance.

fn check_draft(list: Reply, rules: Model) {
  pairs = shown_pairs(list)
  expect rules.allows(pairs) and pairs.size + list.int_at("shortfalls.size") == 3
  expect shown_trials(list).all(trial => trial.condition == conditions[trial.distance])
  for distance, condition in conditions {
    is_missing = not pairs.any(pair => pair.distance == distance)
    expect list.json_at("shortfalls").contains(json.quote(condition)) == is_missing
    expect not (is_missing and rules.has_room(pairs, distance))
  }
}

fn check_paths(list: Reply, rules: Model) {
  for trial in shown_trials(list) {
    if trial.distance == 0 {
      expect trial.path.is_empty()
      continue
    }

    path = trial.path.map(word_named)
    expect path.size == trial.distance + 1
    expect trial.path.first() == trial.prime and trial.path.last() == trial.target
    expect every i in 1..path.size { rules.sample.links.has((path[i - 1], path[i])) }
  }
}

// Tries to freeze a list, and returns it as it should be shown from then on.
fn check_freeze(lead: TestClient, list: Reply, study: StudyModel) -> Reply {
  reply = freeze(lead, list.int_at("id"))
  if list.contains("frozen_at") {
    expect reply.body == list.body
    return list
  }

  if not study.rules().allows(shown_pairs(list)) {
    expect is_conflict(reply, "list_has_problems")
    return list
  }

  expect reply.contains("frozen_at") and reply.int_at("revision") == study.revision
  expect shown_pairs(reply) == shown_pairs(list)
  check_paths(reply, study.rules())
  reply
}

// Tries to strike any word of a list, and returns the list as it should be shown from then on.
fn check_strike(client: TestClient, list: Reply, rules: Model, edit rng: Rng) -> Reply {
  trial = rng.choice(shown_trials(list)) else return list
  reply =
    strike(client, if rng.chance(0.5) { trial.prime } else { trial.target }, list.int_at("id"))
  if list.contains("frozen_at") {
    expect is_conflict(reply, "list_is_frozen")
    return list
  }

  pairs = shown_pairs(list)
  rest = pairs.filter(pair => pair.prime != word_named(trial.prime))
  if reply.status() == 409 {
    expect not rules.allows(rest)
    return list
  }

  expect shown_pairs(reply) == rest and (rules.allows(rest) or not rules.allows(pairs))
  expect reply.int_at("revision") == list.int_at("revision")
  expect rest.size + reply.int_at("shortfalls.size") == 3
  reply
}

test "drafts, audits, strikes and freezes agree with a plain model as the data changes" (
  actions: Actions,
  seed: u32,
) {
  set_time_limit(5m)
  opening: List<Action> = [:replace_words, :add_counts, :add_counts, :draft]
  with_study((lead, assistant) => {
    var rng = random.new(seed), study = StudyModel {}, drafted = List<Reply>()
    for action in opening + actions + [Action.freeze] {
      match action {
        :add_counts => {
          answers = random_answers(edit rng)
          study.uploads[upload(assistant, answer_rows(answers)).int_at("id")] = answers
          study.revision += 1
        }
        :withdraw => {
          id = rng.between(1, 4)
          exists = study.uploads.swap_remove(id) is not none
          expect assistant.delete("/studies/1/uploads/{id}").status()
            == if exists { 204 } else { 404 }
          if exists { study.revision += 1 }
        }
        :replace_words => {
          study.words = random_words(edit rng)
          expect put_words(assistant, word_rows(study.words)).status() == 200
          study.revision += 1
        }
        :draft => {
          list = draft(assistant)
          expect list.int_at("revision") == study.revision
          check_draft(list, study.rules())
          drafted.push(list)
        }
        :strike => for edit list in drafted {
          list = check_strike(assistant, list, study.rules(), edit rng)
        }
        :freeze => for edit list in drafted { list = check_freeze(lead, list, study) }
      }

      for list in drafted {
        address = "/lists/{list.int_at("id")}"
        report = lead.get("{address}/problems")
        expect lead.get(address).body == list.body and report.int_at("revision") == study.revision
        expect (report.int_at("problems.size") == 0) == study.rules().allows(shown_pairs(list))
      }
    }
  })
}
