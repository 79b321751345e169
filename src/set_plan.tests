test "the conditions are the distances, shortest first, and then unrelated" {
  plan = json.decode<SetPlan>(`{"targets":5,"distances":[3,1]}`)
  expect plan == SetPlan { targets: 5, distances: [3, 1], max_run: 3, seed: 0 }
  expect List.filled_by(plan.condition_count(), i => plan.distance_of(i)) == [1, 3, none]
}

test "a shortfall counts items" {
  plan = SetPlan { targets: 5, distances: [1, 2] }
  expect plan.shortfalls(4) == [SetShortfall { wanted: 5, found: 4 }]
  expect plan.shortfalls(5).is_empty()
}

test "a set's plan that makes no sense is refused" {
  body = each(
    `{"distances":[1]}`,
    `{"targets":1}`,
    `{"targets":0,"distances":[1]}`,
    `{"targets":1,"distances":[]}`,
    `{"targets":1,"distances":[1,2,1]}`,
    `{"targets":1,"distances":[1],"max_run":0}`,
  )
  expect json.try_decode<SetPlan>(body) is none
}
