test "a shortfall names each kind of pair that's missing, and no other" {
  plan = json.decode<Plan>(
    `{"direct":1,"indirect":[{"distance":2,"count":2},{"distance":3,"count":0}],"unrelated":1}`
  )
  found = [
    Trial { prime: "kat", target: "hond", relation: :related(1) },
    Trial { prime: "leeuw", target: "strepen", relation: :related(2) },
  ]

  expect plan.size() == 4
  expect plan.shortfalls(found) == [
    Shortfall { condition: :indirect, distance: 2, wanted: 2, found: 1 },
    Shortfall { condition: :unrelated, distance: none, wanted: 1, found: 0 },
  ]
}

test "a plan that makes no sense is refused" {
  body = each(
    `{"direct":-1}`,
    `{"unrelated":2001}`,
    `{"indirect":[{"distance":1,"count":1}]}`,
    `{"indirect":[{"distance":2,"count":1},{"distance":2,"count":1}]}`,
  )
  expect json.try_decode<Plan>(body) is none
}
