const three_items = List.filled_by(3, i => Item { target: "t{i}", primes: ["d{i}", "u{i}"] })

// Whether a design with two conditions is accepted from the database.
fn is_read(items: List<Item>, orders: Str, max_run: Int = 3, targets: Int = 3) -> Bool {
  plan = json.encode(SetPlan { targets, distances: [1], max_run })
  saved = "\{\"plan\":{plan},\"items\":{json.encode(items)},\"orders\":{orders}}"
  json.try_decode<Design>(saved) is not none
}

test "each list shows an item in the next condition" {
  design = Design {
    plan: SetPlan { targets: 2, distances: [3, 1] },
    items: List.filled_by(2, i => Item { target: "t{i}", primes: ["d{i}", "n{i}", "u{i}"] }),
    orders: [[0, 1], [1, 0], [0, 1]],
  }

  expect design.trials(0).map(trial => trial.prime) == ["d0", "n1"]
  expect design.trials(2).map(trial => trial.prime) == ["u0", "d1"]
  expect design.trials(1) == [
    Trial { prime: "u1", target: "t1", relation: :unrelated("d1") },
    Trial { prime: "n0", target: "t0", relation: :related(3) },
  ]
}

test "a design has a list for each condition, which shows each item once" {
  expect is_read(three_items, "[[0,1,2],[2,0,1]]") and is_read([], "[[],[]]")
  second = each("", ",[0,1]", ",[0,1,1]", ",[0,1,3]", ",[0,1,2,0]", ",[0,1,2],[0,1,2]")
  expect not is_read(three_items, "[[0,1,2]{second}]")
}

expect not is_read(three_items, "[[0,1,2],[0,1,2]]", targets: 2)

test "an item has a prime for each condition, and no word that the set has elsewhere" {
  words = each("t2 d2", "t2 d2 n2 u2", "t0 d2 u2", "u0 d2 u2", "t2 d2 u0", "t2 t1 u2", "t2 d2 d2")
    .words()
    .map(word => copy word)
  last = Item { target: words[0], primes: words[1..] }
  expect not is_read(three_items[..2] + [last], "[[0,1,2],[0,1,2]]")
}

test "a run may be as long as max_run, at either end of any list" {
  orders = each("[[0,2,1],[0,1,2]]", "[[0,1,2],[1,2,0]]")
  expect not is_read(three_items, orders, max_run: 1)
  expect is_read(three_items, orders, max_run: each(2, Int.max_value()))
}
