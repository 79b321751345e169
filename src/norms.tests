import ./samples { norms_from, to_depth }

test "a path may pass through a word that can't be shown" {
  links: List<(Text, Text)> = [("leeuw", "tijger"), ("tijger", "strepen")]
  norms = norms_from([("leeuw", 10), ("strepen", 10)], links, cues: [])

  expect norms.measures("tijger") is none
  expect norms.shortest_path("leeuw", "strepen", 2) == ["leeuw", "tijger", "strepen"]
  expect norms.shortest_path("strepen", "leeuw", 2) is none
  expect norms.shortest_path("leeuw", "zebra", 2) is none
}

test "a match includes the ends of both tolerances" {
  criteria = Criteria { ..to_depth(2), length_tolerance: 1 }
  prime = Measures { length: 5, frequency: 20 }

  expect is_match(Measures { length: 4, frequency: 22 }, prime, criteria)
  expect is_match(Measures { length: 6, frequency: 18 }, prime, criteria)
  expect not is_match(Measures { length: each(3, 7), frequency: 20 }, prime, criteria)
  expect not is_match(Measures { length: 5, frequency: 22.0001 }, prime, criteria)
  expect not is_match(Measures { length: 5, frequency: 17.9999 }, prime, criteria)
}
