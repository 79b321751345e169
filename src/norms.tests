import ./samples { norms_of, to_depth }

test "a path may pass through a word that can't be shown" {
  var norms = norms_of("leeuw strepen")
  norms.add_link("leeuw", "tijger")
  norms.add_link("tijger", "strepen")

  expect norms.measures("tijger") is none
  expect norms.shortest_path("leeuw", "strepen", 2) == ["leeuw", "tijger", "strepen"]
  expect norms.shortest_path("strepen", "leeuw", 2) is none
  expect norms.shortest_path("leeuw", "zebra", 2) is none
}

test "a match includes the ends of both tolerances" {
  criteria = Criteria { ..to_depth(2), length_tolerance: 1 }
  prime = Measures { length: 5, frequency: 20 }

  expect is_match(Measures { length: 4, frequency: 22 }, prime, criteria)
  expect is_match(Measures { length: 6, frequency: 18 }, prime, criteria)
  expect not is_match(Measures { length: each(3, 7), frequency: 20 }, prime, criteria)
  expect not is_match(Measures { length: 5, frequency: 22.0001 }, prime, criteria)
  expect not is_match(Measures { length: 5, frequency: 17.9999 }, prime, criteria)
}
