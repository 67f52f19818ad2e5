import ./sketches { sketch }

test "a litter stays whole when one of its puppies must also part from an outsider" {
  var school = sketch(List.filled(6, "x"[..]), [], keep_apart: [(0, 1)])
  school.keep_apart.push(["puppy 0", "puppy 2", "puppy 4"])
  school.keep_apart.push(["puppy 1", "puppy 3", "puppy 5"])
  beds = List.filled_by(6, absence => Bed { absence, host: none })
  expect find_litters(Problem.from_roster(school), beds) == [0, 1, 0, 1, 0, 1]
}

test "a large group can stay whole, though a smaller one that crosses it begins sooner" {
  var school = sketch(List.filled(4, "x"[..]), [], keep_apart: [(0, 1)])
  school.keep_apart.push(["puppy 1", "puppy 2", "puppy 3"])
  beds = List.filled_by(4, absence => Bed { absence, host: none })
  expect find_litters(Problem.from_roster(school), beds) == [0, 0, 2, 2]
  expect find_large_litters(Problem.from_roster(school), beds) == [0, 1, 1, 1]
}
