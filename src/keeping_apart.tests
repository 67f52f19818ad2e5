import ./roster_file { valid_roster }

test "keeping apart goes both ways, but doesn't pass from one group to another" {
  school = roster_file.parse(valid_roster)
  expect [0, 1, 2].map(puppy => apart_from(school, puppy)) == [[1], [0, 2], [1]]
}
