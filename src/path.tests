test "a host who can take the whole absence beats an earlier one who can't" {
  expect best_path([[:open, :open], [:closed, :open]]) == [1, 1]
}

test "a single covered night is worth two handovers" {
  expect best_path([[:closed], [:open], [:closed]]) == [none, 0, none]
}

test "a handover is timed to leave other puppies where they are" {
  expect best_path([[:open, :closed], [:contested, :open], [:closed, :open]]) == [0, 1, 1]
  expect best_path([[:open, :closed], [:open, :contested], [:closed, :open]]) == [0, 0, 1]
}

// Every path that takes a bed on each night that has one.
fn all_paths(grid: [List<Vacancy>]) -> List<List<Size?>> {
  var paths: List<List<Size?>> = [[]]
  for row in grid {
    var choices = List<Size?>()
    for host, vacancy in row {
      if vacancy != :closed { choices.push(host) }
    }

    if choices.is_empty() { choices.push(none) }
    paths = paths.flat_map(start => choices.map(choice => start + [choice]))
  }

  paths
}

fn cost_of(grid: [List<Vacancy>], hosts: [Size?]) -> (Int, Int) {
  var changes = 0, contested = 0
  for night, host in hosts {
    if night > 0 and host != hosts[night - 1] { changes += 1 }
    if host is some(column) and grid[night][column] == :contested { contested += 1 }
  }

  (changes, contested)
}

type SmallGrid = List<[Vacancy; 3]> where it.size <= 7

test "no other path is better" (rows: SmallGrid) {
  grid = rows.map(row => copy row[..])
  found = best_path(grid)
  paths = all_paths(grid)
  expect paths.has(found)
  expect paths.all(other => cost_of(grid, found) <= cost_of(grid, other))
}
