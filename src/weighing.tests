import ./roster { Roster }
import ./sketches { sketch }

fn ceiling_for(school: Roster) -> Size {
  beds = List.filled_by(school.puppies.size, absence => Bed { absence, host: none })
  most_covered(Problem.from_roster(school), school.hosts.map(host => host.limit), beds)
}

test "two loners and three other puppies don't fit in two homes of three beds" {
  var school = sketch(List.filled(5, "x"[..]), ["3", "3"])
  expect ceiling_for(school) == 5
  for id in [0, 1] { school.puppies[id].cannot_live_with = [:dogs] }
  expect ceiling_for(school) == 4
}

test "a puppy whose groups keep it from every other also takes up a whole home" {
  expect ceiling_for(sketch(["x", "x", "x"], ["3"], keep_apart: [(0, 1), (0, 2)])) == 2
}
