import time
import ./sketches { agreement, sketch }

fn reasons_for(school: Roster, entries: [Entry]) -> List<List<Reason?>> {
  var to_solve = Problem.from_roster(school)
  judge(school, edit to_solve, entries).map(verdict => verdict.reasons)
}

test "each night gets the first reason that applies" {
  var school = sketch([".xx"], ["00.", "..."])
  school.hosts[1].hours_alone = 9
  expect reasons_for(school, [agreement("puppy 7", "host 7", "x")]) == [[:no_such_puppy]]
  expect reasons_for(school, [agreement("puppy 0", "host 7", "xx")]) == [[:not_away, :no_such_host]]
  expect reasons_for(school, [agreement("puppy 0", "host 1", ".x")]) == [[:not_suitable]]
  expect reasons_for(school, [agreement("puppy 0", "host 0", ".xx")])
    == [[:host_full, :host_not_free]]
}

test "the earlier entry wins, and a night that falls takes no bed" {
  school = sketch(["xx", "xx", "xx"], ["22"], keep_apart: [(0, 1)])
  entries = [
    agreement("puppy 1", "host 0", "xx"),
    agreement("puppy 2", "host 0", ".x"),
    agreement("puppy 0", "host 0", "xx"),
    agreement("puppy 2", "host 0", "x"),
  ]
  expect reasons_for(school, entries) == [[none, none], [none], [:kept_apart, :host_full], [none]]
}

test "an entry that spans two absences is judged for each" {
  var school = sketch(["x.xx"], ["1111"])
  school.puppies[0].born = time.Date { year: 2027, month: 1, day: 1 }
  school.hosts[0].hours_alone = 3
  var to_solve = Problem.from_roster(school)
  verdicts = judge(school, edit to_solve, [agreement("puppy 0", "host 0", "xxx")])
  expect verdicts[0].reasons == [:not_suitable, :not_away, none]
  expect to_solve.standing == [[none], [0, none]]
}

test "names match if they read the same" {
  entry = agreement(" PUPPY  0", "Ho\u{200b}st\t0", "x")
  expect reasons_for(sketch(["x"], ["1"]), [entry]) == [[none]]
}

test "a host's own puppy is only the reason if no earlier one applies" {
  var school = sketch(["xxx", "x..", ".x."], ["111"], keep_apart: [(0, 1)])
  school.puppies[1].raised_by = "host 0"
  expect reasons_for(school, [
    agreement("puppy 2", "host 0", ".x"),
    agreement("puppy 0", "host 0", "xxx"),
  ]) == [[none], [:host_not_free, :host_full, :kept_apart]]

  school.hosts[0].hours_alone = 9
  expect reasons_for(school, [agreement("puppy 0", "host 0", "xxx")])
    == [[:not_suitable, :not_suitable, :not_suitable]]
}
