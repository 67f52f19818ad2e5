import ./exhaustive
import ./old_module { OldModule }
import ./random_schools { random_agreements, random_school, school_of_litters }
import ./roster { Roster }
import ./rules { Route }
import ./score { Score }
import ./sketches { sketch }
import ./standing { judge }
import ./trips { trips_of }

fn night_by_night(school: Roster, kept: [Route] = []) -> List<Route> {
  OldModule.place_night_by_night(school, trips_of(school), kept)
}

fn whole_stays(school: Roster, kept: [Route] = []) -> List<Route> {
  var to_solve = Problem.from_roster(school)
  if not kept.is_empty() { to_solve.set_standing(kept) }
  baseline =
    Plan.checked(to_solve, night_by_night(school, kept)) else panic("the old plan breaks a rule")
  plan_whole_stays(baseline).plan.routes
}

test "looking ahead saves a handover" {
  school = sketch(["xxxx"], ["11..", "1111"])
  expect night_by_night(school) == [[0, 0, 1, 1]]
  expect whole_stays(school) == [[1, 1, 1, 1]]
}

test "both methods obey the rules, and the new one is never worse" (seed: u64) {
  school = random_school(seed, 8, 5, 12)
  expect not Score.of_routes(night_by_night(school))
    .is_better_than(Score.of_routes(whole_stays(school)))
}

test "a puppy gives up the home that another needs for its whole stay" {
  school = sketch(["xx..", ".xxx"], ["1111", "11.."])
  expect night_by_night(school) == [[0, 0], [1, 0, 0]]
  expect whole_stays(school) == [[1, 1], [0, 0, 0]]
}

test "a puppy that's pushed out can push out a third" {
  school = sketch(["x..", "xx.", "xxx"], ["111", "11.", "1.."])
  expect whole_stays(school) == [[2], [1, 1], [0, 0, 0]]
}

test "a puppy moves out for one that it must be kept apart from" {
  school = sketch(["xx..", ".xxx"], ["2222", "11.."], keep_apart: [(0, 1)])
  expect whole_stays(school) == [[1, 1], [0, 0, 0]]
}

test "neither method boards a puppy where one that it must be kept from lives" {
  var school = sketch(["xx", ".."], ["22", "1."], keep_apart: [(0, 1)])
  school.puppies[1].raised_by = "host 0"
  expect night_by_night(school) == [[1, none]] and whole_stays(school) == [[1, none]]
}

test "two handovers are accepted to cover one more night" {
  var school = sketch(["xxx", ".x."], ["111", ".1."])
  school.puppies[1].cannot_live_with = [:cats]
  school.hosts[1].lives_with = [:cats]
  expect night_by_night(school) == [[0, 0, 0], [none]]
  expect whole_stays(school) == [[0, 1, 0], [0]]
}

test "every night is covered when three litters only just fit" {
  var school = sketch(
    [
      "....xxx.......",
      "....xxxxxxx...",
      ".xxxxxxxxxx...",
      ".....xxxxxxxx.",
      "..xxxxxxxx....",
      "......xxxx....",
      "....xxx.......",
      "..xxxxx.......",
      "...xxxxxxxx...",
      "..xxxxx.......",
      "....xxxxxx....",
      ".....xxxx.....",
      "...xxxxxx.....",
    ],
    [
      "..44444444444.",
      "...33333333...",
      "....333333....",
      "333333333.....",
      "...11111111...",
      ".....333333333",
      "......44444...",
    ],
  )

  names = school.puppies.map(puppy => puppy.name)
  school.keep_apart = [names[..7], names[7..11], names[11..]]
  school.puppies[10].needs_fenced_garden = true
  for host in [3, 4] { school.hosts[host].has_fenced_garden = true }
  expect Score.of_routes(whole_stays(school)).uncovered_nights == 0
}

test "no plan at all has fewer uncovered nights" (seed: u64) {
  school = random_school(seed, 5, 3, 6)
  (fewest_uncovered, _) = exhaustive.best_score(school)
  expect Score.of_routes(whole_stays(school)).uncovered_nights == fewest_uncovered
}

test "small schools get within 1% of the fewest handovers possible" {
  var found = 0, fewest = 0
  for seed in 0..100 {
    school = random_school(u64(seed), 4, 4, 9)
    found += Score.of_routes(whole_stays(school)).handovers
    fewest += exhaustive.best_score(school).1
  }

  expect fewest <= found and found * 100 <= fewest * 101
}

test "a baseline that beats the first search is matched or bettered" {
  var times_beaten = 0
  for seed in 0..10 {
    to_solve = Problem.from_roster(random_school(u64(seed), 12, 6, 20))
    first_try = finished(first_draft(to_solve)).plan
    polished = finished(draft_of(first_try)).plan
    if polished.score().is_better_than(first_try.score()) { times_beaten += 1 }
    expect not polished.score().is_better_than(plan_whole_stays(polished).plan.score())
  }

  expect times_beaten > 0
}

test "handovers into and out of a standing bed count" {
  school = sketch(["xxxxx"], ["11111", "11111"])
  kept: List<Route> = [[none, none, 1, none, none]]
  expect night_by_night(school, kept) == [[0, 0, 1, 1, 1]]
  expect whole_stays(school, kept) == [[1, 1, 1, 1, 1]]
}

test "a standing bed is kept even if it costs handovers" {
  expect whole_stays(sketch(["xxx"], ["111", ".1."]), [[none, 1, none]]) == [[0, 1, 0]]
}

test "a standing bed is kept even if it costs cover" {
  var school = sketch(["xxx", ".x."], ["111", ".1."])
  school.puppies[1].cannot_live_with = [:cats]
  school.hosts[1].lives_with = [:cats]
  expect whole_stays(school, [[none, 0, none], [none]]) == [[0, 0, 0], [none]]
}

test "a puppy with a standing bed can be pushed out of its other ones" {
  school = sketch(["xxx..", "..xxx"], [".1111", ".11..", "1...."])
  expect whole_stays(school, [[2, none, none], [none, none, none]]) == [[2, 1, 1], [0, 0, 0]]
}

test "around standing nights, small schools get within 1% of the fewest handovers possible" {
  var found = 0, fewest = 0
  for seed in 0..100 {
    school = random_school(u64(seed), 4, 4, 9)
    entries = random_agreements(u64(seed), school, 9)
    var to_solve = Problem.from_roster(school)
    _ = judge(school, edit to_solve, entries)
    planned = Score.of_routes(whole_stays(school, to_solve.standing))
    best = exhaustive.best_score(school, exhaustive.judge(school, entries).0)
    expect planned.uncovered_nights == best.0
    found += planned.handovers
    fewest += best.1
  }

  expect fewest <= found and found * 100 <= fewest * 101
}

test "standing nights don't make the search give up on litters" (seed: u64) {
  school = school_of_litters(seed)
  var to_solve = Problem.from_roster(school)
  _ = judge(school, edit to_solve, random_agreements(seed, school, 7))
  var draft = first_draft(to_solve)
  expect fill_gaps(edit draft)
}
