import ./old_module { OldModule }
import ./roster { Roster }
import ./rules { Route }
import ./score { Score }
import ./sketches { random_school, sketch }

fn night_by_night(school: Roster) -> List<Route> {
  OldModule.place_night_by_night(school, school.trips())
}

fn whole_stays(school: Roster) -> List<Route> {
  to_solve = Problem.from_roster(school)
  baseline = Plan.checked(to_solve, night_by_night(school)) else panic("the old plan breaks a rule")
  plan_whole_stays(baseline).routes
}

test "looking ahead saves a handover" {
  school = sketch(["xxxx"], ["11..", "1111"])
  expect night_by_night(school) == [[0, 0, 1, 1]]
  expect whole_stays(school) == [[1, 1, 1, 1]]
}

test "both methods obey the rules, and the new one is never worse" (seed: u64) {
  school = random_school(seed, 8, 5, 12)
  expect not Score.of_routes(night_by_night(school))
    .is_better_than(Score.of_routes(whole_stays(school)))
}
