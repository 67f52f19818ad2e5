// These call the real Python.
import time { Date }
import ./sketches { sketch }

test "every fact about a household reaches the suitability check" {
  var school = sketch(["x", "x", "x", "x"], ["1", "1", "1", "1"])
  school.puppies[1].cannot_live_with = [:cats]
  school.puppies[2].needs_fenced_garden = true
  school.puppies[3].born = Date { year: 2027, month: 4, day: 1 }
  school.hosts[0].lives_with = [:dogs, :cats]
  school.hosts[1].has_fenced_garden = true
  school.hosts[2].hours_alone = 3
  school.hosts[3].hours_alone = 5

  expect Problem.from_roster(school).absences.map(absence => absence.allowed_hosts)
    == [[0, 1, 2], [1, 2], [1], [0, 1]]
}

test "a puppy can grow into a home between two absences" {
  var school = sketch(["x.x"], ["111"])
  school.puppies[0].born = Date { year: 2027, month: 1, day: 1 }
  school.hosts[0].hours_alone = 3
  expect Problem.from_roster(school).absences.map(absence => absence.allowed_hosts) == [[], [0]]
}

test "a host's own puppy bars a guest that can't live with dogs, though the host is suitable" {
  var school = sketch(["x", "."], ["1"])
  school.puppies[0].cannot_live_with = [:dogs]
  school.puppies[1].raised_by = "host 0"
  absence = Problem.from_roster(school).absences[0]
  expect absence.is_suitable(0) and absence.allowed_hosts == []
}

test "dates, limits and groups reach the old placement" {
  school = sketch(["xx", "xx", "xx"], ["2.", "11"], keep_apart: [(0, 1)])
  expect OldModule.place_night_by_night(school, trips_of(school), [])
    == [[0, none], [1, 1], [0, none]]
}
