// The report for a roster by itself.
import time { Date }
import ../main { plan_afresh, plan_from_text }
import ../sketches { all_july, named, sketch }

test "stays, handovers and uncovered nights are printed for both methods" {
  expect plan_afresh(sketch(["xxxx"], ["1...", "111."])).printed() == """
    NIGHT BY NIGHT (the old method)
    Puppy    First night  Last night  Nights  Host       Handover
    puppy 0  2027-07-01   2027-07-01       1  host 0
    puppy 0  2027-07-02   2027-07-03       2  host 1     from host 0
    puppy 0  2027-07-04   2027-07-04       1  UNCOVERED  from host 1

    WHOLE STAYS
    Puppy    First night  Last night  Nights  Host       Handover
    puppy 0  2027-07-01   2027-07-03       3  host 1
    puppy 0  2027-07-04   2027-07-04       1  UNCOVERED  from host 1

    TOTALS          Nights away  Stays  Handovers  Uncovered nights
    Night by night            4      2          2                 1
    Whole stays               4      1          1                 1

    No plan can cover more nights with these hosts.

    """
}

test "a roster may have no puppies or no hosts" {
  expect plan_afresh(sketch([], []))
    .printed()
    .ends_with("Whole stays               0      0          0                 0\n")
  expect plan_afresh(sketch(["xx"], [])).printed().ends_with("""
    Whole stays               2      0          0                 2

    No plan can cover more nights with these hosts.

    """)
}

test "dates at both ends of the calendar are planned" {
  contents = `
    {"puppies": [{"name": "Alfie", "born": "0001-01-01", "away": [
      {"first_night": "9999-12-30", "last_night": "9999-12-31"},
      {"first_night": "0001-01-01", "last_night": "0001-01-01"}]}],
    "hosts": [{"name": "Baker", "limit": 9223372036854775807, "hours_alone": 0, "free": [
      {"first_night": "0001-01-01", "last_night": "9999-12-31"}]}]}
    `
  expect plan_from_text(contents)
    .printed()
    .ends_with("Whole stays               3      2          0                 0\n")

  // Python has no year 0.
  expect plan_from_text(contents.replace(`"born": "0001`, `"born": "0000`)).exit_code == 1
  expect plan_from_text(
    contents.replace(`0001-01-01", "last_night": "9`, `0000-01-01", "last_night": "9`)
  ).exit_code == 1
}

test "a puppy may be left for 2 hours until it's 26 weeks old, then for 4, and never for 5" {
  var school = named(
    sketch(["..xxx", "..xxx", "..xxx"], [all_july(3), all_july(1), all_july(2)]),
    "Alfie Bess Cleo",
    "Adams Baker Chen",
  )
  school.puppies[0].born = Date { year: 2027, month: 1, day: 2 }  // Just 26 weeks before 3 July.
  school.puppies[1].born = Date { year: 2027, month: 1, day: 3 }
  school.puppies[2].needs_fenced_garden = true
  school.hosts[0].has_fenced_garden = true
  for id, hours in [5, 2, 4] { school.hosts[id].hours_alone = hours }
  expect plan_afresh(school).printed() == """
    NIGHT BY NIGHT (the old method)
    Puppy  First night  Last night  Nights  Host       Handover
    Alfie  2027-07-03   2027-07-05       3  Baker
    Bess   2027-07-03   2027-07-05       3  UNCOVERED
    Cleo   2027-07-03   2027-07-05       3  UNCOVERED

    WHOLE STAYS
    Puppy  First night  Last night  Nights  Host       Handover
    Alfie  2027-07-03   2027-07-05       3  Chen
    Bess   2027-07-03   2027-07-05       3  Baker
    Cleo   2027-07-03   2027-07-05       3  UNCOVERED

    TOTALS          Nights away  Stays  Handovers  Uncovered nights
    Night by night            9      1          0                 6
    Whole stays               9      2          0                 3

    No plan can cover more nights with these hosts.

    """
}

test "entries that overlap or touch are one absence, and the puppy's age at its start counts" {
  contents = `
    {"puppies": [{"name": "Alfie", "born": "2027-01-03", "away": [
      {"first_night": "2027-07-06", "last_night": "2027-07-07"},
      {"first_night": "2027-07-09", "last_night": "2027-07-10"},
      {"first_night": "2027-07-02", "last_night": "2027-07-04"},
      {"first_night": "2027-07-03", "last_night": "2027-07-05"}]}],
    "hosts": [
      {"name": "Baker", "limit": 1, "hours_alone": 3,
       "free": [{"first_night": "2027-07-01", "last_night": "2027-07-31"}]},
      {"name": "Chen", "limit": 1, "hours_alone": 2,
       "free": [{"first_night": "2027-07-01", "last_night": "2027-07-05"}]}]}
    `
  expect plan_from_text(contents).printed() == """
    NIGHT BY NIGHT (the old method)
    Puppy  First night  Last night  Nights  Host       Handover
    Alfie  2027-07-02   2027-07-05       4  Chen
    Alfie  2027-07-06   2027-07-07       2  UNCOVERED  from Chen
    Alfie  2027-07-09   2027-07-10       2  Baker

    WHOLE STAYS
    Puppy  First night  Last night  Nights  Host       Handover
    Alfie  2027-07-02   2027-07-05       4  Chen
    Alfie  2027-07-06   2027-07-07       2  UNCOVERED  from Chen
    Alfie  2027-07-09   2027-07-10       2  Baker

    TOTALS          Nights away  Stays  Handovers  Uncovered nights
    Night by night            8      2          1                 2
    Whole stays               8      2          1                 2

    No plan can cover more nights with these hosts.

    """
}

test "a puppy moves out and back so that another's one night is covered" {
  var school =
    named(sketch(["..xxxxx", "....x"], [all_july(1), "....1"]), "Alfie Bess", "Baker Chen")
  school.puppies[1].cannot_live_with = [:small_children]
  school.hosts[1].lives_with = [:small_children]
  expect plan_afresh(school).printed() == """
    NIGHT BY NIGHT (the old method)
    Puppy  First night  Last night  Nights  Host       Handover
    Alfie  2027-07-03   2027-07-07       5  Baker
    Bess   2027-07-05   2027-07-05       1  UNCOVERED

    WHOLE STAYS
    Puppy  First night  Last night  Nights  Host   Handover
    Alfie  2027-07-03   2027-07-04       2  Baker
    Alfie  2027-07-05   2027-07-05       1  Chen   from Baker
    Alfie  2027-07-06   2027-07-07       2  Baker  from Chen
    Bess   2027-07-05   2027-07-05       1  Baker

    TOTALS          Nights away  Stays  Handovers  Uncovered nights
    Night by night            6      1          0                 1
    Whole stays               6      4          2                 0

    """
}
