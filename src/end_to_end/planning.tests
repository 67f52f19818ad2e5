// The report for a roster by itself.
import ../main { plan_afresh, plan_from_text }
import ../sketches { sketch }

test "stays, handovers and uncovered nights are printed for both methods" {
  expect plan_afresh(sketch(["xxxx"], ["1...", "111."])).printed() == """
    NIGHT BY NIGHT (the old method)
    Puppy    First night  Last night  Nights  Host       Handover
    puppy 0  2027-07-01   2027-07-01       1  host 0
    puppy 0  2027-07-02   2027-07-03       2  host 1     from host 0
    puppy 0  2027-07-04   2027-07-04       1  UNCOVERED  from host 1

    WHOLE STAYS
    Puppy    First night  Last night  Nights  Host       Handover
    puppy 0  2027-07-01   2027-07-03       3  host 1
    puppy 0  2027-07-04   2027-07-04       1  UNCOVERED  from host 1

    TOTALS          Nights away  Stays  Handovers  Uncovered nights
    Night by night            4      2          2                 1
    Whole stays               4      1          1                 1

    No plan can cover more nights with these hosts.

    """
}

test "a roster may have no puppies or no hosts" {
  expect plan_afresh(sketch([], []))
    .printed()
    .ends_with("Whole stays               0      0          0                 0\n")
  expect plan_afresh(sketch(["xx"], [])).printed().ends_with("""
    Whole stays               2      0          0                 2

    No plan can cover more nights with these hosts.

    """)
}

test "dates at both ends of the calendar are planned" {
  contents = `
    {"puppies": [{"name": "Alfie", "born": "0001-01-01", "away": [
      {"first_night": "9999-12-30", "last_night": "9999-12-31"},
      {"first_night": "0001-01-01", "last_night": "0001-01-01"}]}],
    "hosts": [{"name": "Baker", "limit": 9223372036854775807, "hours_alone": 0, "free": [
      {"first_night": "0001-01-01", "last_night": "9999-12-31"}]}]}
    `
  expect plan_from_text(contents)
    .printed()
    .ends_with("Whole stays               3      2          0                 0\n")

  // Python has no year 0.
  expect plan_from_text(contents.replace(`"born": "0001`, `"born": "0000`)).exit_code == 1
  expect plan_from_text(
    contents.replace(`0001-01-01", "last_night": "9`, `0000-01-01", "last_night": "9`)
  ).exit_code == 1
}
