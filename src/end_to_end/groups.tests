// Puppies that are in a `keep_apart` group together.
import ../main { plan_afresh, plan_from_text, refusal }
import ../sketches { all_july, named, sketch }

test "a large litter that must be kept apart is planned" {
  var school = sketch(List.filled(12, "x"[..]), List.filled(11, "2"[..]))
  school.keep_apart = [school.puppies.map(puppy => puppy.name)]
  expect plan_afresh(school).printed().ends_with("""
    Whole stays              12     11          0                 1

    No plan can cover more nights with these hosts.

    """)
}

test "groups that overlap in a ring are planned, and any doubt is admitted" {
  var school = sketch(List.filled(15, "x"[..]), List.filled(7, "3"[..]))
  school.keep_apart =
    List.filled_by(5, group => List.filled_by(6, at => "puppy {(3 * group + at) % 15}"))
  expect plan_afresh(school)
    .printed()
    .contains(
      "Whole stays              15     14          0                 1\n\nAnother plan might"
    )
}

test "two puppies in one group can't have one raiser" {
  var school = named(sketch(["", "..xxxx"], [all_july(1), all_july(1)]), "Alfie Bess", "Chen Patel")
  for edit puppy in school.puppies { puppy.raised_by = "Chen" }
  school.keep_apart = [["Alfie", "Bess"]]
  expect plan_afresh(school)
    == refusal(1, "puppies: Alfie and Bess must be kept apart, but Chen raises both")
}

test "two puppies can have one raiser if each is only kept apart from a third" {
  var school = named(
    sketch(["..xxxx", "..xxxx", ".......xx"], [all_july(1), all_july(2)]),
    "Alfie Bess Cleo",
    "Chen Patel",
  )
  for id in [0, 1] { school.puppies[id].raised_by = "Chen" }
  school.keep_apart = [["Alfie", "Cleo"], ["Bess", "Cleo"]]
  expect plan_afresh(school, ["--stays"]).printed().lines() == [
    "[",
    `{"puppy":"Alfie","host":"Patel","first_night":"2027-07-03","last_night":"2027-07-06"},`,
    `{"puppy":"Bess","host":"Patel","first_night":"2027-07-03","last_night":"2027-07-06"},`,
    `{"puppy":"Cleo","host":"Patel","first_night":"2027-07-08","last_night":"2027-07-09"}`,
    "]",
  ]
}

test "one of a group may arrive on the day that another leaves, even after a leap day" {
  contents = `
    {"puppies": [
      {"name": "Bess", "born": "2027-05-01",
       "away": [{"first_night": "2028-03-01", "last_night": "2028-03-03"}]},
      {"name": "Alfie", "born": "2027-05-01",
       "away": [{"first_night": "2028-02-27", "last_night": "2028-02-29"}]}],
    "hosts": [
      {"name": "Adams", "limit": 0, "hours_alone": 2,
       "free": [{"first_night": "2028-02-01", "last_night": "2028-03-31"}]},
      {"name": "Baker", "limit": 2, "hours_alone": 2,
       "free": [{"first_night": "2028-02-01", "last_night": "2028-03-31"}]}],
    "keep_apart": [["Alfie", "Bess"]]}
    `
  expect plan_from_text(contents).printed() == """
    NIGHT BY NIGHT (the old method)
    Puppy  First night  Last night  Nights  Host   Handover
    Alfie  2028-02-27   2028-02-29       3  Baker
    Bess   2028-03-01   2028-03-03       3  Baker

    WHOLE STAYS
    Puppy  First night  Last night  Nights  Host   Handover
    Alfie  2028-02-27   2028-02-29       3  Baker
    Bess   2028-03-01   2028-03-03       3  Baker

    TOTALS          Nights away  Stays  Handovers  Uncovered nights
    Night by night            6      2          0                 0
    Whole stays               6      2          0                 0

    """
}
