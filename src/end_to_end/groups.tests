// Puppies that are in a `keep_apart` group together.
import ../main { plan_afresh, refusal }
import ../sketches { all_july, named, sketch }

test "a large litter that must be kept apart is planned" {
  var school = sketch(List.filled(12, "x"[..]), List.filled(11, "2"[..]))
  school.keep_apart = [school.puppies.map(puppy => puppy.name)]
  expect plan_afresh(school).printed().ends_with("""
    Whole stays              12     11          0                 1

    No plan can cover more nights with these hosts.

    """)
}

test "groups that overlap in a ring are planned, and any doubt is admitted" {
  var school = sketch(List.filled(15, "x"[..]), List.filled(7, "3"[..]))
  school.keep_apart =
    List.filled_by(5, group => List.filled_by(6, at => "puppy {(3 * group + at) % 15}"))
  expect plan_afresh(school)
    .printed()
    .contains(
      "Whole stays              15     14          0                 1\n\nAnother plan might"
    )
}

test "two puppies in one group can't have one raiser" {
  var school = named(sketch(["", "..xxxx"], [all_july(1), all_july(1)]), "Alfie Bess", "Chen Patel")
  for edit puppy in school.puppies { puppy.raised_by = "Chen" }
  school.keep_apart = [["Alfie", "Bess"]]
  expect plan_afresh(school)
    == refusal(1, "puppies: Alfie and Bess must be kept apart, but Chen raises both")
}

test "two puppies can have one raiser if each is only kept apart from a third" {
  var school = named(
    sketch(["..xxxx", "..xxxx", ".......xx"], [all_july(1), all_july(2)]),
    "Alfie Bess Cleo",
    "Chen Patel",
  )
  for id in [0, 1] { school.puppies[id].raised_by = "Chen" }
  school.keep_apart = [["Alfie", "Cleo"], ["Bess", "Cleo"]]
  expect plan_afresh(school, ["--stays"]).printed().lines() == [
    "[",
    `{"puppy":"Alfie","host":"Patel","first_night":"2027-07-03","last_night":"2027-07-06"},`,
    `{"puppy":"Bess","host":"Patel","first_night":"2027-07-03","last_night":"2027-07-06"},`,
    `{"puppy":"Cleo","host":"Patel","first_night":"2027-07-08","last_night":"2027-07-09"}`,
    "]",
  ]
}
