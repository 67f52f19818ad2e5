// What --stays prints, and that it reads back.
import ../agreed
import ../main { plan_afresh, replan }
import ../random_schools { varied_school }
import ../sketches { agreement, all_july, named, sketch }

test "stays are saved in the report's order, without uncovered stretches" {
  var school = sketch(["...xxxxxx", "xxx........xx"], ["11111", ".....11", ".......111111"])
  school.puppies[0].cannot_live_with = [:cats]
  school.hosts[1].name = `Jo "JJ" Chen`
  school.hosts[2].lives_with = [:cats]
  expect plan_afresh(school, ["--stays"]).printed().lines() == [
    "[",
    `{"puppy":"puppy 1","host":"host 0","first_night":"2027-07-01","last_night":"2027-07-03"},`,
    `{"puppy":"puppy 0","host":"host 0","first_night":"2027-07-04","last_night":"2027-07-05"},`,
    `{"puppy":"puppy 0","host":"Jo \"JJ\" Chen","first_night":"2027-07-06","last_night":"2027-07-07"},`,
    `{"puppy":"puppy 1","host":"host 2","first_night":"2027-07-12","last_night":"2027-07-13"}`,
    "]",
  ]
}

test "with no stays to save, each bracket still has its own line" {
  expect plan_afresh(sketch(["xx"], []), ["--stays"]).printed() == "[\n]\n"
}

test "with nothing agreed and no suitable host, an empty list is saved" {
  var school = named(sketch(["..xxx"], [all_july(1)]), "Alfie", "Baker")
  school.puppies[0].cannot_live_with = [:small_pets]
  school.hosts[0].lives_with = [:small_pets]
  expect replan(school, [], ["--stays"]).printed() == "[\n]\n"
}

test "agreed and new nights are saved as whole stays, spelled as in the roster" {
  school = sketch(["xxxxxxxx", "..xxxxx"], ["11111111", "1111111111"])
  entries = [
    agreement("Puppy 0", "HOST 1", "....xx"),
    agreement("puppy 0", "host 1", "..xx"),
    agreement("puppy 1", "host 7", "..xxxxx"),
  ]
  expect agreed.parse(replan(school, entries, ["--stays"]).printed())
    == [agreement("puppy 0", "host 1", "xxxxxxxx"), agreement("puppy 1", "host 0", "..xxxxx")]
}

test "replanning from saved stays changes nothing if the roster is the same" (seed: u64) {
  school = varied_school(seed, 8, 5, 12)
  saved = plan_afresh(school, ["--stays"]).printed()
  expect replan(school, agreed.parse(saved), ["--stays"]).printed() == saved
  expect replan(school, agreed.parse(saved))
    .printed()
    .contains("\n\nAGREED BUT NOT KEPT\nNone\n\nSTILL TO AGREE\nNone\n\nTOTALS")
}
