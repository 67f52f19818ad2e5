// Puppies that can't live with dogs, and so are kept apart from every other.
import ../main { plan_afresh, refusal, replan }
import ../sketches { agreement, all_july, named, sketch }

test "a puppy that can't live with dogs isn't sent to a host whose own puppy is at home" {
  var school = named(sketch(["", "..xxxx"], [all_july(1), all_july(1)]), "Alfie Bess", "Chen Patel")
  school.puppies[0].raised_by = "Chen"
  school.puppies[1].cannot_live_with = [:dogs]
  expect plan_afresh(school).printed() == """
    NIGHT BY NIGHT (the old method)
    Puppy  First night  Last night  Nights  Host   Handover
    Bess   2027-07-03   2027-07-06       4  Patel

    WHOLE STAYS
    Puppy  First night  Last night  Nights  Host   Handover
    Bess   2027-07-03   2027-07-06       4  Patel

    TOTALS          Nights away  Stays  Handovers  Uncovered nights
    Night by night            4      1          0                 0
    Whole stays               4      1          0                 0

    """
}

test "a puppy that can't live with dogs shares with no other guest" {
  var school = named(
    sketch(["..xxxx", "..xxxx", "......xxx"], ["222222", all_july(2)]),
    "Alfie Bess Cleo",
    "Chen Patel",
  )
  school.puppies[0].cannot_live_with = [:cats]
  school.puppies[1].cannot_live_with = [:dogs]
  school.hosts[1].lives_with = [:cats]
  expect plan_afresh(school).printed() == """
    NIGHT BY NIGHT (the old method)
    Puppy  First night  Last night  Nights  Host   Handover
    Alfie  2027-07-03   2027-07-06       4  Chen
    Bess   2027-07-03   2027-07-06       4  Patel
    Cleo   2027-07-07   2027-07-09       3  Patel

    WHOLE STAYS
    Puppy  First night  Last night  Nights  Host   Handover
    Alfie  2027-07-03   2027-07-06       4  Chen
    Bess   2027-07-03   2027-07-06       4  Patel
    Cleo   2027-07-07   2027-07-09       3  Patel

    TOTALS          Nights away  Stays  Handovers  Uncovered nights
    Night by night           11      3          0                 0
    Whole stays              11      3          0                 0

    """
}

test "the raiser of a puppy that can't live with dogs takes no guests, even if that costs cover" {
  var school = named(sketch(["", "..xxxx"], [all_july(2), "1111"]), "Alfie Bess", "Chen Patel")
  school.puppies[0].raised_by = "Chen"
  school.puppies[0].cannot_live_with = [:dogs]
  expect plan_afresh(school).printed() == """
    NIGHT BY NIGHT (the old method)
    Puppy  First night  Last night  Nights  Host       Handover
    Bess   2027-07-03   2027-07-04       2  Patel
    Bess   2027-07-05   2027-07-06       2  UNCOVERED  from Patel

    WHOLE STAYS
    Puppy  First night  Last night  Nights  Host       Handover
    Bess   2027-07-03   2027-07-04       2  Patel
    Bess   2027-07-05   2027-07-06       2  UNCOVERED  from Patel

    TOTALS          Nights away  Stays  Handovers  Uncovered nights
    Night by night            4      1          1                 2
    Whole stays               4      1          1                 2

    No plan can cover more nights with these hosts.

    """
}

test "an agreed night that's lost because a puppy can't live with dogs is reported as kept apart" {
  var school = named(
    sketch(
      ["..xxxx", "....xxxx", ".......xxx", "...........xx", ""],
      ["2222222222", "....111111111", "...........11"],
    ),
    "Alfie Bess Cleo Digby Elsa",
    "Chen Patel Baker",
  )
  for id in [1, 3] { school.puppies[id].cannot_live_with = [:dogs] }
  school.puppies[4].raised_by = "Baker"
  entries = [
    agreement("Alfie", "Chen", "..xxxx"),
    agreement("Bess", "Chen", "....xxxx"),
    agreement("Cleo", "Chen", ".......xxx"),
    agreement("Digby", "Baker", "...........xx"),
  ]
  expect replan(school, entries).printed() == """
    NIGHT BY NIGHT (the old method)
    Puppy  First night  Last night  Nights  Host   Handover
    Alfie  2027-07-03   2027-07-06       4  Chen
    Bess   2027-07-05   2027-07-06       2  Patel
    Bess   2027-07-07   2027-07-08       2  Chen   from Patel
    Cleo   2027-07-08   2027-07-08       1  Patel
    Cleo   2027-07-09   2027-07-10       2  Chen   from Patel
    Digby  2027-07-12   2027-07-13       2  Patel

    WHOLE STAYS
    Puppy  First night  Last night  Nights  Host   Handover
    Alfie  2027-07-03   2027-07-06       4  Chen
    Bess   2027-07-05   2027-07-06       2  Patel
    Bess   2027-07-07   2027-07-08       2  Chen   from Patel
    Cleo   2027-07-08   2027-07-08       1  Patel
    Cleo   2027-07-09   2027-07-10       2  Chen   from Patel
    Digby  2027-07-12   2027-07-13       2  Patel

    AGREED BUT NOT KEPT
    Puppy  First night  Last night  Nights  Host   Reason
    Bess   2027-07-05   2027-07-06       2  Chen   kept apart
    Cleo   2027-07-08   2027-07-08       1  Chen   kept apart
    Digby  2027-07-12   2027-07-13       2  Baker  kept apart

    STILL TO AGREE
    Host   Puppy  First night  Last night  Nights
    Patel  Bess   2027-07-05   2027-07-06       2
    Patel  Cleo   2027-07-08   2027-07-08       1
    Patel  Digby  2027-07-12   2027-07-13       2

    TOTALS          Nights away  Stays  Handovers  Uncovered nights
    Night by night           13      6          2                 0
    Whole stays              13      6          2                 0

    """
}

test "a puppy that can't live with dogs can't share a raiser, even if neither is ever away" {
  var school = named(sketch(["", ""], [all_july(1), all_july(1)]), "Alfie Bess", "Chen Patel")
  for edit puppy in school.puppies { puppy.raised_by = "Chen" }
  school.puppies[each(0, 1)].cannot_live_with = [:dogs]
  expect plan_afresh(school, ["--stays"])
    == refusal(1, "puppies: Alfie and Bess must be kept apart, but Chen raises both")
}
