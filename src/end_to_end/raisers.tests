// Hosts who raise a puppy of their own, and so aren't free while it's away.
import ../main { plan_afresh, refusal, replan }
import ../sketches { agreement, all_july, named, sketch }

test "a puppy whose raiser isn't a host is named, and nothing is planned" {
  var school = named(sketch(["..xxxxxxxx", "....xxxx"], [all_july(1)]), "Alfie Bess", "Patel")
  raiser = each("Okafor", "patel")
  school.puppies[1].raised_by = raiser
  expect plan_afresh(school)
    == refusal(1, "puppies: Bess is raised by \"{raiser}\", but no host has that name")
}

test "a host takes no guests while their own puppy is away" {
  var school = named(
    sketch(["..xxxxxxxx", "....xxxx"], [all_july(1), all_july(2)]),
    "Alfie Bess",
    "Patel Chen",
  )
  school.puppies[1].raised_by = "Patel"
  expect plan_afresh(school).printed() == """
    NIGHT BY NIGHT (the old method)
    Puppy  First night  Last night  Nights  Host   Handover
    Alfie  2027-07-03   2027-07-04       2  Patel
    Alfie  2027-07-05   2027-07-10       6  Chen   from Patel
    Bess   2027-07-05   2027-07-08       4  Chen

    WHOLE STAYS
    Puppy  First night  Last night  Nights  Host  Handover
    Alfie  2027-07-03   2027-07-10       8  Chen
    Bess   2027-07-05   2027-07-08       4  Chen

    TOTALS          Nights away  Stays  Handovers  Uncovered nights
    Night by night           12      3          1                 0
    Whole stays              12      2          0                 0

    """
}

test "a raiser is free on either side of their holiday, but only within their free dates" {
  var school = named(sketch(["..xxxxxxxx", "....xxxx"], ["111111111"]), "Alfie Bess", "Patel")
  school.puppies[1].raised_by = "Patel"
  expect plan_afresh(school).printed() == """
    NIGHT BY NIGHT (the old method)
    Puppy  First night  Last night  Nights  Host       Handover
    Alfie  2027-07-03   2027-07-04       2  Patel
    Alfie  2027-07-05   2027-07-08       4  UNCOVERED  from Patel
    Alfie  2027-07-09   2027-07-09       1  Patel      from UNCOVERED
    Alfie  2027-07-10   2027-07-10       1  UNCOVERED  from Patel
    Bess   2027-07-05   2027-07-08       4  UNCOVERED

    WHOLE STAYS
    Puppy  First night  Last night  Nights  Host       Handover
    Alfie  2027-07-03   2027-07-04       2  Patel
    Alfie  2027-07-05   2027-07-08       4  UNCOVERED  from Patel
    Alfie  2027-07-09   2027-07-09       1  Patel      from UNCOVERED
    Alfie  2027-07-10   2027-07-10       1  UNCOVERED  from Patel
    Bess   2027-07-05   2027-07-08       4  UNCOVERED

    TOTALS          Nights away  Stays  Handovers  Uncovered nights
    Night by night           12      2          3                 9
    Whole stays              12      2          3                 9

    No plan can cover more nights with these hosts.

    """
}

test "every absence of every puppy that a host raises counts" {
  var school = named(
    sketch(["..xxxxxxxxxx", "...xx.....x", "....xxx"], [all_july(1), "...3333"]),
    "Alfie Bess Cleo",
    "Patel Chen",
  )
  for id in [1, 2] { school.puppies[id].raised_by = "Patel" }
  expect plan_afresh(school).printed() == """
    NIGHT BY NIGHT (the old method)
    Puppy  First night  Last night  Nights  Host       Handover
    Alfie  2027-07-03   2027-07-03       1  Patel
    Alfie  2027-07-04   2027-07-07       4  Chen       from Patel
    Alfie  2027-07-08   2027-07-10       3  Patel      from Chen
    Alfie  2027-07-11   2027-07-11       1  UNCOVERED  from Patel
    Alfie  2027-07-12   2027-07-12       1  Patel      from UNCOVERED
    Bess   2027-07-04   2027-07-05       2  Chen
    Cleo   2027-07-05   2027-07-07       3  Chen
    Bess   2027-07-11   2027-07-11       1  UNCOVERED

    WHOLE STAYS
    Puppy  First night  Last night  Nights  Host       Handover
    Alfie  2027-07-03   2027-07-03       1  Patel
    Alfie  2027-07-04   2027-07-07       4  Chen       from Patel
    Alfie  2027-07-08   2027-07-10       3  Patel      from Chen
    Alfie  2027-07-11   2027-07-11       1  UNCOVERED  from Patel
    Alfie  2027-07-12   2027-07-12       1  Patel      from UNCOVERED
    Bess   2027-07-04   2027-07-05       2  Chen
    Cleo   2027-07-05   2027-07-07       3  Chen
    Bess   2027-07-11   2027-07-11       1  UNCOVERED

    TOTALS          Nights away  Stays  Handovers  Uncovered nights
    Night by night           16      6          4                 2
    Whole stays              16      6          4                 2

    No plan can cover more nights with these hosts.

    """
}

test "an agreed night that's lost to the host's holiday is reported as not free" {
  var school = named(
    sketch(["..xxxxxxxx", "......xxxxxx"], [all_july(1), all_july(2)]),
    "Alfie Bess",
    "Patel Chen",
  )
  school.puppies[1].raised_by = "Patel"
  expect replan(school, [agreement("Alfie", "Patel", "..xxxxxxxx")]).printed() == """
    NIGHT BY NIGHT (the old method)
    Puppy  First night  Last night  Nights  Host   Handover
    Alfie  2027-07-03   2027-07-06       4  Patel
    Alfie  2027-07-07   2027-07-10       4  Chen   from Patel
    Bess   2027-07-07   2027-07-12       6  Chen

    WHOLE STAYS
    Puppy  First night  Last night  Nights  Host   Handover
    Alfie  2027-07-03   2027-07-06       4  Patel
    Alfie  2027-07-07   2027-07-10       4  Chen   from Patel
    Bess   2027-07-07   2027-07-12       6  Chen

    AGREED BUT NOT KEPT
    Puppy  First night  Last night  Nights  Host   Reason
    Alfie  2027-07-07   2027-07-10       4  Patel  host not free

    STILL TO AGREE
    Host  Puppy  First night  Last night  Nights
    Chen  Alfie  2027-07-07   2027-07-10       4
    Chen  Bess   2027-07-07   2027-07-12       6

    TOTALS          Nights away  Stays  Handovers  Uncovered nights
    Night by night           14      3          1                 0
    Whole stays              14      3          1                 0

    """
}

test "two raisers can swap, since their own puppies use up no place" {
  var school = named(
    sketch(["..xxxxxxx", ".........xxxxxxx"], [all_july(1), all_july(1)]),
    "Alfie Bess",
    "Chen Patel",
  )
  school.puppies[0].raised_by = "Chen"
  school.puppies[1].raised_by = "Patel"
  expect plan_afresh(school, ["--stays"]).printed().lines() == [
    "[",
    `{"puppy":"Alfie","host":"Patel","first_night":"2027-07-03","last_night":"2027-07-09"},`,
    `{"puppy":"Bess","host":"Chen","first_night":"2027-07-10","last_night":"2027-07-16"}`,
    "]",
  ]
}
