// The report when --agreed is given: which nights stand, why others don't, and whom to ring.
import time { Date }
import ../main { replan }
import ../sketches { agreement, named, sketch }

test "when a host drops out, the report says whom to ring" {
  school =
    named(sketch(["xxxxxxxx", "..xxxxx"], ["11111111", "1111111111"]), "Alfie Bess", "Baker Patel")
  entries = [agreement("Alfie", "Patel", "..xxxx"), agreement("Bess", "Okafor", "..xxxxx")]
  expect replan(school, entries).printed() == """
    NIGHT BY NIGHT (the old method)
    Puppy  First night  Last night  Nights  Host   Handover
    Alfie  2027-07-01   2027-07-02       2  Baker
    Alfie  2027-07-03   2027-07-08       6  Patel  from Baker
    Bess   2027-07-03   2027-07-07       5  Baker

    WHOLE STAYS
    Puppy  First night  Last night  Nights  Host   Handover
    Alfie  2027-07-01   2027-07-08       8  Patel
    Bess   2027-07-03   2027-07-07       5  Baker

    AGREED BUT NOT KEPT
    Puppy  First night  Last night  Nights  Host    Reason
    Bess   2027-07-03   2027-07-07       5  Okafor  no such host

    STILL TO AGREE
    Host   Puppy  First night  Last night  Nights
    Baker  Bess   2027-07-03   2027-07-07       5
    Patel  Alfie  2027-07-01   2027-07-02       2
    Patel  Alfie  2027-07-07   2027-07-08       2

    TOTALS          Nights away  Stays  Handovers  Uncovered nights
    Night by night           13      3          1                 0
    Whole stays              13      2          0                 0

    """
}

test "the last line admits that agreed stays may have cost cover" {
  var school = named(sketch(["xxxx", "..xxxx"], ["111111", "111111"]), "Cleo Alfie", "Chen Patel")
  school.puppies[0].cannot_live_with = [:cats]
  school.hosts[1].lives_with = [:cats]
  entries = [agreement("Alfie", "Chen", "..xxxx")]
  expect replan(school, entries).printed() == """
    NIGHT BY NIGHT (the old method)
    Puppy  First night  Last night  Nights  Host       Handover
    Cleo   2027-07-01   2027-07-02       2  Chen
    Cleo   2027-07-03   2027-07-04       2  UNCOVERED  from Chen
    Alfie  2027-07-03   2027-07-06       4  Chen

    WHOLE STAYS
    Puppy  First night  Last night  Nights  Host       Handover
    Cleo   2027-07-01   2027-07-02       2  Chen
    Cleo   2027-07-03   2027-07-04       2  UNCOVERED  from Chen
    Alfie  2027-07-03   2027-07-06       4  Chen

    AGREED BUT NOT KEPT
    None

    STILL TO AGREE
    Host  Puppy  First night  Last night  Nights
    Chen  Cleo   2027-07-01   2027-07-02       2

    TOTALS          Nights away  Stays  Handovers  Uncovered nights
    Night by night            8      2          1                 2
    Whole stays               8      2          1                 2

    No plan can cover more nights with these hosts and agreed stays.

    """
}

test "agreed stays that clash are judged in the file's order" {
  var school = named(
    sketch(["xxxxxx", "xxxx", "..xx", "xx"], ["111111", "222222"]),
    "Alfie Bess Cleo Digby",
    "Baker Okafor",
  )
  school.keep_apart = [["Alfie", "Bess"]]
  entries = [
    agreement("Bess", "Okafor", "xxxxxx"),
    agreement("Cleo", "Okafor", "..xx"),
    agreement("Alfie", "Okafor", "xxxxxx"),
    agreement("Digby", "Okafor", "xx"),
  ]
  expect replan(school, entries).printed() == """
    NIGHT BY NIGHT (the old method)
    Puppy  First night  Last night  Nights  Host    Handover
    Alfie  2027-07-01   2027-07-04       4  Baker
    Alfie  2027-07-05   2027-07-06       2  Okafor  from Baker
    Bess   2027-07-01   2027-07-04       4  Okafor
    Digby  2027-07-01   2027-07-02       2  Okafor
    Cleo   2027-07-03   2027-07-04       2  Okafor

    WHOLE STAYS
    Puppy  First night  Last night  Nights  Host    Handover
    Alfie  2027-07-01   2027-07-04       4  Baker
    Alfie  2027-07-05   2027-07-06       2  Okafor  from Baker
    Bess   2027-07-01   2027-07-04       4  Okafor
    Digby  2027-07-01   2027-07-02       2  Okafor
    Cleo   2027-07-03   2027-07-04       2  Okafor

    AGREED BUT NOT KEPT
    Puppy  First night  Last night  Nights  Host    Reason
    Bess   2027-07-05   2027-07-06       2  Okafor  not away
    Alfie  2027-07-01   2027-07-02       2  Okafor  kept apart
    Alfie  2027-07-03   2027-07-04       2  Okafor  host full

    STILL TO AGREE
    Host   Puppy  First night  Last night  Nights
    Baker  Alfie  2027-07-01   2027-07-04       4

    TOTALS          Nights away  Stays  Handovers  Uncovered nights
    Night by night           14      5          1                 0
    Whole stays              14      5          1                 0

    """
}

test "if no night stands, each has its reason and the last line is as usual" {
  var school = named(
    sketch(["xxxxxx", ".......xxx"], ["11111..11", "111111", ".......0"]),
    "Cleo Digby",
    "Baker Chen Patel",
  )
  school.puppies[0].born = Date { year: 2027, month: 1, day: 1 }
  school.hosts[0].hours_alone = 4
  entries = [
    agreement("Digby", "Patel", "......xxxx"),
    agreement("Ember", "Okafor", "xx"),
    agreement("cleo", "baker", "..xxxxx"),
  ]
  expect replan(school, entries).printed() == """
    NIGHT BY NIGHT (the old method)
    Puppy  First night  Last night  Nights  Host       Handover
    Cleo   2027-07-01   2027-07-06       6  Chen
    Digby  2027-07-08   2027-07-09       2  Baker
    Digby  2027-07-10   2027-07-10       1  UNCOVERED  from Baker

    WHOLE STAYS
    Puppy  First night  Last night  Nights  Host       Handover
    Cleo   2027-07-01   2027-07-06       6  Chen
    Digby  2027-07-08   2027-07-09       2  Baker
    Digby  2027-07-10   2027-07-10       1  UNCOVERED  from Baker

    AGREED BUT NOT KEPT
    Puppy  First night  Last night  Nights  Host    Reason
    Digby  2027-07-07   2027-07-07       1  Patel   not away
    Digby  2027-07-08   2027-07-08       1  Patel   host full
    Digby  2027-07-09   2027-07-10       2  Patel   host not free
    Ember  2027-07-01   2027-07-02       2  Okafor  no such puppy
    cleo   2027-07-03   2027-07-06       4  baker   not suitable
    cleo   2027-07-07   2027-07-07       1  baker   not away

    STILL TO AGREE
    Host   Puppy  First night  Last night  Nights
    Baker  Digby  2027-07-08   2027-07-09       2
    Chen   Cleo   2027-07-01   2027-07-06       6

    TOTALS          Nights away  Stays  Handovers  Uncovered nights
    Night by night            9      2          1                 1
    Whole stays               9      2          1                 1

    No plan can cover more nights with these hosts.

    """
}

test "a gap between two agreed stays adds no handover" {
  school =
    named(sketch(["xxxxxxxxxx"], ["1111111111", "1111", "....111111"]), "Alfie", "Baker Chen Patel")
  entries = [agreement("Alfie", "Patel", "........xx"), agreement("Alfie", "Chen", "xxxxxxxx")]
  expect replan(school, entries).printed() == """
    NIGHT BY NIGHT (the old method)
    Puppy  First night  Last night  Nights  Host   Handover
    Alfie  2027-07-01   2027-07-04       4  Chen
    Alfie  2027-07-05   2027-07-08       4  Baker  from Chen
    Alfie  2027-07-09   2027-07-10       2  Patel  from Baker

    WHOLE STAYS
    Puppy  First night  Last night  Nights  Host   Handover
    Alfie  2027-07-01   2027-07-04       4  Chen
    Alfie  2027-07-05   2027-07-10       6  Patel  from Chen

    AGREED BUT NOT KEPT
    Puppy  First night  Last night  Nights  Host  Reason
    Alfie  2027-07-05   2027-07-08       4  Chen  host not free

    STILL TO AGREE
    Host   Puppy  First night  Last night  Nights
    Patel  Alfie  2027-07-05   2027-07-08       4

    TOTALS          Nights away  Stays  Handovers  Uncovered nights
    Night by night           10      3          2                 0
    Whole stays              10      2          1                 0

    """
}

test "with an empty list, every stay is still to agree, by host, date and puppy" {
  expect replan(sketch(["..x", ".xx", "xxx"], [".33", "1"]), []).printed().contains("""
    AGREED BUT NOT KEPT
    None

    STILL TO AGREE
    Host    Puppy    First night  Last night  Nights
    host 0  puppy 1  2027-07-02   2027-07-03       2
    host 0  puppy 2  2027-07-02   2027-07-03       2
    host 0  puppy 0  2027-07-03   2027-07-03       1
    host 1  puppy 2  2027-07-01   2027-07-01       1

    TOTALS
    """)
}
