// These run main, with the real Python.
import json
import system { FakeDisk, FakeEnv, FakeLog, FakeStdout }
import time { Date }
import ./exhaustive
import ./max_flow
import ./random_schools { random_agreements, school_of_litters, varied_school, with_raisers }
import ./sketches { agreement, all_july, named, sketch }

// What one run of the command did.
pub data Run { exit_code: u8, output: Text = "", errors: List<Text> = [] }

// Runs main on a disk that has only `files`, each of which is a name and its contents.
pub fn run_command(arguments: [Text], files: [(Text, Text)] = []) -> Run {
  with Env = FakeEnv.new(),
      Fs, Disk = FakeDisk.new(),
      Log = FakeLog.new(),
      Stdout, Console = FakeStdout.new() {
    for (name, contents) in files { io.save("./{name}", contents) }
    Env.arguments = arguments
    exit_code = main()
    Run { exit_code, output: Stdout.out.utf8_lossy(), errors: Log.lines }
  }
}

pub fn plan_from_text(contents: Str, options: [Text] = []) -> Run {
  run_command(["roster.json"] + options, [("roster.json", contents)])
}

pub fn plan_afresh(school: Roster, options: [Text] = []) -> Run {
  plan_from_text(json.encode(school), options)
}

pub fn replan(school: Roster, entries: [Entry], options: [Text] = []) -> Run {
  run_command(["roster.json"] + options + ["--agreed", "agreed.json"], [
    ("roster.json", json.encode(school)),
    ("agreed.json", json.encode(entries)),
  ])
}

// The output of a run that has to have succeeded.
pub fn Run.printed(self) -> Text {
  expect @exit_code == 0
  @output
}

// A run that plans nothing, and says why.
pub fn refusal(exit_code: u8, message: Str) -> Run {
  Run { exit_code, errors: ["holiday-cover: {message}"] }
}

const old_plan_broke_a_rule = "the old module's plan breaks a rule, so nothing was planned"

test "stays, handovers and uncovered nights are printed for both methods" {
  expect plan_afresh(sketch(["xxxx"], ["1...", "111."])).printed() == """
    NIGHT BY NIGHT (the old method)
    Puppy    First night  Last night  Nights  Host       Handover
    puppy 0  2027-07-01   2027-07-01       1  host 0
    puppy 0  2027-07-02   2027-07-03       2  host 1     from host 0
    puppy 0  2027-07-04   2027-07-04       1  UNCOVERED  from host 1

    WHOLE STAYS
    Puppy    First night  Last night  Nights  Host       Handover
    puppy 0  2027-07-01   2027-07-03       3  host 1
    puppy 0  2027-07-04   2027-07-04       1  UNCOVERED  from host 1

    TOTALS          Nights away  Stays  Handovers  Uncovered nights
    Night by night            4      2          2                 1
    Whole stays               4      1          1                 1

    No plan can cover more nights with these hosts.

    """
}

test "a roster may have no puppies or no hosts" {
  expect plan_afresh(sketch([], []))
    .printed()
    .ends_with("Whole stays               0      0          0                 0\n")
  expect plan_afresh(sketch(["xx"], [])).printed().ends_with("""
    Whole stays               2      0          0                 2

    No plan can cover more nights with these hosts.

    """)
}

test "dates at both ends of the calendar are planned" {
  contents = `
    {"puppies": [{"name": "Alfie", "born": "0001-01-01", "away": [
      {"first_night": "9999-12-30", "last_night": "9999-12-31"},
      {"first_night": "0001-01-01", "last_night": "0001-01-01"}]}],
    "hosts": [{"name": "Baker", "limit": 9223372036854775807, "hours_alone": 0, "free": [
      {"first_night": "0001-01-01", "last_night": "9999-12-31"}]}]}
    `
  expect plan_from_text(contents)
    .printed()
    .ends_with("Whole stays               3      2          0                 0\n")

  // Python has no year 0.
  expect plan_from_text(contents.replace(`"born": "0001`, `"born": "0000`)).exit_code == 1
  expect plan_from_text(
    contents.replace(`0001-01-01", "last_night": "9`, `0000-01-01", "last_night": "9`)
  ).exit_code == 1
}

fn expect_fullest_cover(school: Roster, fewest: Int) {
  printed = plan_afresh(school).printed()
  totals = printed.lines().first_where(line => line.starts_with("Whole stays")) else ""
  expect totals.ends_with(" {fewest}")
  expect printed.ends_with("No plan can cover more nights with these hosts.\n") == (fewest > 0)
}

test "no plan for the roster covers more nights when the report says so" (seed: u64) {
  school = varied_school(seed, 6, 4, 6)
  expect_fullest_cover(school, exhaustive.fewest_uncovered(school))
}

test "litters of any size get the fullest cover, and the report says so" (seed: u64) {
  school = school_of_litters(seed)
  expect_fullest_cover(school, max_flow.fewest_uncovered(school))
}

test "a large litter that must be kept apart is planned" {
  var school = sketch(List.filled(12, "x"[..]), List.filled(11, "2"[..]))
  school.keep_apart = [school.puppies.map(puppy => puppy.name)]
  expect_fullest_cover(school, 1)
  expect plan_afresh(school)
    .printed()
    .contains("Whole stays              12     11          0                 1\n")
}

test "groups that overlap in a ring are planned, and any doubt is admitted" {
  var school = sketch(List.filled(15, "x"[..]), List.filled(7, "3"[..]))
  school.keep_apart =
    List.filled_by(5, group => List.filled_by(6, at => "puppy {(3 * group + at) % 15}"))
  expect plan_afresh(school)
    .printed()
    .contains(
      "Whole stays              15     14          0                 1\n\nAnother plan might"
    )
}

test "a mistake in the roster is named, and nothing is planned" {
  expect plan_afresh(sketch(["x"], ["1"], keep_apart: [(0, 7)]))
    == refusal(1, "keep_apart: there's no puppy named puppy 7")
}

test "a missing file is reported" {
  expect run_command(["lost.json"]) == refusal(2, `"lost.json": no such file or folder`)
}

test "a plan from Python that overfills a home is never printed" {
  OldModule.place_night_by_night.answer_next([[0], [0]])
  expect plan_afresh(sketch(["x", "x"], ["1"])) == refusal(3, old_plan_broke_a_rule)
}

test "stays are saved in the report's order, without uncovered stretches" {
  var school = sketch(["...xxxxxx", "xxx........xx"], ["11111", ".....11", ".......111111"])
  school.puppies[0].cannot_live_with = [:cats]
  school.hosts[1].name = `Jo "JJ" Chen`
  school.hosts[2].lives_with = [:cats]
  expect plan_afresh(school, ["--stays"]).printed().lines() == [
    "[",
    `{"puppy":"puppy 1","host":"host 0","first_night":"2027-07-01","last_night":"2027-07-03"},`,
    `{"puppy":"puppy 0","host":"host 0","first_night":"2027-07-04","last_night":"2027-07-05"},`,
    `{"puppy":"puppy 0","host":"Jo \"JJ\" Chen","first_night":"2027-07-06","last_night":"2027-07-07"},`,
    `{"puppy":"puppy 1","host":"host 2","first_night":"2027-07-12","last_night":"2027-07-13"}`,
    "]",
  ]
}

test "with no stays to save, each bracket still has its own line" {
  expect plan_afresh(sketch(["xx"], []), ["--stays"]).printed() == "[\n]\n"
}

test "agreed and new nights are saved as whole stays, spelled as in the roster" {
  school = sketch(["xxxxxxxx", "..xxxxx"], ["11111111", "1111111111"])
  entries = [
    agreement("Puppy 0", "HOST 1", "....xx"),
    agreement("puppy 0", "host 1", "..xx"),
    agreement("puppy 1", "host 7", "..xxxxx"),
  ]
  expect agreed.parse(replan(school, entries, ["--stays"]).printed())
    == [agreement("puppy 0", "host 1", "xxxxxxxx"), agreement("puppy 1", "host 0", "..xxxxx")]
}

test "a mistake in the agreed stays is named, and nothing is planned" {
  entries = [
    agreement("puppy 1", "host 0", "..xxx"),
    agreement("puppy 0", "host 1", "xxxxxxxx"),
    agreement("puppy 1", "host 0", "....xxx"),
  ]
  expect replan(sketch(["xxxxxxxx", "..xxxxx"], ["11111111", "1111111111"]), entries)
    == refusal(1, "in the agreed stays: puppy 1 has two entries for the night of 2027-07-05")
}

test "a missing file of agreed stays is reported" {
  expect plan_afresh(sketch([], []), ["--agreed", "lost.json"])
    == refusal(2, `"lost.json": no such file or folder`)
}

// Both ways to give the option, each with either file.
fn any_agreed_option() -> List<Text> {
  file = each("one.json", "two.json")
  if each(true, false) { ["--agreed", file] } else { ["--agreed={file}"] }
}

test "a second --agreed is refused, however it's given" {
  school = sketch(["..xxxx", ".......xxxxxxxxx"], [all_july(1), all_july(1)])
  files: List<(Text, Text)> = [
    ("roster.json", json.encode(school)),
    ("one.json", json.encode([agreement("puppy 0", "host 1", "..xxxx")])),
    ("two.json", json.encode([agreement("puppy 1", "host 1", ".......xxxxxxxxx")])),
  ]
  expect run_command(["roster.json"] + any_agreed_option() + any_agreed_option(), files)
    == refusal(2, "--agreed was given twice (see --help)")
}

test "a second --stays is harmless" {
  expect plan_afresh(sketch([], []), ["--stays", "--stays"]).exit_code == 0
}

test "a plan from Python that moves a standing night is never printed" {
  OldModule.place_night_by_night.answer_next([[0]])
  expect replan(sketch(["x"], ["1", "1"]), [agreement("puppy 0", "host 1", "x")])
    == refusal(3, old_plan_broke_a_rule)
}

test "when a host drops out, the report says whom to ring" {
  school =
    named(sketch(["xxxxxxxx", "..xxxxx"], ["11111111", "1111111111"]), "Alfie Bess", "Baker Patel")
  entries = [agreement("Alfie", "Patel", "..xxxx"), agreement("Bess", "Okafor", "..xxxxx")]
  expect replan(school, entries).printed() == """
    NIGHT BY NIGHT (the old method)
    Puppy  First night  Last night  Nights  Host   Handover
    Alfie  2027-07-01   2027-07-02       2  Baker
    Alfie  2027-07-03   2027-07-08       6  Patel  from Baker
    Bess   2027-07-03   2027-07-07       5  Baker

    WHOLE STAYS
    Puppy  First night  Last night  Nights  Host   Handover
    Alfie  2027-07-01   2027-07-08       8  Patel
    Bess   2027-07-03   2027-07-07       5  Baker

    AGREED BUT NOT KEPT
    Puppy  First night  Last night  Nights  Host    Reason
    Bess   2027-07-03   2027-07-07       5  Okafor  no such host

    STILL TO AGREE
    Host   Puppy  First night  Last night  Nights
    Baker  Bess   2027-07-03   2027-07-07       5
    Patel  Alfie  2027-07-01   2027-07-02       2
    Patel  Alfie  2027-07-07   2027-07-08       2

    TOTALS          Nights away  Stays  Handovers  Uncovered nights
    Night by night           13      3          1                 0
    Whole stays              13      2          0                 0

    """
}

test "the last line admits that agreed stays may have cost cover" {
  var school = named(sketch(["xxxx", "..xxxx"], ["111111", "111111"]), "Cleo Alfie", "Chen Patel")
  school.puppies[0].cannot_live_with = [:cats]
  school.hosts[1].lives_with = [:cats]
  entries = [agreement("Alfie", "Chen", "..xxxx")]
  expect replan(school, entries).printed() == """
    NIGHT BY NIGHT (the old method)
    Puppy  First night  Last night  Nights  Host       Handover
    Cleo   2027-07-01   2027-07-02       2  Chen
    Cleo   2027-07-03   2027-07-04       2  UNCOVERED  from Chen
    Alfie  2027-07-03   2027-07-06       4  Chen

    WHOLE STAYS
    Puppy  First night  Last night  Nights  Host       Handover
    Cleo   2027-07-01   2027-07-02       2  Chen
    Cleo   2027-07-03   2027-07-04       2  UNCOVERED  from Chen
    Alfie  2027-07-03   2027-07-06       4  Chen

    AGREED BUT NOT KEPT
    None

    STILL TO AGREE
    Host  Puppy  First night  Last night  Nights
    Chen  Cleo   2027-07-01   2027-07-02       2

    TOTALS          Nights away  Stays  Handovers  Uncovered nights
    Night by night            8      2          1                 2
    Whole stays               8      2          1                 2

    No plan can cover more nights with these hosts and agreed stays.

    """
}

test "agreed stays that clash are judged in the file's order" {
  var school = named(
    sketch(["xxxxxx", "xxxx", "..xx", "xx"], ["111111", "222222"]),
    "Alfie Bess Cleo Digby",
    "Baker Okafor",
  )
  school.keep_apart = [["Alfie", "Bess"]]
  entries = [
    agreement("Bess", "Okafor", "xxxxxx"),
    agreement("Cleo", "Okafor", "..xx"),
    agreement("Alfie", "Okafor", "xxxxxx"),
    agreement("Digby", "Okafor", "xx"),
  ]
  expect replan(school, entries).printed() == """
    NIGHT BY NIGHT (the old method)
    Puppy  First night  Last night  Nights  Host    Handover
    Alfie  2027-07-01   2027-07-04       4  Baker
    Alfie  2027-07-05   2027-07-06       2  Okafor  from Baker
    Bess   2027-07-01   2027-07-04       4  Okafor
    Digby  2027-07-01   2027-07-02       2  Okafor
    Cleo   2027-07-03   2027-07-04       2  Okafor

    WHOLE STAYS
    Puppy  First night  Last night  Nights  Host    Handover
    Alfie  2027-07-01   2027-07-04       4  Baker
    Alfie  2027-07-05   2027-07-06       2  Okafor  from Baker
    Bess   2027-07-01   2027-07-04       4  Okafor
    Digby  2027-07-01   2027-07-02       2  Okafor
    Cleo   2027-07-03   2027-07-04       2  Okafor

    AGREED BUT NOT KEPT
    Puppy  First night  Last night  Nights  Host    Reason
    Bess   2027-07-05   2027-07-06       2  Okafor  not away
    Alfie  2027-07-01   2027-07-02       2  Okafor  kept apart
    Alfie  2027-07-03   2027-07-04       2  Okafor  host full

    STILL TO AGREE
    Host   Puppy  First night  Last night  Nights
    Baker  Alfie  2027-07-01   2027-07-04       4

    TOTALS          Nights away  Stays  Handovers  Uncovered nights
    Night by night           14      5          1                 0
    Whole stays              14      5          1                 0

    """
}

test "if no night stands, each has its reason and the last line is as usual" {
  var school = named(
    sketch(["xxxxxx", ".......xxx"], ["11111..11", "111111", ".......0"]),
    "Cleo Digby",
    "Baker Chen Patel",
  )
  school.puppies[0].born = Date { year: 2027, month: 1, day: 1 }
  school.hosts[0].hours_alone = 4
  entries = [
    agreement("Digby", "Patel", "......xxxx"),
    agreement("Ember", "Okafor", "xx"),
    agreement("cleo", "baker", "..xxxxx"),
  ]
  expect replan(school, entries).printed() == """
    NIGHT BY NIGHT (the old method)
    Puppy  First night  Last night  Nights  Host       Handover
    Cleo   2027-07-01   2027-07-06       6  Chen
    Digby  2027-07-08   2027-07-09       2  Baker
    Digby  2027-07-10   2027-07-10       1  UNCOVERED  from Baker

    WHOLE STAYS
    Puppy  First night  Last night  Nights  Host       Handover
    Cleo   2027-07-01   2027-07-06       6  Chen
    Digby  2027-07-08   2027-07-09       2  Baker
    Digby  2027-07-10   2027-07-10       1  UNCOVERED  from Baker

    AGREED BUT NOT KEPT
    Puppy  First night  Last night  Nights  Host    Reason
    Digby  2027-07-07   2027-07-07       1  Patel   not away
    Digby  2027-07-08   2027-07-08       1  Patel   host full
    Digby  2027-07-09   2027-07-10       2  Patel   host not free
    Ember  2027-07-01   2027-07-02       2  Okafor  no such puppy
    cleo   2027-07-03   2027-07-06       4  baker   not suitable
    cleo   2027-07-07   2027-07-07       1  baker   not away

    STILL TO AGREE
    Host   Puppy  First night  Last night  Nights
    Baker  Digby  2027-07-08   2027-07-09       2
    Chen   Cleo   2027-07-01   2027-07-06       6

    TOTALS          Nights away  Stays  Handovers  Uncovered nights
    Night by night            9      2          1                 1
    Whole stays               9      2          1                 1

    No plan can cover more nights with these hosts.

    """
}

test "a gap between two agreed stays adds no handover" {
  school =
    named(sketch(["xxxxxxxxxx"], ["1111111111", "1111", "....111111"]), "Alfie", "Baker Chen Patel")
  entries = [agreement("Alfie", "Patel", "........xx"), agreement("Alfie", "Chen", "xxxxxxxx")]
  expect replan(school, entries).printed() == """
    NIGHT BY NIGHT (the old method)
    Puppy  First night  Last night  Nights  Host   Handover
    Alfie  2027-07-01   2027-07-04       4  Chen
    Alfie  2027-07-05   2027-07-08       4  Baker  from Chen
    Alfie  2027-07-09   2027-07-10       2  Patel  from Baker

    WHOLE STAYS
    Puppy  First night  Last night  Nights  Host   Handover
    Alfie  2027-07-01   2027-07-04       4  Chen
    Alfie  2027-07-05   2027-07-10       6  Patel  from Chen

    AGREED BUT NOT KEPT
    Puppy  First night  Last night  Nights  Host  Reason
    Alfie  2027-07-05   2027-07-08       4  Chen  host not free

    STILL TO AGREE
    Host   Puppy  First night  Last night  Nights
    Patel  Alfie  2027-07-05   2027-07-08       4

    TOTALS          Nights away  Stays  Handovers  Uncovered nights
    Night by night           10      3          2                 0
    Whole stays              10      2          1                 0

    """
}

test "with an empty list, every stay is still to agree, by host, date and puppy" {
  expect replan(sketch(["..x", ".xx", "xxx"], [".33", "1"]), []).printed().contains("""
    AGREED BUT NOT KEPT
    None

    STILL TO AGREE
    Host    Puppy    First night  Last night  Nights
    host 0  puppy 1  2027-07-02   2027-07-03       2
    host 0  puppy 2  2027-07-02   2027-07-03       2
    host 0  puppy 0  2027-07-03   2027-07-03       1
    host 1  puppy 2  2027-07-01   2027-07-01       1

    TOTALS
    """)
}

// Reads a printed table back as a line for each night, with its day number in place of the dates.
fn printed_nights(printed: Str, title: Str) -> List<Text> {
  section =
    printed.split_text("\n\n").first_where(text => text.starts_with(title)) else panic("no {title}")
  var lines = List<Text>()
  for row in section.lines()[2..] {
    var cells = row.split_text("  ").map(cell => "{cell.trim()}")
    cells.retain(cell => cell != "" and not cell.starts_with("from "))
    at = cells.find_where(cell => cell.starts_with("2027")) else panic("each row has dates")
    for night in day_number(cells[at])..=day_number(cells[at + 1]) {
      lines.push((cells[..at] + ["{night}"] + cells[at + 3..]).join(", "))
    }
  }

  lines
}

fn day_number(date: Str) -> Int { json.decode<Date>(json.quote(date)).day_number() }

fn expect_replanned_as_in_model(school: Roster, entries: [Entry]) {
  (kept, fallen) = exhaustive.judge(school, entries)
  printed = replan(school, entries).printed()
  expect printed_nights(printed, "AGREED BUT NOT KEPT") == fallen

  kept_beds = kept.map((key, host) => "puppy {key.0}, {key.1}, host {host}")
  old_beds = printed_nights(printed, "NIGHT BY NIGHT")
  new_beds = printed_nights(printed, "WHOLE STAYS")
  expect kept_beds.all(bed => old_beds.has(bed) and new_beds.has(bed))

  to_agree = printed_nights(printed, "STILL TO AGREE").map(line => {
    (host, rest) = line.cut_text(", ")
    "{rest else ""}, {host}"
  })

  expect (kept_beds + to_agree).sorted()
    == new_beds.filter(bed => not bed.ends_with("UNCOVERED")).sorted()

  fewest = exhaustive.fewest_uncovered(school, kept)
  expect new_beds.count(bed => bed.ends_with("UNCOVERED")) == fewest
  expect printed.ends_with("with these hosts.\n") == (fewest > 0 and kept.is_empty())
  expect printed.ends_with("and agreed stays.\n") == (fewest > 0 and not kept.is_empty())
}

test "a replanned report agrees with the model, whatever was agreed" (seed: u64) {
  school = varied_school(seed, 6, 3, 6)
  expect_replanned_as_in_model(school, random_agreements(seed, school, 6))
}

test "replanning from saved stays changes nothing if the roster is the same" (seed: u64) {
  school = varied_school(seed, 8, 5, 12)
  saved = plan_afresh(school, ["--stays"]).printed()
  expect replan(school, agreed.parse(saved), ["--stays"]).printed() == saved
  expect replan(school, agreed.parse(saved))
    .printed()
    .contains("\n\nAGREED BUT NOT KEPT\nNone\n\nSTILL TO AGREE\nNone\n\nTOTALS")
}

test "a puppy whose raiser isn't a host is named, and nothing is planned" {
  var school = named(sketch(["..xxxxxxxx", "....xxxx"], [all_july(1)]), "Alfie Bess", "Patel")
  raiser = each("Okafor", "patel")
  school.puppies[1].raised_by = raiser
  expect plan_afresh(school)
    == refusal(1, "puppies: Bess is raised by \"{raiser}\", but no host has that name")
}

test "a host takes no guests while their own puppy is away" {
  var school = named(
    sketch(["..xxxxxxxx", "....xxxx"], [all_july(1), all_july(2)]),
    "Alfie Bess",
    "Patel Chen",
  )
  school.puppies[1].raised_by = "Patel"
  expect plan_afresh(school).printed() == """
    NIGHT BY NIGHT (the old method)
    Puppy  First night  Last night  Nights  Host   Handover
    Alfie  2027-07-03   2027-07-04       2  Patel
    Alfie  2027-07-05   2027-07-10       6  Chen   from Patel
    Bess   2027-07-05   2027-07-08       4  Chen

    WHOLE STAYS
    Puppy  First night  Last night  Nights  Host  Handover
    Alfie  2027-07-03   2027-07-10       8  Chen
    Bess   2027-07-05   2027-07-08       4  Chen

    TOTALS          Nights away  Stays  Handovers  Uncovered nights
    Night by night           12      3          1                 0
    Whole stays              12      2          0                 0

    """
}

test "a raiser is free on either side of their holiday, but only within their free dates" {
  var school = named(sketch(["..xxxxxxxx", "....xxxx"], ["111111111"]), "Alfie Bess", "Patel")
  school.puppies[1].raised_by = "Patel"
  expect plan_afresh(school).printed() == """
    NIGHT BY NIGHT (the old method)
    Puppy  First night  Last night  Nights  Host       Handover
    Alfie  2027-07-03   2027-07-04       2  Patel
    Alfie  2027-07-05   2027-07-08       4  UNCOVERED  from Patel
    Alfie  2027-07-09   2027-07-09       1  Patel      from UNCOVERED
    Alfie  2027-07-10   2027-07-10       1  UNCOVERED  from Patel
    Bess   2027-07-05   2027-07-08       4  UNCOVERED

    WHOLE STAYS
    Puppy  First night  Last night  Nights  Host       Handover
    Alfie  2027-07-03   2027-07-04       2  Patel
    Alfie  2027-07-05   2027-07-08       4  UNCOVERED  from Patel
    Alfie  2027-07-09   2027-07-09       1  Patel      from UNCOVERED
    Alfie  2027-07-10   2027-07-10       1  UNCOVERED  from Patel
    Bess   2027-07-05   2027-07-08       4  UNCOVERED

    TOTALS          Nights away  Stays  Handovers  Uncovered nights
    Night by night           12      2          3                 9
    Whole stays              12      2          3                 9

    No plan can cover more nights with these hosts.

    """
}

test "every absence of every puppy that a host raises counts" {
  var school = named(
    sketch(["..xxxxxxxxxx", "...xx.....x", "....xxx"], [all_july(1), "...3333"]),
    "Alfie Bess Cleo",
    "Patel Chen",
  )
  for id in [1, 2] { school.puppies[id].raised_by = "Patel" }
  expect plan_afresh(school).printed() == """
    NIGHT BY NIGHT (the old method)
    Puppy  First night  Last night  Nights  Host       Handover
    Alfie  2027-07-03   2027-07-03       1  Patel
    Alfie  2027-07-04   2027-07-07       4  Chen       from Patel
    Alfie  2027-07-08   2027-07-10       3  Patel      from Chen
    Alfie  2027-07-11   2027-07-11       1  UNCOVERED  from Patel
    Alfie  2027-07-12   2027-07-12       1  Patel      from UNCOVERED
    Bess   2027-07-04   2027-07-05       2  Chen
    Cleo   2027-07-05   2027-07-07       3  Chen
    Bess   2027-07-11   2027-07-11       1  UNCOVERED

    WHOLE STAYS
    Puppy  First night  Last night  Nights  Host       Handover
    Alfie  2027-07-03   2027-07-03       1  Patel
    Alfie  2027-07-04   2027-07-07       4  Chen       from Patel
    Alfie  2027-07-08   2027-07-10       3  Patel      from Chen
    Alfie  2027-07-11   2027-07-11       1  UNCOVERED  from Patel
    Alfie  2027-07-12   2027-07-12       1  Patel      from UNCOVERED
    Bess   2027-07-04   2027-07-05       2  Chen
    Cleo   2027-07-05   2027-07-07       3  Chen
    Bess   2027-07-11   2027-07-11       1  UNCOVERED

    TOTALS          Nights away  Stays  Handovers  Uncovered nights
    Night by night           16      6          4                 2
    Whole stays              16      6          4                 2

    No plan can cover more nights with these hosts.

    """
}

test "an agreed night that's lost to the host's holiday is reported as not free" {
  var school = named(
    sketch(["..xxxxxxxx", "......xxxxxx"], [all_july(1), all_july(2)]),
    "Alfie Bess",
    "Patel Chen",
  )
  school.puppies[1].raised_by = "Patel"
  expect replan(school, [agreement("Alfie", "Patel", "..xxxxxxxx")]).printed() == """
    NIGHT BY NIGHT (the old method)
    Puppy  First night  Last night  Nights  Host   Handover
    Alfie  2027-07-03   2027-07-06       4  Patel
    Alfie  2027-07-07   2027-07-10       4  Chen   from Patel
    Bess   2027-07-07   2027-07-12       6  Chen

    WHOLE STAYS
    Puppy  First night  Last night  Nights  Host   Handover
    Alfie  2027-07-03   2027-07-06       4  Patel
    Alfie  2027-07-07   2027-07-10       4  Chen   from Patel
    Bess   2027-07-07   2027-07-12       6  Chen

    AGREED BUT NOT KEPT
    Puppy  First night  Last night  Nights  Host   Reason
    Alfie  2027-07-07   2027-07-10       4  Patel  host not free

    STILL TO AGREE
    Host  Puppy  First night  Last night  Nights
    Chen  Alfie  2027-07-07   2027-07-10       4
    Chen  Bess   2027-07-07   2027-07-12       6

    TOTALS          Nights away  Stays  Handovers  Uncovered nights
    Night by night           14      3          1                 0
    Whole stays              14      3          1                 0

    """
}

test "two raisers can swap, since their own puppies use up no place" {
  var school = named(
    sketch(["..xxxxxxx", ".........xxxxxxx"], [all_july(1), all_july(1)]),
    "Alfie Bess",
    "Chen Patel",
  )
  school.puppies[0].raised_by = "Chen"
  school.puppies[1].raised_by = "Patel"
  expect plan_afresh(school, ["--stays"]).printed().lines() == [
    "[",
    `{"puppy":"Alfie","host":"Patel","first_night":"2027-07-03","last_night":"2027-07-09"},`,
    `{"puppy":"Bess","host":"Chen","first_night":"2027-07-10","last_night":"2027-07-16"}`,
    "]",
  ]
}

test "a plan from Python that sends a puppy to an empty house is never printed" {
  var school = sketch(["x"], ["1"])
  school.puppies[0].raised_by = "host 0"
  OldModule.place_night_by_night.answer_next([[0]])
  expect plan_afresh(school) == refusal(3, old_plan_broke_a_rule)
}

test "a school whose hosts raise puppies gets the model's fullest cover" (seed: u64) {
  school = with_raisers(seed, varied_school(seed, 6, 4, 6))
  expect_fullest_cover(school, exhaustive.fewest_uncovered(school))
}

test "a school whose hosts raise puppies is replanned as in the model" (seed: u64) {
  school = with_raisers(seed, varied_school(seed, 6, 3, 6))
  expect_replanned_as_in_model(school, random_agreements(seed, school, 6))
}

test "stays that were saved before raisers were named are judged as in the model" (seed: u64) {
  school = varied_school(seed, 6, 4, 8)
  saved = plan_afresh(school, ["--stays"]).printed()
  expect_replanned_as_in_model(with_raisers(seed, school), agreed.parse(saved))
}

test "a puppy that can't live with dogs isn't sent to a host whose own puppy is at home" {
  var school = named(sketch(["", "..xxxx"], [all_july(1), all_july(1)]), "Alfie Bess", "Chen Patel")
  school.puppies[0].raised_by = "Chen"
  school.puppies[1].cannot_live_with = [:dogs]
  expect plan_afresh(school).printed() == """
    NIGHT BY NIGHT (the old method)
    Puppy  First night  Last night  Nights  Host   Handover
    Bess   2027-07-03   2027-07-06       4  Patel

    WHOLE STAYS
    Puppy  First night  Last night  Nights  Host   Handover
    Bess   2027-07-03   2027-07-06       4  Patel

    TOTALS          Nights away  Stays  Handovers  Uncovered nights
    Night by night            4      1          0                 0
    Whole stays               4      1          0                 0

    """
}

test "a puppy that can't live with dogs shares with no other guest" {
  var school = named(
    sketch(["..xxxx", "..xxxx", "......xxx"], ["222222", all_july(2)]),
    "Alfie Bess Cleo",
    "Chen Patel",
  )
  school.puppies[0].cannot_live_with = [:cats]
  school.puppies[1].cannot_live_with = [:dogs]
  school.hosts[1].lives_with = [:cats]
  expect plan_afresh(school).printed() == """
    NIGHT BY NIGHT (the old method)
    Puppy  First night  Last night  Nights  Host   Handover
    Alfie  2027-07-03   2027-07-06       4  Chen
    Bess   2027-07-03   2027-07-06       4  Patel
    Cleo   2027-07-07   2027-07-09       3  Patel

    WHOLE STAYS
    Puppy  First night  Last night  Nights  Host   Handover
    Alfie  2027-07-03   2027-07-06       4  Chen
    Bess   2027-07-03   2027-07-06       4  Patel
    Cleo   2027-07-07   2027-07-09       3  Patel

    TOTALS          Nights away  Stays  Handovers  Uncovered nights
    Night by night           11      3          0                 0
    Whole stays              11      3          0                 0

    """
}

test "the raiser of a puppy that can't live with dogs takes no guests, even if that costs cover" {
  var school = named(sketch(["", "..xxxx"], [all_july(2), "1111"]), "Alfie Bess", "Chen Patel")
  school.puppies[0].raised_by = "Chen"
  school.puppies[0].cannot_live_with = [:dogs]
  expect plan_afresh(school).printed() == """
    NIGHT BY NIGHT (the old method)
    Puppy  First night  Last night  Nights  Host       Handover
    Bess   2027-07-03   2027-07-04       2  Patel
    Bess   2027-07-05   2027-07-06       2  UNCOVERED  from Patel

    WHOLE STAYS
    Puppy  First night  Last night  Nights  Host       Handover
    Bess   2027-07-03   2027-07-04       2  Patel
    Bess   2027-07-05   2027-07-06       2  UNCOVERED  from Patel

    TOTALS          Nights away  Stays  Handovers  Uncovered nights
    Night by night            4      1          1                 2
    Whole stays               4      1          1                 2

    No plan can cover more nights with these hosts.

    """
}

test "an agreed night that's lost because a puppy can't live with dogs is reported as kept apart" {
  var school = named(
    sketch(
      ["..xxxx", "....xxxx", ".......xxx", "...........xx", ""],
      ["2222222222", "....111111111", "...........11"],
    ),
    "Alfie Bess Cleo Digby Elsa",
    "Chen Patel Baker",
  )
  for id in [1, 3] { school.puppies[id].cannot_live_with = [:dogs] }
  school.puppies[4].raised_by = "Baker"
  entries = [
    agreement("Alfie", "Chen", "..xxxx"),
    agreement("Bess", "Chen", "....xxxx"),
    agreement("Cleo", "Chen", ".......xxx"),
    agreement("Digby", "Baker", "...........xx"),
  ]
  expect replan(school, entries).printed() == """
    NIGHT BY NIGHT (the old method)
    Puppy  First night  Last night  Nights  Host   Handover
    Alfie  2027-07-03   2027-07-06       4  Chen
    Bess   2027-07-05   2027-07-06       2  Patel
    Bess   2027-07-07   2027-07-08       2  Chen   from Patel
    Cleo   2027-07-08   2027-07-08       1  Patel
    Cleo   2027-07-09   2027-07-10       2  Chen   from Patel
    Digby  2027-07-12   2027-07-13       2  Patel

    WHOLE STAYS
    Puppy  First night  Last night  Nights  Host   Handover
    Alfie  2027-07-03   2027-07-06       4  Chen
    Bess   2027-07-05   2027-07-06       2  Patel
    Bess   2027-07-07   2027-07-08       2  Chen   from Patel
    Cleo   2027-07-08   2027-07-08       1  Patel
    Cleo   2027-07-09   2027-07-10       2  Chen   from Patel
    Digby  2027-07-12   2027-07-13       2  Patel

    AGREED BUT NOT KEPT
    Puppy  First night  Last night  Nights  Host   Reason
    Bess   2027-07-05   2027-07-06       2  Chen   kept apart
    Cleo   2027-07-08   2027-07-08       1  Chen   kept apart
    Digby  2027-07-12   2027-07-13       2  Baker  kept apart

    STILL TO AGREE
    Host   Puppy  First night  Last night  Nights
    Patel  Bess   2027-07-05   2027-07-06       2
    Patel  Cleo   2027-07-08   2027-07-08       1
    Patel  Digby  2027-07-12   2027-07-13       2

    TOTALS          Nights away  Stays  Handovers  Uncovered nights
    Night by night           13      6          2                 0
    Whole stays              13      6          2                 0

    """
}

test "two puppies in one group can't have one raiser" {
  var school = named(sketch(["", "..xxxx"], [all_july(1), all_july(1)]), "Alfie Bess", "Chen Patel")
  for edit puppy in school.puppies { puppy.raised_by = "Chen" }
  school.keep_apart = [["Alfie", "Bess"]]
  expect plan_afresh(school)
    == refusal(1, "puppies: Alfie and Bess must be kept apart, but Chen raises both")
}

test "a puppy that can't live with dogs can't share a raiser, even if neither is ever away" {
  var school = named(sketch(["", ""], [all_july(1), all_july(1)]), "Alfie Bess", "Chen Patel")
  for edit puppy in school.puppies { puppy.raised_by = "Chen" }
  school.puppies[each(0, 1)].cannot_live_with = [:dogs]
  expect plan_afresh(school, ["--stays"])
    == refusal(1, "puppies: Alfie and Bess must be kept apart, but Chen raises both")
}

test "two puppies can have one raiser if each is only kept apart from a third" {
  var school = named(
    sketch(["..xxxx", "..xxxx", ".......xx"], [all_july(1), all_july(2)]),
    "Alfie Bess Cleo",
    "Chen Patel",
  )
  for id in [0, 1] { school.puppies[id].raised_by = "Chen" }
  school.keep_apart = [["Alfie", "Cleo"], ["Bess", "Cleo"]]
  expect plan_afresh(school, ["--stays"]).printed().lines() == [
    "[",
    `{"puppy":"Alfie","host":"Patel","first_night":"2027-07-03","last_night":"2027-07-06"},`,
    `{"puppy":"Bess","host":"Patel","first_night":"2027-07-03","last_night":"2027-07-06"},`,
    `{"puppy":"Cleo","host":"Patel","first_night":"2027-07-08","last_night":"2027-07-09"}`,
    "]",
  ]
}
