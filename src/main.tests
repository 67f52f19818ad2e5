// Runs main, with the real Python, and tests its command line and exit codes. The tests of what it
// prints are in end_to_end/, which has a file for each subject.
import json
import system { FakeDisk, FakeEnv, FakeLog, FakeStdout }
import time { Date }
import ./sketches { agreement, all_july, named, sketch }

// What one run of the command did.
pub data Run { exit_code: u8, output: Text = "", errors: List<Text> = [] }

// Runs main on a disk that has only `files`, each of which is a name and its contents.
pub fn run_command(arguments: [Text], files: [(Text, Text)] = []) -> Run {
  with Env = FakeEnv.new(),
      Fs, Disk = FakeDisk.new(),
      Log = FakeLog.new(),
      Stdout, Console = FakeStdout.new() {
    for (name, contents) in files { io.save("./{name}", contents) }
    Env.arguments = arguments
    exit_code = main()
    Run { exit_code, output: Stdout.out.utf8_lossy(), errors: Log.lines }
  }
}

pub fn plan_from_text(contents: Str, options: [Text] = []) -> Run {
  run_command(["roster.json"] + options, [("roster.json", contents)])
}

pub fn plan_afresh(school: Roster, options: [Text] = []) -> Run {
  plan_from_text(json.encode(school), options)
}

pub fn replan(school: Roster, entries: [Entry], options: [Text] = []) -> Run {
  run_command(["roster.json"] + options + ["--agreed", "agreed.json"], [
    ("roster.json", json.encode(school)),
    ("agreed.json", json.encode(entries)),
  ])
}

// The output of a run that has to have succeeded.
pub fn Run.printed(self) -> Text {
  expect @exit_code == 0
  @output
}

// A run that plans nothing, and says why.
pub fn refusal(exit_code: u8, message: Str) -> Run {
  Run { exit_code, errors: ["holiday-cover: {message}"] }
}

test "a mistake in the roster is named, and nothing is planned" {
  expect plan_afresh(sketch(["x"], ["1"], keep_apart: [(0, 7)]))
    == refusal(1, "keep_apart: there's no puppy named puppy 7")
}

test "two hosts whose names read the same are refused" {
  var school = named(sketch(["..xxx"], [all_july(1), all_july(1)]), "Alfie", "Baker")
  school.hosts[1].name = "BAKER "
  expect plan_afresh(school) == refusal(1, "hosts: BAKER  is listed twice")
}

test "an absence of just over ten years is refused, and its puppy is named" {
  var school = named(sketch(["....x"], [all_july(1)]), "Alfie", "Baker")
  school.puppies[0].away[0].last_night = Date { year: 2037, month: 7, day: 5 }
  expect plan_afresh(school)
    == refusal(1, "puppies: Alfie is away for more than ten years from 2027-07-05")
}

test "a mistake in the agreed stays is named, and nothing is planned" {
  entries = [
    agreement("puppy 1", "host 0", "..xxx"),
    agreement("puppy 0", "host 1", "xxxxxxxx"),
    agreement("puppy 1", "host 0", "....xxx"),
  ]
  expect replan(sketch(["xxxxxxxx", "..xxxxx"], ["11111111", "1111111111"]), entries)
    == refusal(1, "in the agreed stays: puppy 1 has two entries for the night of 2027-07-05")
}

test "a missing file is reported" {
  expect run_command(["lost.json"]) == refusal(2, `"lost.json": no such file or folder`)
}

test "a missing file of agreed stays is reported" {
  school = if each(true, false) { sketch([], []) } else { sketch(["..xxx"], [all_july(1)]) }
  expect plan_afresh(school, ["--agreed", "lost.json"])
    == refusal(2, `"lost.json": no such file or folder`)
}

// Both ways to give the option, each with either file.
fn any_agreed_option() -> List<Text> {
  file = each("one.json", "two.json")
  if each(true, false) { ["--agreed", file] } else { ["--agreed={file}"] }
}

test "a second --agreed is refused, however it's given" {
  school = sketch(["..xxxx", ".......xxxxxxxxx"], [all_july(1), all_july(1)])
  files: List<(Text, Text)> = [
    ("roster.json", json.encode(school)),
    ("one.json", json.encode([agreement("puppy 0", "host 1", "..xxxx")])),
    ("two.json", json.encode([agreement("puppy 1", "host 1", ".......xxxxxxxxx")])),
  ]
  expect run_command(["roster.json"] + any_agreed_option() + any_agreed_option(), files)
    == refusal(2, "--agreed was given twice (see --help)")
}

test "a second --stays is harmless" {
  expect plan_afresh(sketch([], []), ["--stays", "--stays"]).exit_code == 0
}

const old_plan_broke_a_rule = "the old module's plan breaks a rule, so nothing was planned"

test "a plan from Python that overfills a home is never printed" {
  OldModule.place_night_by_night.answer_next([[0], [0]])
  expect plan_afresh(sketch(["x", "x"], ["1"])) == refusal(3, old_plan_broke_a_rule)
}

test "a plan from Python that moves a standing night is never printed" {
  OldModule.place_night_by_night.answer_next([[0]])
  expect replan(sketch(["x"], ["1", "1"]), [agreement("puppy 0", "host 1", "x")])
    == refusal(3, old_plan_broke_a_rule)
}

test "a plan from Python that sends a puppy to an empty house is never printed" {
  var school = sketch(["x"], ["1"])
  school.puppies[0].raised_by = "host 0"
  OldModule.place_night_by_night.answer_next([[0]])
  expect plan_afresh(school) == refusal(3, old_plan_broke_a_rule)
}
