// These run main, with the real Python.
import json
import system { FakeDisk, FakeEnv, FakeLog, FakeStdout }
import ./sketches { sketch }

with Env = FakeEnv.new(),
  Fs, Disk = FakeDisk.new(),
  Log = FakeLog.new(),
  Stdout, Console = FakeStdout.new()

fn run_on(contents: Str) -> u8 {
  io.save("roster.json", contents)
  Env.arguments = ["roster.json"]
  main()
}

test "stays, handovers and uncovered nights are printed" {
  expect run_on(json.encode(sketch(["xxxx"], ["1...", "111."]))) == 0
  expect Stdout.out == """
    Puppy    First night  Last night  Nights  Host       Handover
    puppy 0  2027-07-01   2027-07-01       1  host 0
    puppy 0  2027-07-02   2027-07-03       2  host 1     from host 0
    puppy 0  2027-07-04   2027-07-04       1  UNCOVERED  from host 1

    """
}

test "a mistake in the roster is named, and nothing is planned" {
  expect run_on(json.encode(sketch(["x"], ["1"], keep_apart: [(0, 7)]))) == 1
  expect Log.lines == ["holiday-cover: keep_apart: there's no puppy named puppy 7"]
  expect Stdout.out == ""
}

test "a missing file is reported" {
  Env.arguments = ["lost.json"]
  expect main() == 2 and Log.lines == [`holiday-cover: "lost.json": no such file or folder`]
}

test "a plan from Python that overfills a home is never printed" {
  OldModule.place_night_by_night.answer_next([[0], [0]])
  expect run_on(json.encode(sketch(["x", "x"], ["1"]))) == 3 and Stdout.out == ""
}
