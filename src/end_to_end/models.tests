// Compares what the command prints for random schools with the slow models.
import json
import time { Date }
import ../agreed { Entry }
import ../exhaustive
import ../main { plan_afresh, replan }
import ../max_flow
import ../random_schools { random_agreements, school_of_litters, varied_school, with_raisers }
import ../roster { Roster }

test "no plan for the roster covers more nights when the report says so" (seed: u64) {
  school = varied_school(seed, 6, 4, 6)
  expect_fullest_cover(school, exhaustive.fewest_uncovered(school))
}

test "litters of any size get the fullest cover, and the report says so" (seed: u64) {
  school = school_of_litters(seed)
  expect_fullest_cover(school, max_flow.fewest_uncovered(school))
}

test "a school whose hosts raise puppies gets the model's fullest cover" (seed: u64) {
  school = with_raisers(seed, varied_school(seed, 6, 4, 6))
  expect_fullest_cover(school, exhaustive.fewest_uncovered(school))
}

test "a replanned report agrees with the model, whatever was agreed" (seed: u64) {
  school = varied_school(seed, 6, 3, 6)
  expect_replanned_as_in_model(school, random_agreements(seed, school, 6))
}

test "a school whose hosts raise puppies is replanned as in the model" (seed: u64) {
  school = with_raisers(seed, varied_school(seed, 6, 3, 6))
  expect_replanned_as_in_model(school, random_agreements(seed, school, 6))
}

test "stays that were saved before raisers were named are judged as in the model" (seed: u64) {
  school = varied_school(seed, 6, 4, 8)
  saved = plan_afresh(school, ["--stays"]).printed()
  expect_replanned_as_in_model(with_raisers(seed, school), agreed.parse(saved))
}

fn expect_fullest_cover(school: Roster, fewest: Int) {
  printed = plan_afresh(school).printed()
  totals = printed.lines().first_where(line => line.starts_with("Whole stays")) else ""
  expect totals.ends_with(" {fewest}")
  expect printed.ends_with("No plan can cover more nights with these hosts.\n") == (fewest > 0)
}

fn expect_replanned_as_in_model(school: Roster, entries: [Entry]) {
  (kept, fallen) = exhaustive.judge(school, entries)
  printed = replan(school, entries).printed()
  expect printed_nights(printed, "AGREED BUT NOT KEPT") == fallen

  kept_beds = kept.map((key, host) => "puppy {key.0}, {key.1}, host {host}")
  old_beds = printed_nights(printed, "NIGHT BY NIGHT")
  new_beds = printed_nights(printed, "WHOLE STAYS")
  expect kept_beds.all(bed => old_beds.has(bed) and new_beds.has(bed))

  to_agree = printed_nights(printed, "STILL TO AGREE").map(line => {
    (host, rest) = line.cut_text(", ")
    "{rest else ""}, {host}"
  })

  expect (kept_beds + to_agree).sorted()
    == new_beds.filter(bed => not bed.ends_with("UNCOVERED")).sorted()

  fewest = exhaustive.fewest_uncovered(school, kept)
  expect new_beds.count(bed => bed.ends_with("UNCOVERED")) == fewest
  expect printed.ends_with("with these hosts.\n") == (fewest > 0 and kept.is_empty())
  expect printed.ends_with("and agreed stays.\n") == (fewest > 0 and not kept.is_empty())
}

// Reads a printed table back as a line for each night, with its day number in place of the dates.
fn printed_nights(printed: Str, title: Str) -> List<Text> {
  section =
    printed.split_text("\n\n").first_where(text => text.starts_with(title)) else panic("no {title}")
  var lines = List<Text>()
  for row in section.lines()[2..] {
    var cells = row.split_text("  ").map(cell => "{cell.trim()}")
    cells.retain(cell => cell != "" and not cell.starts_with("from "))
    at = cells.find_where(cell => cell.starts_with("2027")) else panic("each row has dates")
    for night in day_number(cells[at])..=day_number(cells[at + 1]) {
      lines.push((cells[..at] + ["{night}"] + cells[at + 3..]).join(", "))
    }
  }

  lines
}

fn day_number(date: Str) -> Int { json.decode<Date>(json.quote(date)).day_number() }
